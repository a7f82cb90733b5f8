key     pin  en      en+shift  en+altgr    en+both  he           he+shift  he+altgr     he+both
`       no   `       ~         dead-grave  --       ;            ~         geresh       --
1       no   1       !         --          --       1            !         --           --
2       no   2       @         --          --       2            @         --           --
3       no   3       #         --          --       3            #         --           --
4       no   4       $         shekel      --       4            $         shekel       --
5       no   5       %         €           --       5            %         --           --
6       no   6       ^         --          --       6            ^         --           --
7       no   7       &         --          --       7            &         --           --
8       no   8       *         --          --       8            *         --           --
9       no   9       (         --          --       9            )         lrm          --
0       no   0       )         --          --       0            (         rlm          --
-       no   -       _         --          --       -            _         maqaf        --
=       no   =       +         --          --       =            +         --           --
Tab     yes  tab     --        --          --       tab          --        --           --
Q       no   q       Q         --          --       /            Q         sin-dot      --
W       no   w       W         --          --       '            W         shin-dot     --
E       no   e       E         --          --       qof          E         qamats       --
R       no   r       R         --          --       resh         R         --           --
T       no   t       T         --          --       alef         T         --           --
Y       no   y       Y         --          --       tet          Y         --           --
U       no   u       U         --          --       vav          U         holam        --
I       no   i       I         --          --       final-nun    I         --           --
O       no   o       O         --          --       final-mem    O         --           --
P       no   p       P         --          --       pe           P         patah        --
[       no   [       {         --          --       ]            }         --           --
]       no   ]       }         --          --       [            {         --           --
\       no   \       |         --          --       \            |         qubuts       --
Caps    yes  Switch  --        --          --       Switch       --        --           --
A       no   a       A         --          --       shin         A         sheva        --
S       no   s       S         --          --       dalet        S         dead-dagesh  --
D       no   d       D         --          --       gimel        D         --           --
F       no   f       F         --          --       kaf          F         --           --
G       no   g       G         --          --       ayin         G         --           --
H       no   h       H         --          --       yod          H         --           --
J       no   j       J         --          --       het          J         hiriq        --
K       no   k       K         --          --       lamed        K         --           --
L       no   l       L         --          --       final-kaf    L         --           --
;       no   ;       :         --          --       final-pe     :         --           --
'       no   '       "         dead-acute  --       ,            "         gershayim    --
Enter   yes  enter   --        --          --       enter        --        --           --
LShift  yes  Shift   --        Shift       --       Shift        --        Shift        --
Z       no   z       Z         --          --       zayin        Z         --           --
X       no   x       X         --          --       samekh       X         segol        --
C       no   c       C         --          --       bet          C         --           --
V       no   v       V         --          --       he           V         --           --
B       no   b       B         --          --       nun          B         --           --
N       no   n       N         --          --       mem          N         --           --
M       no   m       M         --          --       tsadi        M         tsere        --
,       no   ,       <         --          --       tav          >         --           --
.       no   .       >         --          --       final-tsadi  <         --           --
/       no   /       ?         --          --       .            ?         --           --
RShift  yes  Shift   --        Shift       --       Shift        --        Shift        --
LAlt    yes  --      --        --          --       --           --        --           --
Space   yes  space   --        --          --       space        --        --           --
RAlt    yes  AltGr   AltGr     --          --       AltGr        AltGr     --           --
