U+0009 tab
U+000A enter
U+0020 space
U+00A0 nbsp
U+0300 grave
U+0301 acute
U+0302 circumflex
U+0303 tilde
U+0304 macron
U+0308 diaeresis
U+030A ring
U+030C caron
U+0327 cedilla
U+0591 accent-etnahta
U+0592 accent-segol
U+0593 accent-shalshelet
U+0594 accent-zaqef-qatan
U+0595 accent-zaqef-gadol
U+0596 accent-tipeha
U+0597 accent-revia
U+0598 accent-zarqa
U+0599 accent-pashta
U+059A accent-yetiv
U+059B accent-tevir
U+059C accent-geresh
U+059D accent-geresh-muqdam
U+059E accent-gershayim
U+059F accent-qarney-para
U+05A0 accent-telisha-gedola
U+05A1 accent-pazer
U+05A2 accent-atnah-hafukh
U+05A3 accent-munah
U+05A4 accent-mahapakh
U+05A5 accent-merkha
U+05A6 accent-merkha-kefula
U+05A7 accent-darga
U+05A8 accent-qadma
U+05A9 accent-telisha-qetana
U+05AA accent-yerah-ben-yomo
U+05AB accent-ole
U+05AC accent-iluy
U+05AD accent-dehi
U+05AE accent-zinor
U+05AF masora-circle
U+05B0 sheva
U+05B1 hataf-segol
U+05B2 hataf-patah
U+05B3 hataf-qamats
U+05B4 hiriq
U+05B5 tsere
U+05B6 segol
U+05B7 patah
U+05B8 qamats
U+05B9 holam
U+05BA holam-haser-for-vav
U+05BB qubuts
U+05BC dagesh
U+05BD meteg
U+05BE maqaf
U+05BF rafe
U+05C0 paseq
U+05C1 shin-dot
U+05C2 sin-dot
U+05C3 sof-pasuq
U+05C4 upper-dot
U+05C5 lower-dot
U+05C6 nun-hafukha
U+05C7 qamats-qatan
U+05D0 alef
U+05D1 bet
U+05D2 gimel
U+05D3 dalet
U+05D4 he
U+05D5 vav
U+05D6 zayin
U+05D7 het
U+05D8 tet
U+05D9 yod
U+05DA final-kaf
U+05DB kaf
U+05DC lamed
U+05DD final-mem
U+05DE mem
U+05DF final-nun
U+05E0 nun
U+05E1 samekh
U+05E2 ayin
U+05E3 final-pe
U+05E4 pe
U+05E5 final-tsadi
U+05E6 tsadi
U+05E7 qof
U+05E8 resh
U+05E9 shin
U+05EA tav
U+05EF yod-triangle
U+05F0 yiddish-double-vav
U+05F1 yiddish-vav-yod
U+05F2 yiddish-double-yod
U+05F3 geresh
U+05F4 gershayim
U+200C zwnj
U+200D zwj
U+200E lrm
U+200F rlm
U+20AA shekel
U+FB1D yod-with-hiriq
U+FB1E judeo-spanish-varika
U+FB1F yiddish-yod-yod-patah
U+FB20 alternative-ayin
U+FB21 wide-alef
U+FB22 wide-dalet
U+FB23 wide-he
U+FB24 wide-kaf
U+FB25 wide-lamed
U+FB26 wide-final-mem
U+FB27 wide-resh
U+FB28 wide-tav
U+FB29 alternative-plus-sign
U+FB2A shin-with-shin-dot
U+FB2B shin-with-sin-dot
U+FB2C shin-with-dagesh-and-shin-dot
U+FB2D shin-with-dagesh-and-sin-dot
U+FB2E alef-with-patah
U+FB2F alef-with-qamats
U+FB30 alef-with-mapiq
U+FB31 bet-with-dagesh
U+FB32 gimel-with-dagesh
U+FB33 dalet-with-dagesh
U+FB34 he-with-mapiq
U+FB35 vav-with-dagesh
U+FB36 zayin-with-dagesh
U+FB38 tet-with-dagesh
U+FB39 yod-with-dagesh
U+FB3A final-kaf-with-dagesh
U+FB3B kaf-with-dagesh
U+FB3C lamed-with-dagesh
U+FB3E mem-with-dagesh
U+FB40 nun-with-dagesh
U+FB41 samekh-with-dagesh
U+FB43 final-pe-with-dagesh
U+FB44 pe-with-dagesh
U+FB46 tsadi-with-dagesh
U+FB47 qof-with-dagesh
U+FB48 resh-with-dagesh
U+FB49 shin-with-dagesh
U+FB4A tav-with-dagesh
U+FB4B vav-with-holam
U+FB4C bet-with-rafe
U+FB4D kaf-with-rafe
U+FB4E pe-with-rafe
U+FB4F alef-lamed
