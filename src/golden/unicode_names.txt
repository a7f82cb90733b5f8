0300;COMBINING GRAVE ACCENT
0301;COMBINING ACUTE ACCENT
0302;COMBINING CIRCUMFLEX ACCENT
0303;COMBINING TILDE
0304;COMBINING MACRON
0308;COMBINING DIAERESIS
030A;COMBINING RING ABOVE
030C;COMBINING CARON
0327;COMBINING CEDILLA
0591;HEBREW ACCENT ETNAHTA
0592;HEBREW ACCENT SEGOL
0593;HEBREW ACCENT SHALSHELET
0594;HEBREW ACCENT ZAQEF QATAN
0595;HEBREW ACCENT ZAQEF GADOL
0596;HEBREW ACCENT TIPEHA
0597;HEBREW ACCENT REVIA
0598;HEBREW ACCENT ZARQA
0599;HEBREW ACCENT PASHTA
059A;HEBREW ACCENT YETIV
059B;HEBREW ACCENT TEVIR
059C;HEBREW ACCENT GERESH
059D;HEBREW ACCENT GERESH MUQDAM
059E;HEBREW ACCENT GERSHAYIM
059F;HEBREW ACCENT QARNEY PARA
05A0;HEBREW ACCENT TELISHA GEDOLA
05A1;HEBREW ACCENT PAZER
05A2;HEBREW ACCENT ATNAH HAFUKH
05A3;HEBREW ACCENT MUNAH
05A4;HEBREW ACCENT MAHAPAKH
05A5;HEBREW ACCENT MERKHA
05A6;HEBREW ACCENT MERKHA KEFULA
05A7;HEBREW ACCENT DARGA
05A8;HEBREW ACCENT QADMA
05A9;HEBREW ACCENT TELISHA QETANA
05AA;HEBREW ACCENT YERAH BEN YOMO
05AB;HEBREW ACCENT OLE
05AC;HEBREW ACCENT ILUY
05AD;HEBREW ACCENT DEHI
05AE;HEBREW ACCENT ZINOR
05AF;HEBREW MARK MASORA CIRCLE
05B0;HEBREW POINT SHEVA
05B1;HEBREW POINT HATAF SEGOL
05B2;HEBREW POINT HATAF PATAH
05B3;HEBREW POINT HATAF QAMATS
05B4;HEBREW POINT HIRIQ
05B5;HEBREW POINT TSERE
05B6;HEBREW POINT SEGOL
05B7;HEBREW POINT PATAH
05B8;HEBREW POINT QAMATS
05B9;HEBREW POINT HOLAM
05BA;HEBREW POINT HOLAM HASER FOR VAV
05BB;HEBREW POINT QUBUTS
05BC;HEBREW POINT DAGESH OR MAPIQ
05BD;HEBREW POINT METEG
05BE;HEBREW PUNCTUATION MAQAF
05BF;HEBREW POINT RAFE
05C0;HEBREW PUNCTUATION PASEQ
05C1;HEBREW POINT SHIN DOT
05C2;HEBREW POINT SIN DOT
05C3;HEBREW PUNCTUATION SOF PASUQ
05C4;HEBREW MARK UPPER DOT
05C5;HEBREW MARK LOWER DOT
05C6;HEBREW PUNCTUATION NUN HAFUKHA
05C7;HEBREW POINT QAMATS QATAN
05D0;HEBREW LETTER ALEF
05D1;HEBREW LETTER BET
05D2;HEBREW LETTER GIMEL
05D3;HEBREW LETTER DALET
05D4;HEBREW LETTER HE
05D5;HEBREW LETTER VAV
05D6;HEBREW LETTER ZAYIN
05D7;HEBREW LETTER HET
05D8;HEBREW LETTER TET
05D9;HEBREW LETTER YOD
05DA;HEBREW LETTER FINAL KAF
05DB;HEBREW LETTER KAF
05DC;HEBREW LETTER LAMED
05DD;HEBREW LETTER FINAL MEM
05DE;HEBREW LETTER MEM
05DF;HEBREW LETTER FINAL NUN
05E0;HEBREW LETTER NUN
05E1;HEBREW LETTER SAMEKH
05E2;HEBREW LETTER AYIN
05E3;HEBREW LETTER FINAL PE
05E4;HEBREW LETTER PE
05E5;HEBREW LETTER FINAL TSADI
05E6;HEBREW LETTER TSADI
05E7;HEBREW LETTER QOF
05E8;HEBREW LETTER RESH
05E9;HEBREW LETTER SHIN
05EA;HEBREW LETTER TAV
05EF;HEBREW YOD TRIANGLE
05F0;HEBREW LIGATURE YIDDISH DOUBLE VAV
05F1;HEBREW LIGATURE YIDDISH VAV YOD
05F2;HEBREW LIGATURE YIDDISH DOUBLE YOD
05F3;HEBREW PUNCTUATION GERESH
05F4;HEBREW PUNCTUATION GERSHAYIM
FB1D;HEBREW LETTER YOD WITH HIRIQ
FB1E;HEBREW POINT JUDEO-SPANISH VARIKA
FB1F;HEBREW LIGATURE YIDDISH YOD YOD PATAH
FB20;HEBREW LETTER ALTERNATIVE AYIN
FB21;HEBREW LETTER WIDE ALEF
FB22;HEBREW LETTER WIDE DALET
FB23;HEBREW LETTER WIDE HE
FB24;HEBREW LETTER WIDE KAF
FB25;HEBREW LETTER WIDE LAMED
FB26;HEBREW LETTER WIDE FINAL MEM
FB27;HEBREW LETTER WIDE RESH
FB28;HEBREW LETTER WIDE TAV
FB29;HEBREW LETTER ALTERNATIVE PLUS SIGN
FB2A;HEBREW LETTER SHIN WITH SHIN DOT
FB2B;HEBREW LETTER SHIN WITH SIN DOT
FB2C;HEBREW LETTER SHIN WITH DAGESH AND SHIN DOT
FB2D;HEBREW LETTER SHIN WITH DAGESH AND SIN DOT
FB2E;HEBREW LETTER ALEF WITH PATAH
FB2F;HEBREW LETTER ALEF WITH QAMATS
FB30;HEBREW LETTER ALEF WITH MAPIQ
FB31;HEBREW LETTER BET WITH DAGESH
FB32;HEBREW LETTER GIMEL WITH DAGESH
FB33;HEBREW LETTER DALET WITH DAGESH
FB34;HEBREW LETTER HE WITH MAPIQ
FB35;HEBREW LETTER VAV WITH DAGESH
FB36;HEBREW LETTER ZAYIN WITH DAGESH
FB38;HEBREW LETTER TET WITH DAGESH
FB39;HEBREW LETTER YOD WITH DAGESH
FB3A;HEBREW LETTER FINAL KAF WITH DAGESH
FB3B;HEBREW LETTER KAF WITH DAGESH
FB3C;HEBREW LETTER LAMED WITH DAGESH
FB3E;HEBREW LETTER MEM WITH DAGESH
FB40;HEBREW LETTER NUN WITH DAGESH
FB41;HEBREW LETTER SAMEKH WITH DAGESH
FB43;HEBREW LETTER FINAL PE WITH DAGESH
FB44;HEBREW LETTER PE WITH DAGESH
FB46;HEBREW LETTER TSADI WITH DAGESH
FB47;HEBREW LETTER QOF WITH DAGESH
FB48;HEBREW LETTER RESH WITH DAGESH
FB49;HEBREW LETTER SHIN WITH DAGESH
FB4A;HEBREW LETTER TAV WITH DAGESH
FB4B;HEBREW LETTER VAV WITH HOLAM
FB4C;HEBREW LETTER BET WITH RAFE
FB4D;HEBREW LETTER KAF WITH RAFE
FB4E;HEBREW LETTER PE WITH RAFE
FB4F;HEBREW LIGATURE ALEF LAMED
