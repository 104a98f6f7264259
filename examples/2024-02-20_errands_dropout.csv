time_s,coolant_c,ambient_c
0,3,3
15,6,3
30,9,3
45,12,3
60,15,3
75,17,3
90,20,3
105,22,3
120,25,3
135,26,3
150,28,3
165,31,3
180,32,3
195,34,3
210,36,3
225,38,3
240,38,3
255,40,3
270,41,3
285,43,3
300,45,3
435,52,3
450,52,3
465,53,3
480,54,3
495,54,3
510,55,3
525,56,3
540,56,3
555,56,3
570,57,3
585,58,3
600,58,3
615,58,3
630,59,3
645,59,3
660,59,3
675,59,3
690,60,3
705,60,3
720,60,3
735,60,3
750,61,3
765,62,3
780,62,3
795,61,3
810,62,3
825,61,3
840,61,3
855,62,3
870,62,3
885,63,3
900,63,3
915,63,3
930,63,3
945,63,3
960,63,3
975,63,3
990,64,3
1005,63,3
1020,63,3
1035,64,3
1050,64,3
1065,63,3
1080,64,3
1095,64,3
1110,64,3
1125,64,3
1140,64,3
1155,65,3
1170,64,3
1185,64,3
1200,65,3
1215,64,3
1230,65,3
1245,64,3
1260,64,3
1275,64,3
1290,64,3
1305,64,3
1320,64,3
1335,65,3
1350,64,3
1365,64,3
1380,64,3
1395,65,3
1410,64,3
1425,64,3
1440,64,3
1455,64,3
1470,65,3
1485,65,3
1500,65,3
