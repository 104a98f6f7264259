time_s,coolant_c,ambient_c
0,14,14
15,17,14
30,21,14
45,24,14
60,26,14
75,29,14
90,31,14
105,34,14
120,36,14
135,38,14
150,40,14
165,42,14
180,44,14
195,45,14
210,47,14
225,49,14
240,49,14
255,50,14
270,53,14
285,53,14
300,55,14
315,56,14
330,56,14
345,58,14
360,59,14
375,60,14
390,61,14
405,62,14
420,62,14
435,63,14
450,64,14
465,64,14
480,65,14
495,65,14
510,66,14
525,67,14
540,67,14
555,67,14
570,69,14
585,68,14
600,69,14
615,70,14
630,70,14
645,70,14
660,71,14
675,71,14
690,71,14
705,70,14
720,71,14
735,72,14
750,72,14
765,72,14
780,72,14
795,72,14
810,73,14
825,73,14
840,73,14
855,73,14
870,74,14
885,73,14
900,73,14
915,74,14
930,74,14
945,74,14
960,74,14
975,74,14
990,75,14
1005,75,14
1020,75,14
1035,75,14
1050,75,14
1065,75,14
1080,75,14
1095,75,14
1110,75,14
1125,76,14
1140,76,14
1155,76,14
1170,74,14
1185,76,14
1200,75,14
1215,75,14
1230,75,14
1245,76,14
1260,76,14
1275,76,14
1290,75,14
1305,75,14
1320,76,14
1335,75,14
1350,75,14
1365,75,14
1380,75,14
1395,76,14
1410,77,14
1425,75,14
1440,76,14
1455,76,14
1470,76,14
1485,76,14
1500,76,14
