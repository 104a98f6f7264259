time_s,coolant_c,ambient_c
0,-2,-2
15,0,-2
30,3,-2
45,6,-2
60,9,-2
75,11,-2
90,14,-2
105,17,-2
120,19,-2
135,22,-2
150,24,-2
165,26,-2
180,28,-2
195,31,-2
210,33,-2
225,35,-2
240,38,-2
255,39,-2
270,43,-2
285,44,-2
300,46,-2
315,48,-2
330,51,-2
345,52,-2
360,54,-2
375,56,-2
390,59,-2
405,60,-2
420,62,-2
435,64,-2
450,66,-2
465,68,-2
480,70,-2
495,71,-2
510,74,-2
525,74,-2
540,77,-2
555,79,-2
570,80,-2
585,82,-2
600,83,-2
615,85,-2
630,87,-2
645,88,-2
660,88,-2
675,89,-2
690,89,-2
705,89,-2
720,89,-2
735,89,-2
750,89,-2
765,89,-2
780,89,-2
795,89,-2
810,89,-2
825,89,-2
840,90,-2
855,89,-2
870,88,-2
885,89,-2
900,88,-2
915,89,-2
930,89,-2
945,89,-2
960,89,-2
975,89,-2
990,88,-2
1005,89,-2
1020,89,-2
1035,90,-2
1050,89,-2
1065,89,-2
1080,89,-2
1095,89,-2
1110,89,-2
1125,89,-2
1140,89,-2
1155,89,-2
1170,89,-2
1185,89,-2
1200,89,-2
1215,89,-2
1230,89,-2
1245,89,-2
1260,89,-2
1275,89,-2
1290,89,-2
1305,89,-2
1320,89,-2
1335,89,-2
1350,89,-2
1365,89,-2
1380,89,-2
1395,89,-2
1410,89,-2
1425,89,-2
1440,89,-2
1455,89,-2
1470,88,-2
1485,89,-2
1500,89,-2
