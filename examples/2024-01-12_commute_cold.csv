time_s,coolant_c,ambient_c
0,-7,-8
15,-4,-8
30,-2,-8
45,1,-8
60,4,-8
75,7,-8
90,9,-8
105,11,-8
120,14,-8
135,16,-8
150,18,-8
165,19,-8
180,21,-8
195,23,-8
210,24,-8
225,26,-8
240,28,-8
255,30,-8
270,30,-8
285,32,-8
300,33,-8
315,34,-8
330,35,-8
345,36,-8
360,37,-8
375,38,-8
390,39,-8
405,39,-8
420,40,-8
435,41,-8
450,42,-8
465,43,-8
480,43,-8
495,44,-8
510,44,-8
525,45,-8
540,45,-8
555,45,-8
570,46,-8
585,46,-8
600,48,-8
615,47,-8
630,48,-8
645,48,-8
660,48,-8
675,48,-8
690,49,-8
705,49,-8
720,50,-8
735,49,-8
750,50,-8
765,50,-8
780,51,-8
795,50,-8
810,50,-8
825,51,-8
840,51,-8
855,51,-8
870,51,-8
885,51,-8
900,52,-8
915,52,-8
930,52,-8
945,51,-8
960,52,-8
975,52,-8
990,52,-8
1005,52,-8
1020,52,-8
1035,52,-8
1050,52,-8
1065,53,-8
1080,53,-8
1095,53,-8
1110,53,-8
1125,53,-8
1140,53,-8
1155,53,-8
1170,52,-8
1185,53,-8
1200,53,-8
1215,53,-8
1230,53,-8
1245,53,-8
1260,52,-8
1275,53,-8
1290,53,-8
1305,53,-8
1320,53,-8
1335,54,-8
1350,54,-8
1365,54,-8
1380,54,-8
1395,53,-8
1410,54,-8
1425,53,-8
1440,54,-8
1455,53,-8
1470,53,-8
1485,54,-8
1500,54,-8
