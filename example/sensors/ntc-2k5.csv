degC,ntc_ohms
-20,15462
0,5896
20,2500
40,1175
60,596
80,323
100,187
120,113
140,71
