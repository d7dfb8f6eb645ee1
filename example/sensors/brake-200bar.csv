bar,milliamps
-2,3.84
50,8.03
100,12.05
150,16.04
200,20.00
