bar,volts
-0.5,0.301
0,0.498
2.5,1.512
5,2.518
7.5,3.513
10,4.497
7.5,3.517
5,2.524
2.5,1.516
0,0.502
