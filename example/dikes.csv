station,left,right
0,5.2,5.2
2000,5.2,5.3
4000,5.4,5.3
6000,5.5,5.6
8000,5.7,5.6
10000,5.8,5.9
12000,6,5.5
14000,6.1,5.7
16000,6.4,6.5
18000,6.7,6.6
20000,6.9,6.9
