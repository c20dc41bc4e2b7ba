station,left_bank,right_bank,left_factor,channel_factor,right_factor
0,60,185,2,1,2
2000,60,185,2,1,2
4000,60,185,2,1,2
6000,60,185,2,1,2
8000,60,185,2,1,2
10000,60,185,2,1,2
12000,60,185,2,1,2
14000,60,185,2,1,2
16000,60,185,2,1,2
18000,60,185,2,1,2
20000,60,185,2,1,2
