station,offset,elevation
0,0,5.2
0,12,1.4
0,60,1
0,75,-4
0,165,-4.5
0,185,1
0,408,1.5
0,420,5.2
2000,0,5.2
2000,12,1.6
2000,60,1.2
2000,75,-3.8
2000,165,-4.3
2000,185,1.2
2000,388,1.7
2000,400,5.3
4000,0,5.4
4000,12,1.8
4000,60,1.4
4000,75,-3.6
4000,165,-4.1
4000,185,1.4
4000,368,1.9
4000,380,5.3
6000,0,5.5
6000,12,2
6000,60,1.6
6000,75,-3.4
6000,165,-3.9
6000,185,1.6
6000,348,2.1
6000,360,5.6
8000,0,5.7
8000,12,2.2
8000,60,1.8
8000,75,-3.2
8000,165,-3.7
8000,185,1.8
8000,288,2.3
8000,300,5.6
10000,0,5.8
10000,12,2.4
10000,60,2
10000,75,-3
10000,165,-3.5
10000,185,2
10000,228,2.5
10000,240,5.9
12000,0,6
12000,12,2.6
12000,60,2.2
12000,75,-2.8
12000,165,-3.3
12000,185,2.2
12000,248,2.7
12000,260,5.5
14000,0,6.1
14000,12,2.8
14000,60,2.4
14000,75,-2.6
14000,165,-3.1
14000,185,2.4
14000,308,2.9
14000,320,5.7
16000,0,6.4
16000,12,3
16000,60,2.6
16000,75,-2.4
16000,165,-2.9
16000,185,2.6
16000,328,3.1
16000,340,6.5
18000,0,6.7
18000,12,3.2
18000,60,2.8
18000,75,-2.2
18000,165,-2.7
18000,185,2.8
18000,328,3.3
18000,340,6.6
20000,0,6.9
20000,12,3.4
20000,60,3
20000,75,-2
20000,165,-2.5
20000,185,3
20000,318,3.5
20000,330,6.9
