x,y,celsius
0,0,100
0.0190,0.1700,95.5
0.0721,0.3891,89.0
0.0966,0.4375,86.7
0.1238,0.4704,85.3
0.1661,0.5089,84.1
0.2337,0.5445,82.7
0.2608,0.5580,82.3
0.3273,0.5826,81.5
0.3965,0.6122,80.7
0.5079,0.6564,79.8
0.5198,0.6599,79.7
0.5732,0.6841,79.3
0.6763,0.7385,78.74
0.7472,0.7815,78.41
0.8943,0.8943,78.15
1,1,78.3
