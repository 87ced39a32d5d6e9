frame,time,track,x,y,area
0,0,1,58.1,61.6,137
0,0,2,124.9,140.3,78
0,0,3,162.4,139.7,116
0,0,4,42.9,169.8,97
1,20,1,58.7,61.0,144
1,20,2,126.2,139.9,80
1,20,3,161.1,140.4,118
1,20,4,40.6,170.3,101
2,40,1,58.5,61.3,150
2,40,2,127.0,140.4,83
2,40,3,160.5,139.9,122
2,40,4,37.9,170.0,104
3,60,1,59.3,60.7,158
3,60,2,128.3,140.1,84
3,60,3,159.2,140.3,124
3,60,4,35.5,169.7,109
4,80,1,59.6,60.9,165
4,80,2,129.0,140.2,87
4,80,3,158.7,139.8,128
4,80,4,32.8,170.1,113
5,100,1,60.0,60.5,173
5,100,2,130.1,139.8,89
5,100,3,157.6,140.2,131
5,100,4,30.4,170.2,117
6,120,1,60.4,59.9,182
6,120,2,131.5,140.3,92
6,120,3,156.9,141.0,133
6,120,4,28.0,170.4,122
7,140,1,60.8,60.1,191
7,140,2,132.0,140.2,94
7,140,3,156.9,139.2,132
7,140,4,25.8,169.6,126
8,160,1,60.3,60.5,200
8,160,2,133.0,140.3,95
8,160,3,155.4,140.3,140
8,160,4,23.2,170.5,132
9,180,1,52.2,59.6,99
9,180,2,134.1,140.3,102
9,180,3,154.0,139.2,142
9,180,4,20.0,169.3,134
9,180,5,67.9,60.1,101
10,200,1,50.8,59.5,103
10,200,2,134.5,140.1,103
10,200,3,152.6,139.9,149
10,200,4,17.4,169.9,134
10,200,5,68.8,59.9,108
11,220,1,49.3,59.9,110
11,220,2,136.2,140.2,107
11,220,3,152.0,140.1,150
11,220,4,16.0,170.3,142
11,220,5,70.2,59.6,113
12,240,1,48.9,60.0,114
12,240,2,136.7,139.8,111
12,240,3,150.8,140.0,154
12,240,4,13.2,170.0,143
12,240,5,71.3,59.8,112
13,260,1,48.0,60.1,123
13,260,4,11.0,170.1,149
13,260,5,72.1,59.7,117
13,260,6,145.5,139.6,276
14,280,1,46.7,59.8,124
14,280,4,8.2,170.8,152
14,280,5,72.5,59.8,127
14,280,6,144.6,140.4,272
15,300,4,6.6,170.5,154
15,300,5,73.8,59.4,131
15,300,7,137.7,140.1,116
15,300,10,152.5,139.7,164
16,320,4,2.9,170.5,159
16,320,5,75.0,60.3,138
16,320,7,137.3,139.7,116
16,320,10,153.1,140.3,172
17,340,5,75.9,59.9,142
17,340,7,136.2,140.5,120
17,340,8,44.8,59.1,145
17,340,10,154.4,139.9,172
18,360,7,136.8,140.0,128
18,360,8,45.4,59.1,157
18,360,10,155.2,140.1,163
19,380,7,136.3,140.1,127
19,380,8,45.1,59.9,165
19,380,10,155.4,140.1,137
20,400,7,137.2,139.3,130
20,400,8,45.2,60.4,171
20,400,9,85.5,60.3,166
20,400,10,155.2,139.5,116
21,420,7,137.3,140.6,137
21,420,8,44.8,59.8,178
21,420,9,86.1,59.9,169
21,420,10,155.2,139.4,99
22,440,7,136.7,140.0,138
22,440,8,45.0,59.7,193
22,440,9,85.7,59.7,176
22,440,10,154.5,140.3,82
23,460,7,136.4,139.4,143
23,460,8,44.3,59.6,197
23,460,9,85.7,59.8,180
23,460,10,155.1,139.4,70
24,480,7,137.1,139.9,148
24,480,9,86.1,60.0,189
24,480,11,44.2,52.8,96
24,480,12,45.4,67.8,100
25,500,7,136.6,140.2,149
25,500,9,85.1,60.0,203
25,500,11,44.9,51.8,107
25,500,12,44.8,68.7,105
26,520,7,137.0,140.2,153
26,520,11,44.2,52.4,108
26,520,12,44.9,67.9,109
26,520,13,85.7,51.8,99
26,520,14,85.9,68.3,100
27,540,7,137.1,140.1,161
27,540,11,44.9,51.7,116
27,540,12,44.9,67.6,118
27,540,13,86.3,51.6,106
27,540,14,85.7,68.2,106
28,560,7,136.9,140.4,162
28,560,11,44.5,52.0,121
28,560,12,44.2,66.6,120
28,560,13,85.9,52.4,110
28,560,14,85.9,67.8,109
29,580,7,136.9,140.3,163
29,580,11,45.7,51.0,129
29,580,12,44.9,68.1,126
29,580,13,85.9,51.4,114
29,580,14,86.3,68.2,113
