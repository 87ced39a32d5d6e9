frame,time,track,x,y,area
0,0,1,60.0,60.5,173
0,0,2,130.1,139.8,89
0,0,3,157.6,140.2,131
0,0,4,30.4,170.2,117
1,20,1,60.4,59.9,182
1,20,2,131.5,140.3,92
1,20,3,156.9,141.0,133
1,20,4,28.0,170.4,122
2,40,1,60.8,60.1,191
2,40,2,132.0,140.2,94
2,40,3,156.9,139.2,132
2,40,4,25.8,169.6,126
3,60,1,60.3,60.5,200
3,60,2,133.0,140.3,95
3,60,3,155.4,140.3,140
3,60,4,23.2,170.5,132
4,80,1,52.2,59.6,99
4,80,2,134.1,140.3,102
4,80,3,154.0,139.2,142
4,80,4,20.0,169.3,134
4,80,5,67.9,60.1,101
5,100,1,50.8,59.5,103
5,100,2,134.5,140.1,103
5,100,3,152.6,139.9,149
5,100,4,17.4,169.9,134
5,100,5,68.8,59.9,108
6,120,1,49.3,59.9,110
6,120,2,136.2,140.2,107
6,120,3,152.0,140.1,150
6,120,4,16.0,170.3,142
6,120,5,70.2,59.6,113
7,140,1,48.9,60.0,114
7,140,2,136.7,139.8,111
7,140,3,150.8,140.0,154
7,140,4,13.2,170.0,143
7,140,5,71.3,59.8,112
8,160,1,48.0,60.1,123
8,160,4,11.0,170.1,149
8,160,5,72.1,59.7,117
8,160,6,145.5,139.6,276
9,180,1,46.7,59.8,124
9,180,4,8.2,170.8,152
9,180,5,72.5,59.8,127
9,180,6,144.6,140.4,272
10,200,4,6.6,170.5,154
10,200,5,73.8,59.4,131
10,200,7,137.7,140.1,116
10,200,10,152.5,139.7,164
11,220,4,2.9,170.5,159
11,220,5,75.0,60.3,138
11,220,7,137.3,139.7,116
11,220,10,153.1,140.3,172
12,240,5,75.9,59.9,142
12,240,7,136.2,140.5,120
12,240,8,44.8,59.1,145
12,240,10,154.4,139.9,172
13,260,7,136.8,140.0,128
13,260,8,45.4,59.1,157
13,260,10,155.2,140.1,163
14,280,7,136.3,140.1,127
14,280,8,45.1,59.9,165
14,280,10,155.4,140.1,137
15,300,7,137.2,139.3,130
15,300,8,45.2,60.4,171
15,300,9,85.5,60.3,166
15,300,10,155.2,139.5,116
16,320,7,137.3,140.6,137
16,320,8,44.8,59.8,178
16,320,9,86.1,59.9,169
16,320,10,155.2,139.4,99
17,340,7,136.7,140.0,138
17,340,8,45.0,59.7,193
17,340,9,85.7,59.7,176
17,340,10,154.5,140.3,82
18,360,7,136.4,139.4,143
18,360,8,44.3,59.6,197
18,360,9,85.7,59.8,180
18,360,10,155.1,139.4,70
19,380,7,137.1,139.9,148
19,380,9,86.1,60.0,189
19,380,11,44.2,52.8,96
19,380,12,45.4,67.8,100
20,400,7,136.6,140.2,149
20,400,9,85.1,60.0,203
20,400,11,44.9,51.8,107
20,400,12,44.8,68.7,105
21,420,7,137.0,140.2,153
21,420,11,44.2,52.4,108
21,420,12,44.9,67.9,109
21,420,13,85.7,51.8,99
21,420,14,85.9,68.3,100
22,440,7,137.1,140.1,161
22,440,11,44.9,51.7,116
22,440,12,44.9,67.6,118
22,440,13,86.3,51.6,106
22,440,14,85.7,68.2,106
23,460,7,136.9,140.4,162
23,460,11,44.5,52.0,121
23,460,12,44.2,66.6,120
23,460,13,85.9,52.4,110
23,460,14,85.9,67.8,109
24,480,7,136.9,140.3,163
24,480,11,45.7,51.0,129
24,480,12,44.9,68.1,126
24,480,13,85.9,51.4,114
24,480,14,86.3,68.2,113
