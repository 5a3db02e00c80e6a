time_s,speed_kmh,grade_percent
0,0,0
10,0,0
25,50,0
115,50,0
150,100,1
190,120,0
790,120,1
1390,125,-1
1410,80,0
1590,80,0
1630,120,0
2230,120,0
2255,50,-1
2315,50,0
2327,0,0
