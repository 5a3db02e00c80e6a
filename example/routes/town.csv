time_s,speed_kmh,grade_percent
0,0,0
8,30,0
33,30,0
39,0,0
59,0,0
73,50,1
133,50,1
143,0,0
188,0,0
199,40,-1
229,40,-1
237,0,0
357,0,0
371,50,0
461,50,0
471,0,0
496,0,0
503,25,2
523,25,2
528,0,0
618,0,0
630,45,-2
680,45,-2
689,0,0
719,0,0
736,60,0
856,60,0
868,0,0
1018,0,0
1028,35,0
1068,35,0
1075,0,0
1095,0,0
