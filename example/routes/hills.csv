time_s,speed_kmh,grade_percent
0,0,0
10,0,0
25,50,0
145,50,1
165,80,2
345,80,4
357,45,7
377,45,8
393,80,9
440,80,8
448,95,8
460,95,8
470,80,8
513,80,8
525,40,6
555,40,5
575,70,2
665,70,0
677,0,0
737,0,0
755,60,-3
905,70,-7
915,35,-8
940,35,-8
955,70,-7
1165,70,-6
1285,80,-1
1305,50,0
1395,50,0
1407,0,0
1417,0,0
