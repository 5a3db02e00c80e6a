rpm,torque_nm,fuel_g_per_s
800,-11,0
800,0,0.061
800,42,0.295
800,60,0.427
1500,-12,0
1500,0,0.125
1500,55,0.699
1500,78,1.014
2500,-14,0
2500,0,0.244
2500,62,1.322
2500,88,1.916
3500,-16,0
3500,0,0.39
3500,65,1.973
3500,93,2.867
5000,-20,0
5000,0,0.696
5000,62,2.853
5000,88,4.058
6000,-24,0
6000,0,1.002
6000,55,3.298
6000,78,4.599
