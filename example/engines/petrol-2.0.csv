rpm,torque_nm,fuel_g_per_s
750,-22,0
750,0,0.109
750,80,0.504
750,115,0.73
1500,-24,0
1500,0,0.237
1500,112,1.343
1500,160,1.962
2500,-27,0
2500,0,0.444
2500,130,2.583
2500,185,3.768
4000,-35,0
4000,0,0.921
4000,140,4.607
4000,200,6.682
5000,-41,0
5000,0,1.349
5000,136,5.825
5000,195,8.388
6200,-49,0
6200,0,2
6200,119,6.856
6200,170,9.652
