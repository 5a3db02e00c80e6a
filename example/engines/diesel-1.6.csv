rpm,torque_nm,fuel_g_per_s
800,-19,0
800,0,0.09
800,77,0.456
800,110,0.662
1250,-20,0
1250,0,0.148
1250,140,1.188
1250,200,1.764
1750,-22,0
1750,0,0.229
1750,196,2.266
1750,280,3.39
2500,-24,0
2500,0,0.356
2500,196,3.267
2500,280,4.875
3500,-28,0
3500,0,0.582
3500,161,3.929
3500,230,5.793
4500,-33,0
4500,0,0.882
4500,112,3.876
4500,160,5.571
