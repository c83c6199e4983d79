storm,hour,level_m,height_m,period_s
glancing,0,0.17,1.5,8.0
glancing,1,-0.07,1.5,8.0
glancing,2,-0.30,1.5,8.0
glancing,3,-0.43,1.6,8.1
glancing,4,-0.44,1.7,8.2
glancing,5,-0.31,1.8,8.3
glancing,6,-0.05,2.0,8.5
glancing,7,0.28,2.2,8.7
glancing,8,0.63,2.6,9.1
glancing,9,0.93,2.9,9.4
glancing,10,1.10,3.2,9.7
glancing,11,1.11,3.4,9.9
glancing,12,0.97,3.5,10.0
glancing,13,0.70,3.4,9.9
glancing,14,0.38,3.2,9.7
glancing,15,0.08,2.9,9.4
glancing,16,-0.13,2.6,9.1
glancing,17,-0.20,2.2,8.7
likely,0,0.20,1.6,8.1
likely,1,-0.02,1.7,8.2
likely,2,-0.19,1.8,8.3
likely,3,-0.25,2.1,8.6
likely,4,-0.14,2.4,8.9
likely,5,0.14,3.0,9.5
likely,6,0.57,3.6,10.1
likely,7,1.07,4.3,10.8
likely,8,1.54,4.9,11.4
likely,9,1.88,5.3,11.8
likely,10,2.00,5.5,12.0
likely,11,1.88,5.3,11.8
likely,12,1.54,4.9,11.4
likely,13,1.07,4.3,10.8
likely,14,0.57,3.6,10.1
likely,15,0.14,3.0,9.5
likely,16,-0.14,2.4,8.9
likely,17,-0.25,2.1,8.6
direct,0,0.26,1.7,8.2
direct,1,0.10,1.9,8.4
direct,2,0.02,2.3,8.7
direct,3,0.08,2.8,9.2
direct,4,0.35,3.5,9.8
direct,5,0.80,4.4,10.6
direct,6,1.39,5.3,11.5
direct,7,1.99,6.2,12.3
direct,8,2.47,6.8,12.8
direct,9,2.74,7.0,13.0
direct,10,2.71,6.8,12.8
direct,11,2.40,6.2,12.3
direct,12,1.87,5.3,11.5
direct,13,1.24,4.4,10.6
direct,14,0.63,3.5,9.8
direct,15,0.14,2.8,9.2
direct,16,-0.17,2.3,8.7
direct,17,-0.28,1.9,8.4
