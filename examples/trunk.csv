station,berths,travel_seconds,travel_spread_seconds,riders_per_hour,alight_percent
Station 1,3,68,23,2000,0
Station 2,2,86,25,360,2
Station 3,2,64,22,390,3
Station 4,2,105,33,270,4
Station 5,2,83,31,400,4
Station 6,3,88,27,600,5
Station 7,3,74,21,620,6
Station 8,1,90,25,610,7
Station 9,1,70,24,210,7
Station 10,2,90,26,440,8
Station 11,3,111,42,260,9
Station 12,3,69,23,600,10
Station 13,3,101,29,260,10
Station 14,2,117,38,320,11
Station 15,2,112,38,510,12
Station 16,1,119,35,270,13
Station 17,1,90,27,210,13
Station 18,3,107,29,530,14
Station 19,1,66,21,630,15
Station 20,2,104,33,510,16
Station 21,2,110,35,260,16
Station 22,3,115,36,480,17
Station 23,2,117,31,290,18
Station 24,3,89,30,210,19
Station 25,1,106,41,470,19
Station 26,2,99,35,430,20
Station 27,1,88,27,530,21
Station 28,2,60,21,500,22
Station 29,1,67,21,220,22
Station 30,3,94,25,200,23
Station 31,2,119,35,420,24
Station 32,1,69,18,290,25
Station 33,2,55,16,520,25
Station 34,3,78,23,580,26
Station 35,2,97,29,680,27
Station 36,3,59,20,580,28
Station 37,2,75,24,320,28
Station 38,3,117,36,440,29
Station 39,1,95,31,590,30
Station 40,2,86,30,0,100
