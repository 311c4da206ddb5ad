station,berths,travel_seconds,travel_spread_seconds,riders_per_hour,alight_percent
Portal Norte,3,120,40,1500,0
Toberín,2,95,25,520,2
Calle 161,1,60,15,260,2
Mazurén,2,75,20,380,3
Calle 146,2,70,18,340,4
Calle 142,1,55,14,220,4
Alcalá,2,70,20,420,7
Prado,1,75,20,260,6
Calle 127,2,80,24,330,9
Pepe Sierra,2,95,28,340,11
Calle 106,1,75,20,220,9
Calle 100,3,80,26,560,24
Virrey,2,100,32,260,14
Calle 85,2,65,22,300,16
Héroes,2,80,30,480,15
Calle 76,3,85,36,620,22
Calle 72,2,65,28,520,24
Flores,1,60,26,220,12
Calle 63,2,75,32,360,20
Calle 57,2,70,30,260,18
Marly,2,75,32,220,20
Calle 45,2,80,34,240,26
Calle 26,2,190,60,160,34
Avenida Jiménez,3,150,50,0,100
