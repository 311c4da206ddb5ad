station,berths,travel_seconds,travel_spread_seconds,riders_per_hour,alight_percent,holding
Norte,3,120,50,900,0,
Álamos,2,90,30,400,5,never
Centro,2,80,25,600,30,always
Museo,1,70,20,300,20,
Parque,2,90,30,500,40,
Sur,3,100,30,0,100,
