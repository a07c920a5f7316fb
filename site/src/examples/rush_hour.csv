name,source,interval,start,duration,limit,volunteer,locked
archive,,,,,1,,
north,archive,60,00:00,15,2,Ingrid,yes
oslo,north,120,00:00,20,0,Ingrid,
turku,north,120,00:00,25,0,Aino,
riga,north,180,00:00,20,0,Janis,
south,archive,60,00:00,20,1,Marco,
porto,south,120,00:00,30,0,Ines,
athens,south,240,00:00,35,0,Eleni,
east,archive,120,00:00,20,1,Deniz,
tbilisi,east,240,00:00,40,0,Nino,
