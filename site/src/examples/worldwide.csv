name,source,interval,start,duration,limit,volunteer,locked
heron-releases,,,,,1,,
frankfurt,heron-releases,120,00:10,25,2,Annika,yes
warsaw,frankfurt,120,00:30,20,1,Piotr,
tallinn,warsaw,240,00:45,15,0,Kadri,
nairobi,frankfurt,240,01:15,50,1,Wanjiru,
cape-town,nairobi,360,02:00,45,0,Wanjiru,
montreal,heron-releases,120,00:40,30,1,Luc,
denver,montreal,120,00:20,20,1,Sam,
vancouver,denver,240,01:00,20,0,Sam,
sao-paulo,montreal,240,01:30,40,1,Beatriz,yes
santiago,sao-paulo,240,02:00,25,0,Beatriz,
singapore,heron-releases,240,01:15,45,2,Mei,
osaka,singapore,240,02:30,20,1,Haruto,
sydney,singapore,360,00:00,40,1,Tess,
