name,source,interval,start,duration,limit,volunteer,locked
origin,,,,,1,,
national,origin,360,00:00,35,2,Noor,yes
campus,national,360,00:30,20,,Theo,
