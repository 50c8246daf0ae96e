unit,kind,from,to,mw
Coal1,out,16:00,19:00,
Gas1,max,,,120
Gas2,run,06:00,09:00,
Gas2,run,7:00,7:00,80
