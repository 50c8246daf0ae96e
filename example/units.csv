name,min_mw,max_mw,ramp_mw,min_on,min_off,cost_per_mwh,cost_per_hour,hot_cost,hot_warm_up,cold_cost,cold_warm_up,cold_after,state,hours,output_mw
Coal1,80,200,50,8,6,24.00,900,9000,2,22000,6,12,on,60,130
Coal2,80,200,50,8,6,26.50,950,9000,2,22000,6,12,on,14,90
Gas1,40,160,100,4,2,41.00,600,5000,1,8000,3,8,on,9,50
Gas2,40,160,100,4,2,43.50,600,3000,1,5000,3,8,off,30,0
Peak1,10,70,70,1,1,88.00,250,400,0,400,0,0,off,3,0
Peak2,10,70,70,1,1,92.00,250,400,0,400,0,0,off,50,0
