{"axle":0.2,"bogie":3.0,"tram":8.0,"new_diameter":680.0,"scrap_diameter":605.0,"longest_flat":30.0,"thinnest_flange":17.0,"restored_flange":20.0,"flange_cost":1.7,"gauge_error":0.3,"monthly_tread_wear":2.0,"monthly_flange_wear":0.4}