{"number":"11","bogies":2,"visits":[{"day":"2027-03-01","fitter":"Ana","survey":{"readings":[{"diameter":600.0,"flange":17.0,"flat":0.0},{"diameter":600.5,"flange":20.0,"flat":0.0},{"diameter":603.0,"flange":20.0,"flat":30.0},{"diameter":602.5,"flange":20.0,"flat":0.0},{"diameter":608.0,"flange":20.0,"flat":0.0},{"diameter":607.5,"flange":20.0,"flat":0.0},{"diameter":605.0,"flange":20.0,"flat":0.0},{"diameter":605.5,"flange":20.0,"flat":0.0}],"condemned":[],"limits":{"axle":0.5,"bogie":3.0,"tram":8.0,"new_diameter":680.0,"scrap_diameter":600.0,"longest_flat":30.0,"thinnest_flange":17.0,"restored_flange":20.0,"flange_cost":1.7,"gauge_error":0.3,"monthly_tread_wear":2.0,"monthly_flange_wear":0.4}},"rechecked":[],"remarks":""}],"is_sample":false}