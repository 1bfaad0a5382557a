{"number":"12","bogies":4,"visits":[{"day":"2027-03-01","fitter":"Ana","survey":{"readings":[{"diameter":606.0,"flange":16.5,"flat":0.0},{"diameter":606.0,"flange":20.0,"flat":0.0},{"diameter":604.0,"flange":20.0,"flat":0.0},{"diameter":602.8,"flange":20.0,"flat":0.0},{"diameter":607.0,"flange":20.0,"flat":61.0},{"diameter":607.2,"flange":20.0,"flat":0.0},{"diameter":605.9,"flange":16.5,"flat":0.0},{"diameter":606.0,"flange":20.0,"flat":0.0},{"diameter":609.0,"flange":20.0,"flat":0.0},{"diameter":608.0,"flange":16.9,"flat":90.0},{"diameter":610.0,"flange":20.0,"flat":0.0},{"diameter":610.0,"flange":20.0,"flat":0.0},{"diameter":612.0,"flange":20.0,"flat":0.0},{"diameter":612.0,"flange":20.0,"flat":0.0},{"diameter":608.0,"flange":20.0,"flat":0.0},{"diameter":607.9,"flange":20.0,"flat":0.0}],"condemned":[5],"limits":{"axle":0.5,"bogie":3.0,"tram":8.0,"new_diameter":680.0,"scrap_diameter":600.0,"longest_flat":30.0,"thinnest_flange":17.0,"restored_flange":20.0,"flange_cost":1.7,"gauge_error":0.3,"monthly_tread_wear":2.0,"monthly_flange_wear":0.4}},"rechecked":[],"remarks":"Axle 6 is cracked"}],"is_sample":false}