{"limits":{"axle":0.2,"bogie":3.0,"tram":8.0,"new_diameter":680.0,"scrap_diameter":605.0,"longest_flat":30.0,"thinnest_flange":17.0,"restored_flange":20.0,"flange_cost":1.7,"gauge_error":0.3,"monthly_tread_wear":2.0,"monthly_flange_wear":0.4},"trams":[{"number":"11","bogies":2,"visits":[{"day":"2027-03-01","fitter":"Ana","survey":{"readings":[{"diameter":600.0,"flange":17.0,"flat":0.0},{"diameter":600.5,"flange":20.0,"flat":0.0},{"diameter":603.0,"flange":20.0,"flat":30.0},{"diameter":602.5,"flange":20.0,"flat":0.0},{"diameter":608.0,"flange":20.0,"flat":0.0},{"diameter":607.5,"flange":20.0,"flat":0.0},{"diameter":605.0,"flange":20.0,"flat":0.0},{"diameter":605.5,"flange":20.0,"flat":0.0}],"condemned":[],"limits":{"axle":0.5,"bogie":3.0,"tram":8.0,"new_diameter":680.0,"scrap_diameter":600.0,"longest_flat":30.0,"thinnest_flange":17.0,"restored_flange":20.0,"flange_cost":1.7,"gauge_error":0.3,"monthly_tread_wear":2.0,"monthly_flange_wear":0.4}},"rechecked":[],"remarks":""}],"is_sample":false},{"number":"12","bogies":4,"visits":[{"day":"2027-03-01","fitter":"Ana","survey":{"readings":[{"diameter":606.0,"flange":16.5,"flat":0.0},{"diameter":606.0,"flange":20.0,"flat":0.0},{"diameter":604.0,"flange":20.0,"flat":0.0},{"diameter":602.8,"flange":20.0,"flat":0.0},{"diameter":607.0,"flange":20.0,"flat":61.0},{"diameter":607.2,"flange":20.0,"flat":0.0},{"diameter":605.9,"flange":16.5,"flat":0.0},{"diameter":606.0,"flange":20.0,"flat":0.0},{"diameter":609.0,"flange":20.0,"flat":0.0},{"diameter":608.0,"flange":16.9,"flat":90.0},{"diameter":610.0,"flange":20.0,"flat":0.0},{"diameter":610.0,"flange":20.0,"flat":0.0},{"diameter":612.0,"flange":20.0,"flat":0.0},{"diameter":612.0,"flange":20.0,"flat":0.0},{"diameter":608.0,"flange":20.0,"flat":0.0},{"diameter":607.9,"flange":20.0,"flat":0.0}],"condemned":[5],"limits":{"axle":0.5,"bogie":3.0,"tram":8.0,"new_diameter":680.0,"scrap_diameter":600.0,"longest_flat":30.0,"thinnest_flange":17.0,"restored_flange":20.0,"flange_cost":1.7,"gauge_error":0.3,"monthly_tread_wear":2.0,"monthly_flange_wear":0.4}},"rechecked":[],"remarks":"Axle 6 is cracked"}],"is_sample":false},{"number":"13","bogies":1,"visits":[{"day":"2027-03-01","fitter":"Ana","survey":{"readings":[{"diameter":680.4,"flange":20.0,"flat":0.0},{"diameter":679.8,"flange":20.0,"flat":0.0},{"diameter":679.8,"flange":20.0,"flat":0.0},{"diameter":679.8,"flange":20.0,"flat":0.0}],"condemned":[],"limits":{"axle":0.5,"bogie":3.0,"tram":8.0,"new_diameter":680.0,"scrap_diameter":600.0,"longest_flat":30.0,"thinnest_flange":17.0,"restored_flange":20.0,"flange_cost":1.7,"gauge_error":0.3,"monthly_tread_wear":2.0,"monthly_flange_wear":0.4}},"rechecked":[{"wheel":0,"measure":"diameter"}],"remarks":""},{"day":"2027-03-01","fitter":"Ana","survey":{"readings":[{"diameter":680.3,"flange":20.0,"flat":0.0},{"diameter":679.8,"flange":20.0,"flat":0.0},{"diameter":679.8,"flange":20.0,"flat":0.0},{"diameter":679.8,"flange":20.0,"flat":0.0}],"condemned":[],"limits":{"axle":0.5,"bogie":3.0,"tram":8.0,"new_diameter":680.0,"scrap_diameter":600.0,"longest_flat":30.0,"thinnest_flange":17.0,"restored_flange":20.0,"flange_cost":1.7,"gauge_error":0.3,"monthly_tread_wear":2.0,"monthly_flange_wear":0.4}},"rechecked":[],"remarks":""}],"sheet":{"rows":[{"diameter":{"text":"670,5","is_rechecked":true},"flange":{"text":"20","is_rechecked":false},"flat":{"text":"0","is_rechecked":false}},{"diameter":{"text":"67o","is_rechecked":false},"flange":{"text":"","is_rechecked":false},"flat":{"text":"","is_rechecked":false}},{"diameter":{"text":"","is_rechecked":false},"flange":{"text":"","is_rechecked":false},"flat":{"text":"","is_rechecked":false}},{"diameter":{"text":"","is_rechecked":false},"flange":{"text":"","is_rechecked":false},"flat":{"text":"","is_rechecked":false}}],"condemned":[1],"remarks":""},"is_sample":false},{"number":"14","bogies":1,"visits":[],"sheet":{"rows":[{"diameter":{"text":"599.9","is_rechecked":false},"flange":{"text":"20.0","is_rechecked":false},"flat":{"text":"0.0","is_rechecked":false}},{"diameter":{"text":"601.0","is_rechecked":false},"flange":{"text":"20.0","is_rechecked":false},"flat":{"text":"0.0","is_rechecked":false}},{"diameter":{"text":"610.0","is_rechecked":false},"flange":{"text":"20.0","is_rechecked":false},"flat":{"text":"0.0","is_rechecked":false}},{"diameter":{"text":"610.0","is_rechecked":false},"flange":{"text":"20.0","is_rechecked":false},"flat":{"text":"0.0","is_rechecked":false}}],"condemned":[],"remarks":""},"is_sample":false,"reopened":{"day":"2027-03-01","fitter":"Ana","survey":{"readings":[{"diameter":599.9,"flange":20.0,"flat":0.0},{"diameter":601.0,"flange":20.0,"flat":0.0},{"diameter":610.0,"flange":20.0,"flat":0.0},{"diameter":610.0,"flange":20.0,"flat":0.0}],"condemned":[],"limits":{"axle":0.5,"bogie":3.0,"tram":8.0,"new_diameter":680.0,"scrap_diameter":600.0,"longest_flat":30.0,"thinnest_flange":17.0,"restored_flange":20.0,"flange_cost":1.7,"gauge_error":0.3,"monthly_tread_wear":2.0,"monthly_flange_wear":0.4}},"rechecked":[],"remarks":""}}]}