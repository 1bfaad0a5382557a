{"number":"13","bogies":1,"visits":[{"day":"2027-03-01","fitter":"Ana","survey":{"readings":[{"diameter":680.4,"flange":20.0,"flat":0.0},{"diameter":679.8,"flange":20.0,"flat":0.0},{"diameter":679.8,"flange":20.0,"flat":0.0},{"diameter":679.8,"flange":20.0,"flat":0.0}],"condemned":[],"limits":{"axle":0.5,"bogie":3.0,"tram":8.0,"new_diameter":680.0,"scrap_diameter":600.0,"longest_flat":30.0,"thinnest_flange":17.0,"restored_flange":20.0,"flange_cost":1.7,"gauge_error":0.3,"monthly_tread_wear":2.0,"monthly_flange_wear":0.4}},"rechecked":[{"wheel":0,"measure":"diameter"}],"remarks":""},{"day":"2027-03-01","fitter":"Ana","survey":{"readings":[{"diameter":680.3,"flange":20.0,"flat":0.0},{"diameter":679.8,"flange":20.0,"flat":0.0},{"diameter":679.8,"flange":20.0,"flat":0.0},{"diameter":679.8,"flange":20.0,"flat":0.0}],"condemned":[],"limits":{"axle":0.5,"bogie":3.0,"tram":8.0,"new_diameter":680.0,"scrap_diameter":600.0,"longest_flat":30.0,"thinnest_flange":17.0,"restored_flange":20.0,"flange_cost":1.7,"gauge_error":0.3,"monthly_tread_wear":2.0,"monthly_flange_wear":0.4}},"rechecked":[],"remarks":""}],"sheet":{"rows":[{"diameter":{"text":"670,5","is_rechecked":true},"flange":{"text":"20","is_rechecked":false},"flat":{"text":"0","is_rechecked":false}},{"diameter":{"text":"67o","is_rechecked":false},"flange":{"text":"","is_rechecked":false},"flat":{"text":"","is_rechecked":false}},{"diameter":{"text":"","is_rechecked":false},"flange":{"text":"","is_rechecked":false},"flat":{"text":"","is_rechecked":false}},{"diameter":{"text":"","is_rechecked":false},"flange":{"text":"","is_rechecked":false},"flat":{"text":"","is_rechecked":false}}],"condemned":[1],"remarks":""},"is_sample":false}