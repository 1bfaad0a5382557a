{"number":"14","bogies":1,"visits":[],"sheet":{"rows":[{"diameter":{"text":"599.9","is_rechecked":false},"flange":{"text":"20.0","is_rechecked":false},"flat":{"text":"0.0","is_rechecked":false}},{"diameter":{"text":"601.0","is_rechecked":false},"flange":{"text":"20.0","is_rechecked":false},"flat":{"text":"0.0","is_rechecked":false}},{"diameter":{"text":"610.0","is_rechecked":false},"flange":{"text":"20.0","is_rechecked":false},"flat":{"text":"0.0","is_rechecked":false}},{"diameter":{"text":"610.0","is_rechecked":false},"flange":{"text":"20.0","is_rechecked":false},"flat":{"text":"0.0","is_rechecked":false}}],"condemned":[],"remarks":""},"is_sample":false,"reopened":{"day":"2027-03-01","fitter":"Ana","survey":{"readings":[{"diameter":599.9,"flange":20.0,"flat":0.0},{"diameter":601.0,"flange":20.0,"flat":0.0},{"diameter":610.0,"flange":20.0,"flat":0.0},{"diameter":610.0,"flange":20.0,"flat":0.0}],"condemned":[],"limits":{"axle":0.5,"bogie":3.0,"tram":8.0,"new_diameter":680.0,"scrap_diameter":600.0,"longest_flat":30.0,"thinnest_flange":17.0,"restored_flange":20.0,"flange_cost":1.7,"gauge_error":0.3,"monthly_tread_wear":2.0,"monthly_flange_wear":0.4}},"rechecked":[],"remarks":""}}