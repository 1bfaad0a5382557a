{"number":"7","bogies":2,"visits":[{"day":"2027-03-01","fitter":"Ana","survey":{"readings":[{"diameter":620.0,"flange":20.0,"flat":0.0},{"diameter":620.0,"flange":20.0,"flat":0.0},{"diameter":620.0,"flange":20.0,"flat":0.0},{"diameter":620.0,"flange":20.0,"flat":0.0},{"diameter":620.0,"flange":20.0,"flat":0.0},{"diameter":620.0,"flange":20.0,"flat":0.0},{"diameter":620.0,"flange":20.0,"flat":0.0},{"diameter":620.0,"flange":20.0,"flat":0.0}],"condemned":[],"without_serial":[],"limits":{"axle":1.0,"bogie":4.0,"tram":12.0,"new_diameter":660.0,"scrap_diameter":580.0,"longest_flat":25.0,"thinnest_flange":18.0,"restored_flange":21.0,"flange_cost":2.5,"gauge_error":0.5,"monthly_tread_wear":1.5,"monthly_flange_wear":0.5,"lathe_tolerance":0.0,"least_cut":0.0},"rules":"windows_and_ranges"},"rechecked":[],"remarks":"","has_example_limits":true,"serials":[]}],"is_sample":false,"lengthened_from":[[0,1]]}