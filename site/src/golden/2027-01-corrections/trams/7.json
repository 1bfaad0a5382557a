{"number":"7","bogies":1,"visits":[{"day":"2027-03-01","fitter":"Ana","survey":{"readings":[{"diameter":624.0,"flange":20.0,"flat":0.0},{"diameter":624.0,"flange":20.0,"flat":0.0},{"diameter":620.0,"flange":20.0,"flat":0.0},{"diameter":620.0,"flange":20.0,"flat":0.0}],"condemned":[0],"without_serial":[],"limits":{"axle":1.0,"bogie":4.0,"tram":12.0,"new_diameter":660.0,"scrap_diameter":580.0,"longest_flat":25.0,"thinnest_flange":18.0,"restored_flange":21.0,"flange_cost":2.5,"gauge_error":0.5,"monthly_tread_wear":1.5,"monthly_flange_wear":0.5}},"rechecked":[],"remarks":"","has_example_limits":true,"serials":[]},{"day":"2027-03-01","fitter":"Ana","survey":{"readings":[{"diameter":622.0,"flange":20.0,"flat":0.0},{"diameter":622.0,"flange":20.0,"flat":0.0},{"diameter":620.0,"flange":20.0,"flat":0.0},{"diameter":620.0,"flange":20.0,"flat":0.0}],"condemned":[0],"without_serial":[0],"limits":{"axle":1.0,"bogie":4.0,"tram":12.0,"new_diameter":660.0,"scrap_diameter":580.0,"longest_flat":25.0,"thinnest_flange":18.0,"restored_flange":21.0,"flange_cost":2.5,"gauge_error":0.5,"monthly_tread_wear":1.5,"monthly_flange_wear":0.5}},"rechecked":[{"wheel":0,"measure":"diameter"},{"wheel":1,"measure":"diameter"}],"remarks":"","has_example_limits":false,"serials":[]}],"sheet":{"rows":[{"diameter":{"text":"622.0","is_rechecked":true},"flange":{"text":"20.0","is_rechecked":false},"flat":{"text":"0.0","is_rechecked":false}},{"diameter":{"text":"622.0","is_rechecked":true},"flange":{"text":"20.0","is_rechecked":false},"flat":{"text":"0.0","is_rechecked":false}},{"diameter":{"text":"620.0","is_rechecked":false},"flange":{"text":"20.0","is_rechecked":false},"flat":{"text":"0.0","is_rechecked":false}},{"diameter":{"text":"620.0","is_rechecked":false},"flange":{"text":"20.0","is_rechecked":false},"flat":{"text":"0.0","is_rechecked":false}}],"condemned":[],"serials":[[0,"AX-5531"]],"remarks":""},"is_sample":false,"reopened":{"day":"2027-03-01","fitter":"Ana","survey":{"readings":[{"diameter":622.0,"flange":20.0,"flat":0.0},{"diameter":622.0,"flange":20.0,"flat":0.0},{"diameter":620.0,"flange":20.0,"flat":0.0},{"diameter":620.0,"flange":20.0,"flat":0.0}],"condemned":[],"without_serial":[],"limits":{"axle":1.0,"bogie":4.0,"tram":12.0,"new_diameter":660.0,"scrap_diameter":580.0,"longest_flat":25.0,"thinnest_flange":18.0,"restored_flange":21.0,"flange_cost":2.5,"gauge_error":0.5,"monthly_tread_wear":1.5,"monthly_flange_wear":0.5}},"rechecked":[{"wheel":0,"measure":"diameter"},{"wheel":1,"measure":"diameter"}],"remarks":"","correction":{"day":"2027-03-02","reason":"Left out the number"},"has_example_limits":false,"serials":[[0,"AX-5531"]]}}