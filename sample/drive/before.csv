time,cell,number,event,peer_cell,peer_number
2027-01-07T09:01:00.000Z,mill,1,connect,,
2027-01-07T09:01:10.000Z,mill,1,prepare,quay,
2027-01-07T09:01:10.012Z,quay,41,admit,mill,1
2027-01-07T09:01:10.025Z,mill,1,transfer,quay,41
2027-01-07T09:01:10.068Z,quay,41,complete,,
2027-01-07T09:01:10.090Z,mill,1,release,,
2027-01-07T09:01:10.900Z,quay,41,failure,,
2027-01-07T09:01:11.240Z,mill,81,reconnect,quay,41
2027-01-07T09:01:11.260Z,quay,41,release,,
2027-01-07T09:01:20.000Z,mill,81,release,,
2027-01-07T09:02:00.000Z,mill,2,connect,,
2027-01-07T09:02:10.000Z,mill,2,prepare,quay,
2027-01-07T09:02:10.012Z,quay,42,admit,mill,2
2027-01-07T09:02:10.025Z,mill,2,transfer,quay,42
2027-01-07T09:02:10.068Z,quay,42,complete,,
2027-01-07T09:02:10.090Z,mill,2,release,,
2027-01-07T09:02:10.900Z,quay,42,failure,,
2027-01-07T09:02:11.240Z,mill,82,reconnect,quay,42
2027-01-07T09:02:11.260Z,quay,42,release,,
2027-01-07T09:02:20.000Z,mill,82,release,,
2027-01-07T09:03:00.000Z,mill,3,connect,,
2027-01-07T09:03:10.000Z,mill,3,prepare,quay,
2027-01-07T09:03:10.012Z,quay,43,admit,mill,3
2027-01-07T09:03:10.025Z,mill,3,transfer,quay,43
2027-01-07T09:03:10.068Z,quay,43,complete,,
2027-01-07T09:03:10.090Z,mill,3,release,,
2027-01-07T09:03:10.900Z,quay,43,failure,,
2027-01-07T09:03:11.240Z,mill,83,reconnect,quay,43
2027-01-07T09:03:11.260Z,quay,43,release,,
2027-01-07T09:03:20.000Z,mill,83,release,,
2027-01-07T09:04:00.000Z,mill,4,connect,,
2027-01-07T09:04:10.000Z,mill,4,prepare,quay,
2027-01-07T09:04:10.012Z,quay,44,admit,mill,4
2027-01-07T09:04:10.025Z,mill,4,transfer,quay,44
2027-01-07T09:04:10.068Z,quay,44,complete,,
2027-01-07T09:04:10.090Z,mill,4,release,,
2027-01-07T09:04:10.900Z,quay,44,failure,,
2027-01-07T09:04:11.240Z,mill,84,reconnect,quay,44
2027-01-07T09:04:11.260Z,quay,44,release,,
2027-01-07T09:04:20.000Z,mill,84,release,,
2027-01-07T09:05:00.000Z,mill,5,connect,,
2027-01-07T09:05:10.000Z,mill,5,prepare,quay,
2027-01-07T09:05:10.012Z,quay,45,admit,mill,5
2027-01-07T09:05:10.025Z,mill,5,transfer,quay,45
2027-01-07T09:05:10.068Z,quay,45,complete,,
2027-01-07T09:05:10.090Z,mill,5,release,,
2027-01-07T09:05:20.000Z,quay,45,release,,
2027-01-07T09:06:00.000Z,mill,6,connect,,
2027-01-07T09:06:10.000Z,mill,6,prepare,quay,
2027-01-07T09:06:10.012Z,quay,46,admit,mill,6
2027-01-07T09:06:10.025Z,mill,6,transfer,quay,46
2027-01-07T09:06:10.068Z,quay,46,complete,,
2027-01-07T09:06:10.090Z,mill,6,release,,
2027-01-07T09:06:20.000Z,quay,46,release,,
2027-01-07T09:07:00.000Z,mill,7,connect,,
2027-01-07T09:07:10.000Z,mill,7,prepare,quay,
2027-01-07T09:07:10.012Z,quay,47,admit,mill,7
2027-01-07T09:07:10.025Z,mill,7,transfer,quay,47
2027-01-07T09:07:10.068Z,quay,47,complete,,
2027-01-07T09:07:10.090Z,mill,7,release,,
2027-01-07T09:07:20.000Z,quay,47,release,,
2027-01-07T09:08:00.000Z,mill,8,connect,,
2027-01-07T09:08:10.000Z,mill,8,prepare,quay,
2027-01-07T09:08:10.012Z,quay,48,admit,mill,8
2027-01-07T09:08:10.025Z,mill,8,transfer,quay,48
2027-01-07T09:08:10.068Z,quay,48,complete,,
2027-01-07T09:08:10.090Z,mill,8,release,,
2027-01-07T09:08:20.000Z,quay,48,release,,
2027-01-07T09:09:00.000Z,mill,9,connect,,
2027-01-07T09:09:10.000Z,mill,9,prepare,quay,
2027-01-07T09:09:10.012Z,quay,49,admit,mill,9
2027-01-07T09:09:10.025Z,mill,9,transfer,quay,49
2027-01-07T09:09:10.068Z,quay,49,complete,,
2027-01-07T09:09:10.090Z,mill,9,release,,
2027-01-07T09:09:20.000Z,quay,49,release,,
2027-01-07T09:10:00.000Z,mill,10,connect,,
2027-01-07T09:10:10.000Z,mill,10,prepare,quay,
2027-01-07T09:10:10.012Z,quay,50,admit,mill,10
2027-01-07T09:10:10.025Z,mill,10,transfer,quay,50
2027-01-07T09:10:10.068Z,quay,50,complete,,
2027-01-07T09:10:10.090Z,mill,10,release,,
2027-01-07T09:10:20.000Z,quay,50,release,,
2027-01-07T09:11:00.000Z,quay,11,connect,,
2027-01-07T09:11:10.000Z,quay,11,prepare,ridge,
2027-01-07T09:11:10.012Z,ridge,51,admit,quay,11
2027-01-07T09:11:10.025Z,quay,11,transfer,ridge,51
2027-01-07T09:11:10.068Z,ridge,51,complete,,
2027-01-07T09:11:10.090Z,quay,11,release,,
2027-01-07T09:11:20.000Z,ridge,51,release,,
2027-01-07T09:12:00.000Z,quay,12,connect,,
2027-01-07T09:12:10.000Z,quay,12,prepare,ridge,
2027-01-07T09:12:10.012Z,ridge,52,admit,quay,12
2027-01-07T09:12:10.025Z,quay,12,transfer,ridge,52
2027-01-07T09:12:10.068Z,ridge,52,complete,,
2027-01-07T09:12:10.090Z,quay,12,release,,
2027-01-07T09:12:20.000Z,ridge,52,release,,
2027-01-07T09:13:00.000Z,quay,13,connect,,
2027-01-07T09:13:10.000Z,quay,13,prepare,ridge,
2027-01-07T09:13:10.012Z,ridge,53,admit,quay,13
2027-01-07T09:13:10.025Z,quay,13,transfer,ridge,53
2027-01-07T09:13:10.068Z,ridge,53,complete,,
2027-01-07T09:13:10.090Z,quay,13,release,,
2027-01-07T09:13:20.000Z,ridge,53,release,,
2027-01-07T09:14:00.000Z,quay,14,connect,,
2027-01-07T09:14:10.000Z,quay,14,prepare,ridge,
2027-01-07T09:14:10.012Z,ridge,54,admit,quay,14
2027-01-07T09:14:10.025Z,quay,14,transfer,ridge,54
2027-01-07T09:14:10.068Z,ridge,54,complete,,
2027-01-07T09:14:10.090Z,quay,14,release,,
2027-01-07T09:14:20.000Z,ridge,54,release,,
2027-01-07T09:15:00.000Z,quay,15,connect,,
2027-01-07T09:15:10.000Z,quay,15,prepare,ridge,
2027-01-07T09:15:10.012Z,ridge,55,admit,quay,15
2027-01-07T09:15:10.025Z,quay,15,transfer,ridge,55
2027-01-07T09:15:10.068Z,ridge,55,complete,,
2027-01-07T09:15:10.090Z,quay,15,release,,
2027-01-07T09:15:20.000Z,ridge,55,release,,
2027-01-07T09:16:00.000Z,quay,16,connect,,
2027-01-07T09:16:10.000Z,quay,16,prepare,ridge,
2027-01-07T09:16:10.012Z,ridge,56,admit,quay,16
2027-01-07T09:16:10.025Z,quay,16,transfer,ridge,56
2027-01-07T09:16:10.068Z,ridge,56,complete,,
2027-01-07T09:16:10.090Z,quay,16,release,,
2027-01-07T09:16:20.000Z,ridge,56,release,,
2027-01-07T09:17:00.000Z,quay,17,connect,,
2027-01-07T09:17:10.000Z,quay,17,prepare,ridge,
2027-01-07T09:17:10.012Z,ridge,57,admit,quay,17
2027-01-07T09:17:10.025Z,quay,17,transfer,ridge,57
2027-01-07T09:17:10.068Z,ridge,57,complete,,
2027-01-07T09:17:10.090Z,quay,17,release,,
2027-01-07T09:17:20.000Z,ridge,57,release,,
2027-01-07T09:18:00.000Z,quay,18,connect,,
2027-01-07T09:18:10.000Z,quay,18,prepare,ridge,
2027-01-07T09:18:10.012Z,ridge,58,admit,quay,18
2027-01-07T09:18:10.025Z,quay,18,transfer,ridge,58
2027-01-07T09:18:10.068Z,ridge,58,complete,,
2027-01-07T09:18:10.090Z,quay,18,release,,
2027-01-07T09:18:20.000Z,ridge,58,release,,
2027-01-07T09:19:00.000Z,quay,19,connect,,
2027-01-07T09:19:10.000Z,quay,19,prepare,ridge,
2027-01-07T09:19:10.012Z,ridge,59,admit,quay,19
2027-01-07T09:19:10.025Z,quay,19,transfer,ridge,59
2027-01-07T09:19:10.068Z,ridge,59,complete,,
2027-01-07T09:19:10.090Z,quay,19,release,,
2027-01-07T09:19:20.000Z,ridge,59,release,,
2027-01-07T09:20:00.000Z,quay,20,connect,,
2027-01-07T09:20:10.000Z,quay,20,prepare,ridge,
2027-01-07T09:20:10.012Z,ridge,60,admit,quay,20
2027-01-07T09:20:10.025Z,quay,20,transfer,ridge,60
2027-01-07T09:20:10.068Z,ridge,60,complete,,
2027-01-07T09:20:10.090Z,quay,20,release,,
2027-01-07T09:20:20.000Z,ridge,60,release,,
2027-01-07T09:21:00.000Z,mill,21,connect,,
2027-01-07T09:21:10.000Z,mill,21,failure,,
2027-01-07T09:21:10.300Z,ridge,61,reconnect,mill,21
2027-01-07T09:21:10.360Z,mill,21,release,,
2027-01-07T09:21:20.000Z,ridge,61,release,,
2027-01-07T09:22:00.000Z,mill,22,connect,,
2027-01-07T09:22:10.000Z,mill,22,failure,,
2027-01-07T09:22:10.300Z,ridge,62,reconnect,mill,22
2027-01-07T09:22:10.360Z,mill,22,release,,
2027-01-07T09:22:20.000Z,ridge,62,release,,
2027-01-07T09:23:00.000Z,mill,23,connect,,
2027-01-07T09:23:10.000Z,mill,23,failure,,
2027-01-07T09:23:10.300Z,ridge,63,reconnect,mill,23
2027-01-07T09:23:10.360Z,mill,23,release,,
2027-01-07T09:23:20.000Z,ridge,63,release,,
