time,cell,number,event,peer_cell,peer_number
2027-01-07T10:01:00.000Z,mill,1,connect,,
2027-01-07T10:01:10.000Z,mill,1,prepare,quay,
2027-01-07T10:01:10.012Z,quay,41,admit,mill,1
2027-01-07T10:01:10.025Z,mill,1,transfer,quay,41
2027-01-07T10:01:10.068Z,quay,41,complete,,
2027-01-07T10:01:10.090Z,mill,1,release,,
2027-01-07T10:01:20.000Z,quay,41,release,,
2027-01-07T10:02:00.000Z,mill,2,connect,,
2027-01-07T10:02:10.000Z,mill,2,prepare,quay,
2027-01-07T10:02:10.012Z,quay,42,admit,mill,2
2027-01-07T10:02:10.025Z,mill,2,transfer,quay,42
2027-01-07T10:02:10.068Z,quay,42,complete,,
2027-01-07T10:02:10.090Z,mill,2,release,,
2027-01-07T10:02:20.000Z,quay,42,release,,
2027-01-07T10:03:00.000Z,mill,3,connect,,
2027-01-07T10:03:10.000Z,mill,3,prepare,quay,
2027-01-07T10:03:10.012Z,quay,43,admit,mill,3
2027-01-07T10:03:10.025Z,mill,3,transfer,quay,43
2027-01-07T10:03:10.068Z,quay,43,complete,,
2027-01-07T10:03:10.090Z,mill,3,release,,
2027-01-07T10:03:20.000Z,quay,43,release,,
2027-01-07T10:04:00.000Z,mill,4,connect,,
2027-01-07T10:04:10.000Z,mill,4,prepare,quay,
2027-01-07T10:04:10.012Z,quay,44,admit,mill,4
2027-01-07T10:04:10.025Z,mill,4,transfer,quay,44
2027-01-07T10:04:10.068Z,quay,44,complete,,
2027-01-07T10:04:10.090Z,mill,4,release,,
2027-01-07T10:04:20.000Z,quay,44,release,,
2027-01-07T10:05:00.000Z,mill,5,connect,,
2027-01-07T10:05:10.000Z,mill,5,prepare,quay,
2027-01-07T10:05:10.012Z,quay,45,admit,mill,5
2027-01-07T10:05:10.025Z,mill,5,transfer,quay,45
2027-01-07T10:05:10.068Z,quay,45,complete,,
2027-01-07T10:05:10.090Z,mill,5,release,,
2027-01-07T10:05:20.000Z,quay,45,release,,
2027-01-07T10:06:00.000Z,mill,6,connect,,
2027-01-07T10:06:10.000Z,mill,6,prepare,quay,
2027-01-07T10:06:10.012Z,quay,46,admit,mill,6
2027-01-07T10:06:10.025Z,mill,6,transfer,quay,46
2027-01-07T10:06:10.068Z,quay,46,complete,,
2027-01-07T10:06:10.090Z,mill,6,release,,
2027-01-07T10:06:20.000Z,quay,46,release,,
2027-01-07T10:07:00.000Z,mill,7,connect,,
2027-01-07T10:07:10.000Z,mill,7,prepare,quay,
2027-01-07T10:07:10.012Z,quay,47,admit,mill,7
2027-01-07T10:07:10.025Z,mill,7,transfer,quay,47
2027-01-07T10:07:10.068Z,quay,47,complete,,
2027-01-07T10:07:10.090Z,mill,7,release,,
2027-01-07T10:07:20.000Z,quay,47,release,,
2027-01-07T10:08:00.000Z,mill,8,connect,,
2027-01-07T10:08:10.000Z,mill,8,prepare,quay,
2027-01-07T10:08:10.012Z,quay,48,admit,mill,8
2027-01-07T10:08:10.025Z,mill,8,transfer,quay,48
2027-01-07T10:08:10.068Z,quay,48,complete,,
2027-01-07T10:08:10.090Z,mill,8,release,,
2027-01-07T10:08:20.000Z,quay,48,release,,
2027-01-07T10:09:00.000Z,mill,9,connect,,
2027-01-07T10:09:10.000Z,mill,9,prepare,quay,
2027-01-07T10:09:10.012Z,quay,49,admit,mill,9
2027-01-07T10:09:10.025Z,mill,9,transfer,quay,49
2027-01-07T10:09:10.068Z,quay,49,complete,,
2027-01-07T10:09:10.090Z,mill,9,release,,
2027-01-07T10:09:20.000Z,quay,49,release,,
2027-01-07T10:10:00.000Z,mill,10,connect,,
2027-01-07T10:10:10.000Z,mill,10,prepare,quay,
2027-01-07T10:10:10.012Z,quay,50,admit,mill,10
2027-01-07T10:10:10.025Z,mill,10,transfer,quay,50
2027-01-07T10:10:10.068Z,quay,50,complete,,
2027-01-07T10:10:10.090Z,mill,10,release,,
2027-01-07T10:10:20.000Z,quay,50,release,,
2027-01-07T10:11:00.000Z,quay,11,connect,,
2027-01-07T10:11:10.000Z,quay,11,failure,,
2027-01-07T10:11:10.300Z,ridge,51,reconnect,quay,11
2027-01-07T10:11:10.360Z,quay,11,release,,
2027-01-07T10:11:20.000Z,ridge,51,release,,
2027-01-07T10:12:00.000Z,quay,12,connect,,
2027-01-07T10:12:10.000Z,quay,12,failure,,
2027-01-07T10:12:10.300Z,ridge,52,reconnect,quay,12
2027-01-07T10:12:10.360Z,quay,12,release,,
2027-01-07T10:12:20.000Z,ridge,52,release,,
2027-01-07T10:13:00.000Z,quay,13,connect,,
2027-01-07T10:13:10.000Z,quay,13,failure,,
2027-01-07T10:13:10.300Z,ridge,53,reconnect,quay,13
2027-01-07T10:13:10.360Z,quay,13,release,,
2027-01-07T10:13:20.000Z,ridge,53,release,,
2027-01-07T10:14:00.000Z,quay,14,connect,,
2027-01-07T10:14:10.000Z,quay,14,failure,,
2027-01-07T10:14:10.300Z,ridge,54,reconnect,quay,14
2027-01-07T10:14:10.360Z,quay,14,release,,
2027-01-07T10:14:20.000Z,ridge,54,release,,
2027-01-07T10:15:00.000Z,quay,15,connect,,
2027-01-07T10:15:10.000Z,quay,15,prepare,ridge,
2027-01-07T10:15:10.012Z,ridge,55,admit,quay,15
2027-01-07T10:15:10.025Z,quay,15,transfer,ridge,55
2027-01-07T10:15:10.068Z,ridge,55,complete,,
2027-01-07T10:15:10.090Z,quay,15,release,,
2027-01-07T10:15:20.000Z,ridge,55,release,,
2027-01-07T10:16:00.000Z,quay,16,connect,,
2027-01-07T10:16:10.000Z,quay,16,prepare,ridge,
2027-01-07T10:16:10.012Z,ridge,56,admit,quay,16
2027-01-07T10:16:10.025Z,quay,16,transfer,ridge,56
2027-01-07T10:16:10.068Z,ridge,56,complete,,
2027-01-07T10:16:10.090Z,quay,16,release,,
2027-01-07T10:16:20.000Z,ridge,56,release,,
2027-01-07T10:17:00.000Z,quay,17,connect,,
2027-01-07T10:17:10.000Z,quay,17,prepare,ridge,
2027-01-07T10:17:10.012Z,ridge,57,admit,quay,17
2027-01-07T10:17:10.025Z,quay,17,transfer,ridge,57
2027-01-07T10:17:10.068Z,ridge,57,complete,,
2027-01-07T10:17:10.090Z,quay,17,release,,
2027-01-07T10:17:20.000Z,ridge,57,release,,
2027-01-07T10:18:00.000Z,quay,18,connect,,
2027-01-07T10:18:10.000Z,quay,18,prepare,ridge,
2027-01-07T10:18:10.012Z,ridge,58,admit,quay,18
2027-01-07T10:18:10.025Z,quay,18,transfer,ridge,58
2027-01-07T10:18:10.068Z,ridge,58,complete,,
2027-01-07T10:18:10.090Z,quay,18,release,,
2027-01-07T10:18:20.000Z,ridge,58,release,,
2027-01-07T10:19:00.000Z,quay,19,connect,,
2027-01-07T10:19:10.000Z,quay,19,prepare,ridge,
2027-01-07T10:19:10.012Z,ridge,59,admit,quay,19
2027-01-07T10:19:10.025Z,quay,19,transfer,ridge,59
2027-01-07T10:19:10.068Z,ridge,59,complete,,
2027-01-07T10:19:10.090Z,quay,19,release,,
2027-01-07T10:19:20.000Z,ridge,59,release,,
2027-01-07T10:20:00.000Z,quay,20,connect,,
2027-01-07T10:20:10.000Z,quay,20,prepare,ridge,
2027-01-07T10:20:10.012Z,ridge,60,admit,quay,20
2027-01-07T10:20:10.025Z,quay,20,transfer,ridge,60
2027-01-07T10:20:10.068Z,ridge,60,complete,,
2027-01-07T10:20:10.090Z,quay,20,release,,
2027-01-07T10:20:20.000Z,ridge,60,release,,
2027-01-07T10:21:00.000Z,mill,21,connect,,
2027-01-07T10:21:10.000Z,mill,21,prepare,ridge,
2027-01-07T10:21:10.012Z,ridge,61,admit,mill,21
2027-01-07T10:21:10.025Z,mill,21,transfer,ridge,61
2027-01-07T10:21:10.068Z,ridge,61,complete,,
2027-01-07T10:21:10.090Z,mill,21,release,,
2027-01-07T10:21:20.000Z,ridge,61,release,,
