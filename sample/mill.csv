time,cell,number,event,peer_cell,peer_number
2027-01-07T09:00:00.000Z,mill,17,connect,,
2027-01-07T09:00:10.000Z,mill,17,prepare,quay,
2027-01-07T09:00:10.025Z,mill,17,transfer,quay,40
2027-01-07T09:00:10.090Z,mill,17,release,,
2027-01-07T09:00:11.240Z,mill,18,reconnect,quay,40
2027-01-07T09:00:12.000Z,mill,17,connect,,
2027-01-07T09:00:20.000Z,mill,18,prepare,quay,
2027-01-07T09:00:20.025Z,mill,18,transfer,quay,41
2027-01-07T09:00:20.090Z,mill,18,release,,
2027-01-07T09:00:21.512Z,mill,19,admit,quay,41
2027-01-07T09:00:21.568Z,mill,19,complete,,
2027-01-07T09:00:31.000Z,mill,17,failure,,
2027-01-07T09:00:31.360Z,mill,17,release,,
2027-01-07T09:00:40.000Z,mill,19,prepare,quay,
2027-01-07T09:00:40.025Z,mill,19,transfer,quay,40
2027-01-07T09:00:40.090Z,mill,19,release,,
