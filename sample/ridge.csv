time,cell,number,event,peer_cell,peer_number
2027-01-07T09:00:31.340Z,ridge,5,reconnect,mill,17
2027-01-07T09:00:41.540Z,ridge,6,reconnect,quay,40
2027-01-07T09:00:50.000Z,ridge,5,prepare,quay,
2027-01-07T09:00:50.025Z,ridge,5,transfer,quay,42
2027-01-07T09:00:50.090Z,ridge,5,release,,
2027-01-07T09:00:52.000Z,ridge,6,failure,,
2027-01-07T09:00:53.000Z,ridge,6,release,,
