time,cell,number,event,peer_cell,peer_number
2027-01-07T09:00:10.012Z,quay,40,admit,mill,17
2027-01-07T09:00:10.068Z,quay,40,complete,,
2027-01-07T09:00:10.900Z,quay,40,failure,,
2027-01-07T09:00:11.260Z,quay,40,release,,
2027-01-07T09:00:20.012Z,quay,41,admit,mill,18
2027-01-07T09:00:20.068Z,quay,41,complete,,
2027-01-07T09:00:21.500Z,quay,41,prepare,mill,
2027-01-07T09:00:21.525Z,quay,41,transfer,mill,19
2027-01-07T09:00:21.590Z,quay,41,release,,
2027-01-07T09:00:40.012Z,quay,40,admit,mill,19
2027-01-07T09:00:40.068Z,quay,40,complete,,
2027-01-07T09:00:41.200Z,quay,40,failure,,
2027-01-07T09:00:41.560Z,quay,40,release,,
2027-01-07T09:00:50.012Z,quay,42,admit,ridge,5
2027-01-07T09:00:50.068Z,quay,42,complete,,
2027-01-07T09:00:58.000Z,quay,42,release,,
