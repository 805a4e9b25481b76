gate,open,close,flow_m3h
fork,2027-05-01 06:00,2027-05-01 18:00,8
