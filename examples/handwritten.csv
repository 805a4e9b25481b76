gate,open,close,flow_m3h
intake,2027-05-01 06:00,2027-05-01 18:00,
fork,2027-05-01 08:00,2027-05-01 18:00,10
