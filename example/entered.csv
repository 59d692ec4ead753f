code,vendor,date,total,number
xb3c84093e283,Fuel Stop,2027-01-06,40.13,5512
