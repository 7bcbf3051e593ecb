up_to_minutes,fee
15,0
120,2.00
720,4.50
1440,8.00
