id,time,direction,plate,confidence
r01,2027-01-04T07:12:00+01:00,entry,AB12 CDE,0.97
r02,2027-01-04T07:25:00+01:00,entry,KL50 MNP,0.78
r03,2027-01-04T07:40:00+01:00,entry,KLS0 MNP,0.91
r04,2027-01-04T08:05:00+01:00,entry,WX77 YHT,0.96
r05,2027-01-04T17:31:00+01:00,exit,A812 CDE,0.58
r06,2027-01-04T17:50:00+01:00,exit,KL?0 MNP,0.62
r07,2027-01-05T07:09:00+01:00,entry,AB1Z CDE,0.61
r08,2027-01-05T09:30:00+01:00,entry,RT33 UVE,0.99
r09,2027-01-05T17:28:00+01:00,exit,AB12 CDE,0.95
r10,2027-01-05T17:45:00+01:00,exit,WX77 YHT,0.94
r11,2027-01-05T19:02:00+01:00,exit,,0
r12,2027-01-05T21:15:00+01:00,exit,RT33 UVE,0.98
