start,end
2027-01-05T19:30:00+01:00,2027-01-05T20:10:00+01:00
