start,end
2027-01-04 09:00:00,2027-01-04 09:15:00
