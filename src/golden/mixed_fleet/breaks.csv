start,end
2027-01-04 07:14:10,2027-01-04 07:29:10
