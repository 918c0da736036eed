time,excavator,zone
2027-01-04 07:00:40,EX1,Cut
2027-01-04 07:01:05,EX1,Cut
2027-01-04 07:01:30,EX1,Cut
2027-01-04 07:02:15,EX1,Cut
2027-01-04 07:02:40,EX1,Cut
2027-01-04 07:03:05,EX1,Cut
2027-01-04 07:03:30,EX1,Cut
2027-01-04 07:04:10,EX1,Cut
2027-01-04 07:04:35,EX1,Cut
2027-01-04 07:05:00,EX1,Cut
2027-01-04 07:07:20,EX1,Cut
2027-01-04 07:07:45,EX1,Cut
2027-01-04 07:08:10,EX1,Cut
2027-01-04 07:10:20,EX1,Cut
2027-01-04 07:10:45,EX1,Cut
2027-01-04 07:11:10,EX1,Cut
