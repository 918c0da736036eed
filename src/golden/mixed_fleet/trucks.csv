time,truck,event,zone,tonnes
2027-01-04 07:00:00,A1,arrive,Cut,
2027-01-04 07:00:30,B1,arrive,Cut,
2027-01-04 07:00:42,A1,payload,,10
2027-01-04 07:01:00,A2,arrive,Cut,
2027-01-04 07:01:07,A1,payload,,20
2027-01-04 07:01:32,A1,payload,,30
2027-01-04 07:01:40,A1,leave,Cut,
2027-01-04 07:02:17,B1,payload,,10
2027-01-04 07:02:42,B1,payload,,20
2027-01-04 07:03:07,B1,payload,,30
2027-01-04 07:03:32,B1,payload,,40
2027-01-04 07:03:40,B1,leave,Cut,
2027-01-04 07:04:12,A2,payload,,10
2027-01-04 07:04:37,A2,payload,,20
2027-01-04 07:05:02,A2,payload,,30
2027-01-04 07:05:10,A2,leave,Cut,
2027-01-04 07:05:20,A1,arrive,Fill,
2027-01-04 07:05:50,A1,tip_start,,
2027-01-04 07:06:30,A1,tip_end,,
2027-01-04 07:06:40,A1,leave,Fill,
2027-01-04 07:06:40,C1,arrive,Cut,
2027-01-04 07:07:22,C1,payload,,10
2027-01-04 07:07:47,C1,payload,,20
2027-01-04 07:08:10,B1,arrive,Fill,
2027-01-04 07:08:12,C1,payload,,30
2027-01-04 07:08:20,B1,tip_start,,
2027-01-04 07:08:20,C1,leave,Cut,
2027-01-04 07:09:10,B1,tip_end,,
2027-01-04 07:09:10,A2,arrive,Fill,
2027-01-04 07:09:20,B1,leave,Fill,
2027-01-04 07:09:20,A2,tip_start,,
2027-01-04 07:09:40,A1,arrive,Cut,
2027-01-04 07:10:00,A2,tip_end,,
2027-01-04 07:10:10,A2,leave,Fill,
2027-01-04 07:10:22,A1,payload,,10
2027-01-04 07:10:47,A1,payload,,20
2027-01-04 07:10:50,C1,arrive,Spoil,
2027-01-04 07:11:00,C1,tip_start,,
2027-01-04 07:11:12,A1,payload,,30
2027-01-04 07:11:20,A1,leave,Cut,
2027-01-04 07:11:40,C1,tip_end,,
2027-01-04 07:11:50,C1,leave,Spoil,
2027-01-04 07:13:00,B1,arrive,Cut,
2027-01-04 07:13:10,A2,arrive,Cut,
2027-01-04 07:30:10,A1,arrive,Fill,
2027-01-04 07:30:30,A1,tip_start,,
2027-01-04 07:31:10,A1,tip_end,,
2027-01-04 07:31:20,A1,leave,Fill,
2027-01-04 07:34:20,A1,arrive,Cut,
