time,truck,event,zone,tonnes
2027-01-04 07:00:00,T11,arrive,Cut 1,
2027-01-04 07:00:40,T11,payload,,6.0
2027-01-04 07:01:09,T11,payload,,11.5
2027-01-04 07:01:30,T12,arrive,Cut 1,
2027-01-04 07:01:36,T11,payload,,17.5
2027-01-04 07:02:01,T11,payload,,23.4
2027-01-04 07:02:26,T11,payload,,29.4
2027-01-04 07:02:33,T11,leave,Cut 1,
2027-01-04 07:03:00,T13,arrive,Cut 1,
2027-01-04 07:03:11,T12,payload,,5.4
2027-01-04 07:03:44,T12,payload,,10.8
2027-01-04 07:04:06,T12,payload,,17.2
2027-01-04 07:04:39,T12,payload,,22.8
2027-01-04 07:05:07,T12,payload,,28.8
2027-01-04 07:05:11,T12,leave,Cut 1,
2027-01-04 07:05:45,T13,payload,,5.6
2027-01-04 07:06:09,T13,payload,,11.7
2027-01-04 07:06:37,T13,payload,,18.0
2027-01-04 07:07:05,T13,payload,,23.6
2027-01-04 07:07:19,T11,arrive,Embankment,
2027-01-04 07:07:32,T13,payload,,29.4
2027-01-04 07:07:42,T13,leave,Cut 1,
2027-01-04 07:08:15,T11,tip_start,,
2027-01-04 07:09:02,T11,tip_end,,
2027-01-04 07:09:11,T11,leave,Embankment,
2027-01-04 07:09:59,T12,arrive,Embankment,
2027-01-04 07:10:33,T12,tip_start,,
2027-01-04 07:11:22,T12,tip_end,,
2027-01-04 07:11:27,T12,leave,Embankment,
2027-01-04 07:12:07,T13,arrive,Embankment,
2027-01-04 07:12:27,T11,arrive,Cut 1,
2027-01-04 07:12:38,T13,tip_start,,
2027-01-04 07:13:14,T11,payload,,5.5
2027-01-04 07:13:23,T13,tip_end,,
2027-01-04 07:13:30,T13,leave,Embankment,
2027-01-04 07:13:41,T11,payload,,11.4
2027-01-04 07:14:05,T11,payload,,17.3
2027-01-04 07:14:37,T11,payload,,22.7
2027-01-04 07:14:59,T11,payload,,28.3
2027-01-04 07:15:03,T12,arrive,Cut 1,
2027-01-04 07:15:09,T11,leave,Cut 1,
2027-01-04 07:15:52,T12,payload,,6.4
2027-01-04 07:16:19,T12,payload,,12.7
2027-01-04 07:16:48,T12,payload,,18.8
2027-01-04 07:17:15,T13,arrive,Cut 1,
2027-01-04 07:17:18,T12,payload,,25.0
2027-01-04 07:17:48,T12,payload,,31.4
2027-01-04 07:17:51,T11,arrive,Spoil heap,
2027-01-04 07:17:54,T12,leave,Cut 1,
2027-01-04 07:18:30,T11,tip_start,,
2027-01-04 07:18:31,T13,payload,,5.8
2027-01-04 07:19:03,T13,payload,,11.8
2027-01-04 07:19:27,T11,tip_end,,
2027-01-04 07:19:31,T13,payload,,17.8
2027-01-04 07:19:33,T11,leave,Spoil heap,
2027-01-04 07:19:55,T13,payload,,23.7
2027-01-04 07:20:19,T13,payload,,29.9
2027-01-04 07:20:27,T13,leave,Cut 1,
2027-01-04 07:20:59,T12,arrive,Spoil heap,
2027-01-04 07:21:16,T12,tip_start,,
2027-01-04 07:21:38,T11,arrive,Cut 1,
2027-01-04 07:22:12,T12,tip_end,,
2027-01-04 07:22:20,T12,leave,Spoil heap,
2027-01-04 07:22:22,T11,payload,,5.6
2027-01-04 07:22:46,T11,payload,,11.4
2027-01-04 07:23:11,T11,payload,,17.0
2027-01-04 07:23:38,T11,payload,,23.0
2027-01-04 07:24:08,T11,payload,,29.1
2027-01-04 07:24:10,T11,leave,Cut 1,
2027-01-04 07:24:31,T12,arrive,Cut 1,
2027-01-04 07:24:31,T13,arrive,Embankment,
2027-01-04 07:24:41,T13,tip_start,,
2027-01-04 07:25:16,T12,payload,,5.5
2027-01-04 07:25:21,T13,tip_end,,
2027-01-04 07:25:29,T13,leave,Embankment,
2027-01-04 07:25:43,T12,payload,,11.7
2027-01-04 07:26:09,T12,payload,,17.1
2027-01-04 07:26:31,T12,payload,,23.3
2027-01-04 07:27:02,T12,payload,,29.4
2027-01-04 07:27:05,T12,leave,Cut 1,
2027-01-04 07:28:29,T11,arrive,Embankment,
2027-01-04 07:28:39,T13,arrive,Cut 1,
2027-01-04 07:28:58,T11,tip_start,,
2027-01-04 07:29:17,T13,payload,,5.8
2027-01-04 07:29:45,T13,payload,,11.3
2027-01-04 07:29:48,T11,tip_end,,
2027-01-04 07:29:56,T11,leave,Embankment,
2027-01-04 07:30:07,T13,payload,,17.6
2027-01-04 07:30:33,T13,payload,,23.1
2027-01-04 07:31:01,T13,payload,,29.4
2027-01-04 07:31:07,T13,leave,Cut 1,
2027-01-04 07:31:45,T12,arrive,Embankment,
2027-01-04 07:32:41,T12,tip_start,,
2027-01-04 07:33:18,T11,arrive,Cut 1,
2027-01-04 07:33:37,T12,tip_end,,
2027-01-04 07:33:45,T12,leave,Embankment,
2027-01-04 07:33:56,T11,payload,,6.0
2027-01-04 07:34:24,T11,payload,,11.6
2027-01-04 07:34:52,T11,payload,,17.2
2027-01-04 07:35:20,T11,payload,,23.1
2027-01-04 07:35:43,T13,arrive,Embankment,
2027-01-04 07:35:45,T11,payload,,29.0
2027-01-04 07:35:50,T11,leave,Cut 1,
2027-01-04 07:36:04,T13,tip_start,,
2027-01-04 07:36:48,T13,tip_end,,
2027-01-04 07:36:53,T13,leave,Embankment,
2027-01-04 07:37:09,T12,arrive,Cut 1,
2027-01-04 07:37:47,T12,payload,,5.6
2027-01-04 07:38:10,T12,payload,,11.3
2027-01-04 07:38:38,T12,payload,,17.4
2027-01-04 07:39:08,T12,payload,,23.1
2027-01-04 07:39:35,T12,payload,,28.7
2027-01-04 07:39:41,T12,leave,Cut 1,
2027-01-04 07:39:51,T11,arrive,Embankment,
2027-01-04 07:40:16,T11,tip_start,,
2027-01-04 07:40:38,T13,arrive,Cut 1,
2027-01-04 07:41:15,T11,tip_end,,
2027-01-04 07:41:23,T11,leave,Embankment,
2027-01-04 07:41:24,T13,payload,,5.8
2027-01-04 07:41:48,T13,payload,,11.5
2027-01-04 07:42:09,T13,payload,,17.4
2027-01-04 07:42:36,T13,payload,,22.9
2027-01-04 07:43:05,T13,payload,,29.1
2027-01-04 07:43:11,T13,leave,Cut 1,
2027-01-04 07:43:51,T12,arrive,Embankment,
2027-01-04 07:44:30,T12,tip_start,,
2027-01-04 07:44:51,T11,arrive,Cut 1,
2027-01-04 07:45:16,T12,tip_end,,
2027-01-04 07:45:23,T12,leave,Embankment,
2027-01-04 07:45:36,T11,payload,,6.0
2027-01-04 07:45:48,T13,arrive,Spoil heap,
2027-01-04 07:46:01,T11,payload,,12.3
2027-01-04 07:46:30,T11,payload,,18.6
2027-01-04 07:46:32,T13,tip_start,,
2027-01-04 07:46:52,T11,payload,,24.8
2027-01-04 07:47:14,T11,payload,,30.3
2027-01-04 07:47:25,T11,leave,Cut 1,
2027-01-04 07:47:30,T13,tip_end,,
2027-01-04 07:47:38,T13,leave,Spoil heap,
2027-01-04 07:48:54,T12,arrive,Cut 1,
2027-01-04 07:49:22,T13,arrive,Cut 1,
2027-01-04 07:49:36,T12,payload,,5.5
2027-01-04 07:49:57,T11,arrive,Spoil heap,
2027-01-04 07:50:00,T12,payload,,11.1
2027-01-04 07:50:14,T11,tip_start,,
2027-01-04 07:50:31,T12,payload,,17.4
2027-01-04 07:51:00,T12,payload,,23.7
2027-01-04 07:51:01,T11,tip_end,,
2027-01-04 07:51:10,T11,leave,Spoil heap,
2027-01-04 07:51:31,T12,payload,,29.3
2027-01-04 07:51:34,T12,leave,Cut 1,
2027-01-04 07:52:14,T13,payload,,6.1
2027-01-04 07:52:44,T13,payload,,11.9
2027-01-04 07:53:06,T13,payload,,17.4
2027-01-04 07:53:16,T11,arrive,Cut 1,
2027-01-04 07:53:34,T13,payload,,22.9
2027-01-04 07:54:06,T13,payload,,29.2
2027-01-04 07:54:10,T13,leave,Cut 1,
2027-01-04 07:54:47,T11,payload,,5.8
2027-01-04 07:55:11,T11,payload,,12.1
2027-01-04 07:55:33,T11,payload,,18.2
2027-01-04 07:55:58,T11,payload,,24.0
2027-01-04 07:56:15,T12,arrive,Embankment,
2027-01-04 07:56:20,T11,payload,,29.7
2027-01-04 07:56:27,T11,leave,Cut 1,
2027-01-04 07:56:40,T12,tip_start,,
2027-01-04 07:57:21,T12,tip_end,,
2027-01-04 07:57:26,T12,leave,Embankment,
2027-01-04 07:58:21,T13,arrive,Embankment,
2027-01-04 07:59:00,T13,tip_start,,
2027-01-04 07:59:16,T11,arrive,Spoil heap,
2027-01-04 07:59:36,T11,tip_start,,
2027-01-04 07:59:46,T13,tip_end,,
2027-01-04 07:59:53,T13,leave,Embankment,
2027-01-04 08:00:26,T11,tip_end,,
2027-01-04 08:00:31,T11,leave,Spoil heap,
2027-01-04 08:00:36,T12,arrive,Cut 1,
2027-01-04 08:01:14,T12,payload,,5.6
2027-01-04 08:01:41,T12,payload,,11.4
2027-01-04 08:02:09,T12,payload,,17.7
2027-01-04 08:02:33,T12,payload,,23.7
2027-01-04 08:02:45,T11,arrive,Cut 1,
2027-01-04 08:02:59,T12,payload,,29.6
2027-01-04 08:03:09,T12,leave,Cut 1,
2027-01-04 08:03:15,T13,arrive,Cut 1,
2027-01-04 08:03:39,T11,payload,,6.2
2027-01-04 08:04:07,T11,payload,,11.9
2027-01-04 08:04:30,T11,payload,,18.2
2027-01-04 08:04:59,T11,payload,,24.5
2027-01-04 08:05:27,T11,payload,,30.7
2027-01-04 08:05:34,T11,leave,Cut 1,
2027-01-04 08:06:12,T13,payload,,6.2
2027-01-04 08:06:40,T13,payload,,12.1
2027-01-04 08:07:10,T13,payload,,18.0
2027-01-04 08:07:37,T13,payload,,23.6
2027-01-04 08:07:59,T12,arrive,Embankment,
2027-01-04 08:07:59,T13,payload,,29.7
2027-01-04 08:08:01,T13,leave,Cut 1,
2027-01-04 08:08:24,T12,tip_start,,
2027-01-04 08:09:06,T12,tip_end,,
2027-01-04 08:09:15,T12,leave,Embankment,
2027-01-04 08:10:08,T11,arrive,Embankment,
2027-01-04 08:10:23,T11,tip_start,,
2027-01-04 08:10:34,T13,arrive,Spoil heap,
2027-01-04 08:11:04,T11,tip_end,,
2027-01-04 08:11:14,T11,leave,Embankment,
2027-01-04 08:11:23,T13,tip_start,,
2027-01-04 08:12:14,T13,tip_end,,
2027-01-04 08:12:23,T13,leave,Spoil heap,
2027-01-04 08:12:36,T12,arrive,Cut 1,
2027-01-04 08:13:18,T12,payload,,5.5
2027-01-04 08:13:45,T12,payload,,11.5
2027-01-04 08:14:07,T12,payload,,17.1
2027-01-04 08:14:11,T13,arrive,Cut 1,
2027-01-04 08:14:34,T12,payload,,23.1
2027-01-04 08:14:39,T11,arrive,Cut 1,
2027-01-04 08:14:59,T12,payload,,28.7
2027-01-04 08:15:02,T12,leave,Cut 1,
2027-01-04 08:15:40,T13,payload,,6.4
2027-01-04 08:16:03,T13,payload,,12.7
2027-01-04 08:16:26,T13,payload,,18.6
2027-01-04 08:16:53,T13,payload,,24.3
2027-01-04 08:17:24,T13,payload,,30.1
2027-01-04 08:17:32,T13,leave,Cut 1,
2027-01-04 08:18:04,T11,payload,,5.6
2027-01-04 08:18:26,T11,payload,,11.9
2027-01-04 08:18:57,T11,payload,,18.0
2027-01-04 08:19:24,T11,payload,,23.9
2027-01-04 08:19:47,T12,arrive,Embankment,
2027-01-04 08:19:53,T11,payload,,30.0
2027-01-04 08:19:58,T11,leave,Cut 1,
2027-01-04 08:20:18,T12,tip_start,,
2027-01-04 08:21:08,T12,tip_end,,
2027-01-04 08:21:17,T12,leave,Embankment,
2027-01-04 08:21:39,T13,arrive,Embankment,
2027-01-04 08:22:22,T13,tip_start,,
2027-01-04 08:23:18,T13,tip_end,,
2027-01-04 08:23:27,T13,leave,Embankment,
2027-01-04 08:24:14,T11,arrive,Embankment,
2027-01-04 08:24:59,T11,tip_start,,
2027-01-04 08:25:06,T12,arrive,Cut 1,
2027-01-04 08:25:42,T11,tip_end,,
2027-01-04 08:25:46,T12,payload,,6.4
2027-01-04 08:25:49,T11,leave,Embankment,
2027-01-04 08:26:16,T12,payload,,12.6
2027-01-04 08:26:46,T12,payload,,19.0
2027-01-04 08:27:01,T13,arrive,Cut 1,
2027-01-04 08:27:13,T12,payload,,24.5
2027-01-04 08:27:43,T12,payload,,30.1
2027-01-04 08:27:45,T12,leave,Cut 1,
2027-01-04 08:28:27,T13,payload,,5.7
2027-01-04 08:28:55,T13,payload,,11.1
2027-01-04 08:29:04,T11,arrive,Cut 1,
2027-01-04 08:29:24,T13,payload,,16.9
2027-01-04 08:29:47,T13,payload,,22.9
2027-01-04 08:30:14,T13,payload,,28.6
2027-01-04 08:30:18,T13,leave,Cut 1,
2027-01-04 08:30:42,T12,arrive,Spoil heap,
2027-01-04 08:30:55,T11,payload,,5.9
2027-01-04 08:31:21,T11,payload,,12.2
2027-01-04 08:31:25,T12,tip_start,,
2027-01-04 08:31:48,T11,payload,,17.8
2027-01-04 08:32:10,T11,payload,,23.3
2027-01-04 08:32:22,T12,tip_end,,
2027-01-04 08:32:30,T12,leave,Spoil heap,
2027-01-04 08:32:41,T11,payload,,29.0
2027-01-04 08:32:47,T11,leave,Cut 1,
2027-01-04 08:34:17,T12,arrive,Cut 1,
2027-01-04 08:34:35,T13,arrive,Embankment,
2027-01-04 08:34:59,T13,tip_start,,
2027-01-04 08:35:06,T12,payload,,6.2
2027-01-04 08:35:29,T12,payload,,11.7
2027-01-04 08:35:56,T12,payload,,17.4
2027-01-04 08:35:57,T13,tip_end,,
2027-01-04 08:36:04,T13,leave,Embankment,
2027-01-04 08:36:23,T12,payload,,23.6
2027-01-04 08:36:46,T12,payload,,29.6
2027-01-04 08:36:52,T12,leave,Cut 1,
2027-01-04 08:37:23,T11,arrive,Embankment,
2027-01-04 08:38:19,T11,tip_start,,
2027-01-04 08:39:08,T11,tip_end,,
2027-01-04 08:39:16,T11,leave,Embankment,
2027-01-04 08:39:42,T13,arrive,Cut 1,
2027-01-04 08:40:27,T13,payload,,6.4
2027-01-04 08:40:52,T12,arrive,Embankment,
2027-01-04 08:40:56,T13,payload,,12.2
2027-01-04 08:41:14,T12,tip_start,,
2027-01-04 08:41:19,T13,payload,,18.0
2027-01-04 08:41:48,T13,payload,,24.0
2027-01-04 08:42:14,T12,tip_end,,
2027-01-04 08:42:15,T13,payload,,30.3
2027-01-04 08:42:22,T13,leave,Cut 1,
2027-01-04 08:42:23,T12,leave,Embankment,
2027-01-04 08:42:58,T11,arrive,Cut 1,
2027-01-04 08:43:46,T11,payload,,6.0
2027-01-04 08:44:10,T11,payload,,12.1
2027-01-04 08:44:33,T11,payload,,18.3
2027-01-04 08:44:57,T11,payload,,24.1
2027-01-04 08:45:25,T11,payload,,30.3
2027-01-04 08:45:34,T11,leave,Cut 1,
2027-01-04 08:45:38,T13,arrive,Spoil heap,
2027-01-04 08:46:05,T12,arrive,Cut 1,
2027-01-04 08:46:27,T13,tip_start,,
2027-01-04 08:46:42,T12,payload,,5.7
2027-01-04 08:47:09,T13,tip_end,,
2027-01-04 08:47:10,T12,payload,,11.1
2027-01-04 08:47:17,T13,leave,Spoil heap,
2027-01-04 08:47:40,T12,payload,,16.6
2027-01-04 08:48:04,T12,payload,,22.4
2027-01-04 08:48:29,T12,payload,,28.0
2027-01-04 08:48:35,T12,leave,Cut 1,
2027-01-04 08:49:12,T13,arrive,Cut 1,
2027-01-04 08:49:50,T11,arrive,Embankment,
2027-01-04 08:49:59,T13,payload,,5.9
2027-01-04 08:50:25,T13,payload,,11.6
2027-01-04 08:50:26,T11,tip_start,,
2027-01-04 08:50:51,T13,payload,,17.6
2027-01-04 08:51:11,T11,tip_end,,
2027-01-04 08:51:19,T11,leave,Embankment,
2027-01-04 08:51:19,T13,payload,,23.5
2027-01-04 08:51:49,T13,payload,,29.7
2027-01-04 08:51:54,T13,leave,Cut 1,
2027-01-04 08:52:52,T12,arrive,Embankment,
2027-01-04 08:53:01,T12,tip_start,,
2027-01-04 08:53:43,T12,tip_end,,
2027-01-04 08:53:53,T12,leave,Embankment,
2027-01-04 08:55:01,T11,arrive,Cut 1,
2027-01-04 08:55:52,T11,payload,,5.7
2027-01-04 08:56:15,T11,payload,,11.9
2027-01-04 08:56:33,T13,arrive,Embankment,
2027-01-04 08:56:38,T11,payload,,17.9
2027-01-04 08:57:07,T11,payload,,23.9
2027-01-04 08:57:23,T13,tip_start,,
2027-01-04 08:57:33,T11,payload,,29.8
2027-01-04 08:57:36,T12,arrive,Cut 1,
2027-01-04 08:57:38,T11,leave,Cut 1,
2027-01-04 08:58:10,T13,tip_end,,
2027-01-04 08:58:20,T12,payload,,5.5
2027-01-04 08:58:20,T13,leave,Embankment,
2027-01-04 08:58:46,T12,payload,,11.0
2027-01-04 08:59:13,T12,payload,,16.7
2027-01-04 08:59:37,T12,payload,,22.2
2027-01-04 09:15:05,T12,payload,,28.2
2027-01-04 09:15:13,T12,leave,Cut 1,
2027-01-04 09:16:31,T13,arrive,Cut 1,
2027-01-04 09:17:11,T13,payload,,6.0
2027-01-04 09:17:23,T11,arrive,Embankment,
2027-01-04 09:17:34,T13,payload,,11.6
2027-01-04 09:17:56,T11,tip_start,,
2027-01-04 09:18:03,T13,payload,,17.5
2027-01-04 09:18:29,T13,payload,,23.1
2027-01-04 09:18:47,T11,tip_end,,
2027-01-04 09:18:54,T11,leave,Embankment,
2027-01-04 09:18:59,T13,payload,,29.1
2027-01-04 09:19:06,T13,leave,Cut 1,
2027-01-04 09:19:30,T14,arrive,Cut 1,
2027-01-04 09:19:59,T12,arrive,Embankment,
2027-01-04 09:20:12,T14,payload,,6.4
2027-01-04 09:20:37,T14,payload,,12.6
2027-01-04 09:20:43,T12,tip_start,,
2027-01-04 09:21:00,T15,arrive,Cut 1,
2027-01-04 09:21:03,T14,payload,,18.9
2027-01-04 09:21:27,T14,payload,,24.7
2027-01-04 09:21:37,T12,tip_end,,
2027-01-04 09:21:44,T12,leave,Embankment,
2027-01-04 09:21:49,T14,payload,,30.1
2027-01-04 09:21:57,T14,leave,Cut 1,
2027-01-04 09:22:27,T15,payload,,5.9
2027-01-04 09:22:29,T11,arrive,Cut 1,
2027-01-04 09:22:30,T16,arrive,Cut 1,
2027-01-04 09:22:47,T15,payload,,11.3
2027-01-04 09:23:17,T15,payload,,17.5
2027-01-04 09:23:22,T13,arrive,Embankment,
2027-01-04 09:23:46,T15,payload,,23.7
2027-01-04 09:23:48,T13,tip_start,,
2027-01-04 09:24:00,T17,arrive,Cut 1,
2027-01-04 09:24:09,T15,payload,,29.3
2027-01-04 09:24:16,T15,leave,Cut 1,
2027-01-04 09:24:30,T14,arrive,Spoil heap,
2027-01-04 09:24:43,T13,tip_end,,
2027-01-04 09:24:52,T13,leave,Embankment,
2027-01-04 09:24:55,T11,payload,,5.7
2027-01-04 09:25:11,T12,arrive,Cut 1,
2027-01-04 09:25:11,T14,tip_start,,
2027-01-04 09:25:20,T11,payload,,11.8
2027-01-04 09:25:45,T11,payload,,17.2
2027-01-04 09:26:03,T14,tip_end,,
2027-01-04 09:26:10,T14,leave,Spoil heap,
2027-01-04 09:26:11,T11,payload,,23.1
2027-01-04 09:26:39,T11,payload,,29.0
2027-01-04 09:26:47,T11,leave,Cut 1,
2027-01-04 09:27:15,T16,payload,,5.7
2027-01-04 09:27:40,T16,payload,,11.1
2027-01-04 09:27:58,T14,arrive,Cut 1,
2027-01-04 09:28:07,T16,payload,,17.4
2027-01-04 09:28:09,T13,arrive,Cut 1,
2027-01-04 09:28:33,T15,arrive,Embankment,
2027-01-04 09:28:33,T16,payload,,23.7
2027-01-04 09:29:02,T16,payload,,29.4
2027-01-04 09:29:09,T16,leave,Cut 1,
2027-01-04 09:29:21,T15,tip_start,,
2027-01-04 09:29:37,T17,payload,,6.1
2027-01-04 09:30:00,T17,payload,,11.8
2027-01-04 09:30:07,T15,tip_end,,
2027-01-04 09:30:17,T15,leave,Embankment,
2027-01-04 09:30:24,T17,payload,,17.5
2027-01-04 09:30:45,T17,payload,,23.6
2027-01-04 09:31:10,T17,payload,,29.3
2027-01-04 09:31:14,T11,arrive,Embankment,
2027-01-04 09:31:18,T17,leave,Cut 1,
2027-01-04 09:31:50,T12,payload,,5.7
2027-01-04 09:32:01,T11,tip_start,,
2027-01-04 09:32:21,T12,payload,,11.9
2027-01-04 09:32:43,T11,tip_end,,
2027-01-04 09:32:44,T12,payload,,17.4
2027-01-04 09:32:53,T11,leave,Embankment,
2027-01-04 09:33:11,T12,payload,,23.8
2027-01-04 09:33:11,T16,arrive,Embankment,
2027-01-04 09:33:38,T12,payload,,30.0
2027-01-04 09:33:44,T16,tip_start,,
2027-01-04 09:33:46,T12,leave,Cut 1,
2027-01-04 09:33:55,T15,arrive,Cut 1,
2027-01-04 09:34:16,T14,payload,,5.4
2027-01-04 09:34:28,T16,tip_end,,
2027-01-04 09:34:31,T17,arrive,Spoil heap,
2027-01-04 09:34:36,T16,leave,Embankment,
2027-01-04 09:34:44,T14,payload,,11.1
2027-01-04 09:34:55,T17,tip_start,,
2027-01-04 09:35:08,T14,payload,,16.9
2027-01-04 09:35:38,T17,tip_end,,
2027-01-04 09:35:40,T14,payload,,22.4
2027-01-04 09:35:46,T17,leave,Spoil heap,
2027-01-04 09:36:05,T14,payload,,28.6
2027-01-04 09:36:12,T14,leave,Cut 1,
2027-01-04 09:36:20,T11,arrive,Cut 1,
2027-01-04 09:36:42,T13,payload,,6.3
2027-01-04 09:37:09,T13,payload,,11.8
2027-01-04 09:37:34,T13,payload,,18.0
2027-01-04 09:37:41,T17,arrive,Cut 1,
2027-01-04 09:38:01,T13,payload,,24.3
2027-01-04 09:38:06,T12,arrive,Embankment,
2027-01-04 09:38:14,T16,arrive,Cut 1,
2027-01-04 09:38:17,T12,tip_start,,
2027-01-04 09:38:29,T13,payload,,30.1
2027-01-04 09:38:33,T13,leave,Cut 1,
2027-01-04 09:39:07,T15,payload,,6.3
2027-01-04 09:39:10,T12,tip_end,,
2027-01-04 09:39:17,T12,leave,Embankment,
2027-01-04 09:39:34,T15,payload,,12.6
2027-01-04 09:39:59,T15,payload,,19.0
2027-01-04 09:40:20,T15,payload,,24.6
2027-01-04 09:40:42,T14,arrive,Embankment,
2027-01-04 09:40:50,T15,payload,,30.7
2027-01-04 09:40:56,T15,leave,Cut 1,
2027-01-04 09:41:16,T14,tip_start,,
2027-01-04 09:41:28,T11,payload,,6.0
2027-01-04 09:41:52,T11,payload,,11.6
2027-01-04 09:42:07,T14,tip_end,,
2027-01-04 09:42:17,T14,leave,Embankment,
2027-01-04 09:42:21,T11,payload,,17.9
2027-01-04 09:42:34,T13,arrive,Embankment,
2027-01-04 09:42:35,T12,arrive,Cut 1,
2027-01-04 09:42:48,T13,tip_start,,
2027-01-04 09:42:50,T11,payload,,23.7
2027-01-04 09:43:19,T11,payload,,30.0
2027-01-04 09:43:28,T11,leave,Cut 1,
2027-01-04 09:43:36,T13,tip_end,,
2027-01-04 09:43:46,T13,leave,Embankment,
2027-01-04 09:43:56,T17,payload,,6.1
2027-01-04 09:44:07,T15,arrive,Spoil heap,
2027-01-04 09:44:23,T17,payload,,12.4
2027-01-04 09:44:54,T17,payload,,18.4
2027-01-04 09:45:05,T15,tip_start,,
2027-01-04 09:45:16,T17,payload,,24.2
2027-01-04 09:45:37,T17,payload,,29.8
2027-01-04 09:45:45,T17,leave,Cut 1,
2027-01-04 09:45:50,T15,tip_end,,
2027-01-04 09:45:51,T14,arrive,Cut 1,
2027-01-04 09:45:59,T15,leave,Spoil heap,
2027-01-04 09:46:02,T11,arrive,Spoil heap,
2027-01-04 09:46:22,T16,payload,,6.4
2027-01-04 09:46:53,T16,payload,,12.2
2027-01-04 09:46:59,T11,tip_start,,
2027-01-04 09:47:10,T13,arrive,Cut 1,
2027-01-04 09:47:17,T16,payload,,18.0
2027-01-04 09:47:47,T11,tip_end,,
2027-01-04 09:47:47,T16,payload,,23.9
2027-01-04 09:47:55,T11,leave,Spoil heap,
2027-01-04 09:48:06,T15,arrive,Cut 1,
2027-01-04 09:48:17,T16,payload,,30.1
2027-01-04 09:48:21,T16,leave,Cut 1,
2027-01-04 09:49:04,T12,payload,,5.8
2027-01-04 09:49:27,T12,payload,,12.1
2027-01-04 09:49:45,T17,arrive,Embankment,
2027-01-04 09:49:47,T11,arrive,Cut 1,
2027-01-04 09:49:57,T12,payload,,17.8
2027-01-04 09:50:24,T17,tip_start,,
2027-01-04 09:50:25,T12,payload,,23.8
2027-01-04 09:50:49,T12,payload,,29.6
2027-01-04 09:50:55,T12,leave,Cut 1,
2027-01-04 09:51:07,T17,tip_end,,
2027-01-04 09:51:14,T17,leave,Embankment,
2027-01-04 09:51:37,T14,payload,,6.3
2027-01-04 09:52:05,T14,payload,,11.9
2027-01-04 09:52:34,T14,payload,,18.0
2027-01-04 09:52:48,T16,arrive,Embankment,
2027-01-04 09:53:01,T14,payload,,24.2
2027-01-04 09:53:26,T14,payload,,30.3
2027-01-04 09:53:31,T14,leave,Cut 1,
2027-01-04 09:53:40,T16,tip_start,,
2027-01-04 09:54:05,T13,payload,,6.4
2027-01-04 09:54:27,T13,payload,,11.9
2027-01-04 09:54:38,T16,tip_end,,
2027-01-04 09:54:43,T16,leave,Embankment,
2027-01-04 09:54:55,T13,payload,,18.0
2027-01-04 09:54:56,T17,arrive,Cut 1,
2027-01-04 09:55:21,T12,arrive,Embankment,
2027-01-04 09:55:24,T13,payload,,24.1
2027-01-04 09:55:35,T12,tip_start,,
2027-01-04 09:55:45,T13,payload,,29.6
2027-01-04 09:55:54,T13,leave,Cut 1,
2027-01-04 09:56:15,T12,tip_end,,
2027-01-04 09:56:21,T12,leave,Embankment,
2027-01-04 09:56:33,T15,payload,,6.2
2027-01-04 09:56:46,T14,arrive,Spoil heap,
2027-01-04 09:57:00,T15,payload,,12.3
2027-01-04 09:57:18,T14,tip_start,,
2027-01-04 09:57:28,T15,payload,,18.5
2027-01-04 09:57:53,T15,payload,,24.6
2027-01-04 09:58:00,T14,tip_end,,
2027-01-04 09:58:05,T14,leave,Spoil heap,
2027-01-04 09:58:16,T16,arrive,Cut 1,
2027-01-04 09:58:24,T15,payload,,30.1
2027-01-04 09:58:30,T15,leave,Cut 1,
2027-01-04 09:59:00,T11,payload,,5.5
2027-01-04 09:59:26,T11,payload,,11.5
2027-01-04 09:59:47,T12,arrive,Cut 1,
2027-01-04 09:59:53,T14,arrive,Cut 1,
2027-01-04 09:59:56,T11,payload,,17.2
2027-01-04 10:00:21,T13,arrive,Embankment,
2027-01-04 10:00:25,T11,payload,,23.5
2027-01-04 10:00:48,T13,tip_start,,
2027-01-04 10:00:54,T11,payload,,29.0
2027-01-04 10:01:02,T11,leave,Cut 1,
2027-01-04 10:01:29,T13,tip_end,,
2027-01-04 10:01:36,T17,payload,,6.2
2027-01-04 10:01:39,T13,leave,Embankment,
2027-01-04 10:02:03,T17,payload,,12.1
2027-01-04 10:02:27,T17,payload,,17.9
2027-01-04 10:02:52,T17,payload,,23.5
2027-01-04 10:03:01,T15,arrive,Embankment,
2027-01-04 10:03:23,T17,payload,,29.7
2027-01-04 10:03:29,T17,leave,Cut 1,
2027-01-04 10:03:31,T15,tip_start,,
2027-01-04 10:03:49,T11,arrive,Spoil heap,
2027-01-04 10:03:57,T11,tip_start,,
2027-01-04 10:04:06,T16,payload,,5.9
2027-01-04 10:04:14,T15,tip_end,,
2027-01-04 10:04:23,T15,leave,Embankment,
2027-01-04 10:04:29,T16,payload,,11.6
2027-01-04 10:04:54,T11,tip_end,,
2027-01-04 10:04:55,T13,arrive,Cut 1,
2027-01-04 10:04:57,T16,payload,,17.6
2027-01-04 10:05:04,T11,leave,Spoil heap,
2027-01-04 10:05:28,T16,payload,,23.3
2027-01-04 10:05:55,T16,payload,,29.0
2027-01-04 10:05:57,T16,leave,Cut 1,
2027-01-04 10:06:16,T17,arrive,Spoil heap,
2027-01-04 10:06:28,T12,payload,,6.0
2027-01-04 10:06:51,T17,tip_start,,
2027-01-04 10:06:55,T12,payload,,11.9
2027-01-04 10:07:12,T11,arrive,Cut 1,
2027-01-04 10:07:21,T12,payload,,17.7
2027-01-04 10:07:40,T17,tip_end,,
2027-01-04 10:07:47,T17,leave,Spoil heap,
2027-01-04 10:07:48,T12,payload,,23.9
2027-01-04 10:08:03,T15,arrive,Cut 1,
2027-01-04 10:08:12,T12,payload,,30.0
2027-01-04 10:08:21,T12,leave,Cut 1,
2027-01-04 10:08:59,T14,payload,,5.4
2027-01-04 10:09:26,T14,payload,,11.0
2027-01-04 10:09:48,T14,payload,,17.0
2027-01-04 10:09:58,T17,arrive,Cut 1,
2027-01-04 10:10:05,T16,arrive,Embankment,
2027-01-04 10:10:15,T14,payload,,22.5
2027-01-04 10:10:18,T16,tip_start,,
2027-01-04 10:10:43,T14,payload,,28.2
2027-01-04 10:10:48,T14,leave,Cut 1,
2027-01-04 10:11:06,T16,tip_end,,
2027-01-04 10:11:12,T16,leave,Embankment,
2027-01-04 10:11:25,T13,payload,,5.5
2027-01-04 10:11:51,T13,payload,,10.9
2027-01-04 10:12:13,T13,payload,,16.7
2027-01-04 10:12:41,T13,payload,,22.5
2027-01-04 10:12:42,T12,arrive,Embankment,
2027-01-04 10:13:04,T12,tip_start,,
2027-01-04 10:13:09,T13,payload,,28.4
2027-01-04 10:13:12,T13,leave,Cut 1,
2027-01-04 10:13:45,T11,payload,,5.6
2027-01-04 10:14:03,T12,tip_end,,
2027-01-04 10:14:12,T11,payload,,11.2
2027-01-04 10:14:13,T12,leave,Embankment,
2027-01-04 10:14:27,T16,arrive,Cut 1,
2027-01-04 10:14:40,T11,payload,,17.2
2027-01-04 10:14:49,T14,arrive,Embankment,
2027-01-04 10:14:59,T14,tip_start,,
2027-01-04 10:15:07,T11,payload,,22.7
2027-01-04 10:15:36,T11,payload,,28.2
2027-01-04 10:15:43,T14,tip_end,,
2027-01-04 10:15:45,T11,leave,Cut 1,
2027-01-04 10:15:51,T14,leave,Embankment,
2027-01-04 10:16:19,T15,payload,,5.8
2027-01-04 10:16:43,T15,payload,,11.3
2027-01-04 10:17:09,T15,payload,,17.2
2027-01-04 10:17:35,T15,payload,,23.5
2027-01-04 10:17:52,T13,arrive,Embankment,
2027-01-04 10:17:56,T12,arrive,Cut 1,
2027-01-04 10:18:01,T15,payload,,29.7
2027-01-04 10:18:06,T15,leave,Cut 1,
2027-01-04 10:18:16,T13,tip_start,,
2027-01-04 10:18:33,T17,payload,,5.9
2027-01-04 10:18:57,T17,payload,,11.7
2027-01-04 10:19:13,T13,tip_end,,
2027-01-04 10:19:19,T13,leave,Embankment,
2027-01-04 10:19:24,T14,arrive,Cut 1,
2027-01-04 10:19:29,T17,payload,,17.1
2027-01-04 10:19:56,T17,payload,,22.8
2027-01-04 10:20:25,T17,payload,,28.6
2027-01-04 10:20:30,T17,leave,Cut 1,
2027-01-04 10:20:31,T11,arrive,Embankment,
2027-01-04 10:20:43,T15,arrive,Spoil heap,
2027-01-04 10:20:59,T16,payload,,6.2
2027-01-04 10:21:08,T11,tip_start,,
2027-01-04 10:21:26,T15,tip_start,,
2027-01-04 10:21:30,T16,payload,,12.1
2027-01-04 10:22:00,T16,payload,,17.8
2027-01-04 10:22:06,T11,tip_end,,
2027-01-04 10:22:10,T15,tip_end,,
2027-01-04 10:22:11,T11,leave,Embankment,
2027-01-04 10:22:17,T15,leave,Spoil heap,
2027-01-04 10:22:28,T16,payload,,24.0
2027-01-04 10:22:32,T13,arrive,Cut 1,
2027-01-04 10:22:54,T16,payload,,29.5
2027-01-04 10:22:57,T16,leave,Cut 1,
2027-01-04 10:23:35,T12,payload,,6.1
2027-01-04 10:24:05,T12,payload,,11.9
2027-01-04 10:24:15,T15,arrive,Cut 1,
2027-01-04 10:24:31,T12,payload,,18.0
2027-01-04 10:24:59,T12,payload,,24.2
2027-01-04 10:25:19,T17,arrive,Embankment,
2027-01-04 10:25:26,T17,tip_start,,
2027-01-04 10:25:30,T12,payload,,29.8
2027-01-04 10:25:37,T12,leave,Cut 1,
2027-01-04 10:26:00,T11,arrive,Cut 1,
2027-01-04 10:26:13,T14,payload,,6.2
2027-01-04 10:26:16,T16,arrive,Spoil heap,
2027-01-04 10:26:23,T16,tip_start,,
2027-01-04 10:26:26,T17,tip_end,,
2027-01-04 10:26:36,T14,payload,,12.0
2027-01-04 10:26:36,T17,leave,Embankment,
2027-01-04 10:27:04,T14,payload,,18.1
2027-01-04 10:27:13,T16,tip_end,,
2027-01-04 10:27:21,T16,leave,Spoil heap,
2027-01-04 10:27:31,T14,payload,,24.2
2027-01-04 10:27:58,T14,payload,,29.9
2027-01-04 10:28:07,T14,leave,Cut 1,
2027-01-04 10:28:40,T13,payload,,5.8
2027-01-04 10:29:10,T13,payload,,11.4
2027-01-04 10:29:23,T16,arrive,Cut 1,
2027-01-04 10:29:34,T13,payload,,17.6
2027-01-04 10:29:46,T17,arrive,Cut 1,
2027-01-04 10:29:48,T12,arrive,Embankment,
2027-01-04 10:29:55,T13,payload,,23.4
2027-01-04 10:30:18,T13,payload,,29.4
2027-01-04 10:30:25,T13,leave,Cut 1,
2027-01-04 10:30:27,T12,tip_start,,
2027-01-04 10:30:55,T15,payload,,6.3
2027-01-04 10:31:25,T15,payload,,12.1
2027-01-04 10:31:27,T12,tip_end,,
2027-01-04 10:31:37,T12,leave,Embankment,
2027-01-04 10:31:54,T15,payload,,18.2
2027-01-04 10:32:27,T15,payload,,24.4
2027-01-04 10:32:50,T14,arrive,Embankment,
2027-01-04 10:32:50,T15,payload,,30.5
2027-01-04 10:32:53,T15,leave,Cut 1,
2027-01-04 10:33:24,T14,tip_start,,
2027-01-04 10:33:36,T11,payload,,6.0
2027-01-04 10:34:03,T11,payload,,11.6
2027-01-04 10:34:19,T14,tip_end,,
2027-01-04 10:34:26,T14,leave,Embankment,
2027-01-04 10:34:33,T11,payload,,17.7
2027-01-04 10:35:01,T11,payload,,23.5
2027-01-04 10:35:07,T13,arrive,Embankment,
2027-01-04 10:35:18,T12,arrive,Cut 1,
2027-01-04 10:35:21,T11,payload,,29.5
2027-01-04 10:35:30,T11,leave,Cut 1,
2027-01-04 10:35:44,T13,tip_start,,
2027-01-04 10:36:03,T16,payload,,6.2
2027-01-04 10:36:32,T16,payload,,12.0
2027-01-04 10:36:33,T13,tip_end,,
2027-01-04 10:36:39,T13,leave,Embankment,
2027-01-04 10:36:55,T16,payload,,18.0
2027-01-04 10:37:26,T16,payload,,24.1
2027-01-04 10:37:42,T15,arrive,Embankment,
2027-01-04 10:37:56,T16,payload,,29.6
2027-01-04 10:38:04,T16,leave,Cut 1,
2027-01-04 10:38:07,T14,arrive,Cut 1,
2027-01-04 10:38:21,T15,tip_start,,
2027-01-04 10:38:37,T17,payload,,6.0
2027-01-04 10:39:01,T17,payload,,12.1
2027-01-04 10:39:18,T15,tip_end,,
2027-01-04 10:39:24,T15,leave,Embankment,
2027-01-04 10:39:25,T17,payload,,17.8
2027-01-04 10:39:36,T11,arrive,Embankment,
2027-01-04 10:39:53,T17,payload,,23.5
2027-01-04 10:39:58,T13,arrive,Cut 1,
2027-01-04 10:40:13,T17,payload,,29.1
2027-01-04 10:40:18,T17,leave,Cut 1,
2027-01-04 10:40:22,T11,tip_start,,
2027-01-04 10:40:54,T12,payload,,5.9
2027-01-04 10:41:17,T11,tip_end,,
2027-01-04 10:41:20,T12,payload,,11.9
2027-01-04 10:41:22,T11,leave,Embankment,
2027-01-04 10:41:42,T12,payload,,17.4
2027-01-04 10:42:06,T12,payload,,23.6
2027-01-04 10:42:16,T16,arrive,Embankment,
2027-01-04 10:42:31,T12,payload,,29.7
2027-01-04 10:42:34,T12,leave,Cut 1,
2027-01-04 10:42:45,T15,arrive,Cut 1,
2027-01-04 10:42:52,T16,tip_start,,
2027-01-04 10:43:00,T17,arrive,Spoil heap,
2027-01-04 10:43:08,T14,payload,,6.3
2027-01-04 10:43:09,T17,tip_start,,
2027-01-04 10:43:32,T14,payload,,12.0
2027-01-04 10:43:40,T16,tip_end,,
2027-01-04 10:43:47,T16,leave,Embankment,
2027-01-04 10:43:57,T14,payload,,18.2
2027-01-04 10:44:07,T17,tip_end,,
2027-01-04 10:44:16,T17,leave,Spoil heap,
2027-01-04 10:44:22,T14,payload,,23.9
2027-01-04 10:44:50,T14,payload,,29.8
2027-01-04 10:44:59,T14,leave,Cut 1,
2027-01-04 10:45:05,T11,arrive,Cut 1,
2027-01-04 10:45:29,T13,payload,,6.0
2027-01-04 10:45:52,T13,payload,,12.0
2027-01-04 10:46:20,T13,payload,,17.6
2027-01-04 10:46:35,T17,arrive,Cut 1,
2027-01-04 10:46:45,T13,payload,,23.1
2027-01-04 10:47:06,T16,arrive,Cut 1,
2027-01-04 10:47:10,T13,payload,,29.3
2027-01-04 10:47:11,T12,arrive,Embankment,
2027-01-04 10:47:17,T13,leave,Cut 1,
2027-01-04 10:47:48,T15,payload,,6.2
2027-01-04 10:47:54,T12,tip_start,,
2027-01-04 10:48:09,T15,payload,,12.3
2027-01-04 10:48:37,T15,payload,,18.4
2027-01-04 10:48:38,T12,tip_end,,
2027-01-04 10:48:48,T12,leave,Embankment,
2027-01-04 10:49:03,T15,payload,,23.8
2027-01-04 10:49:18,T14,arrive,Embankment,
2027-01-04 10:49:35,T15,payload,,29.7
2027-01-04 10:49:36,T14,tip_start,,
2027-01-04 10:49:43,T15,leave,Cut 1,
2027-01-04 10:50:11,T11,payload,,6.1
2027-01-04 10:50:30,T14,tip_end,,
2027-01-04 10:50:35,T14,leave,Embankment,
2027-01-04 10:50:37,T11,payload,,12.0
2027-01-04 10:50:59,T11,payload,,17.9
2027-01-04 10:51:28,T11,payload,,24.1
2027-01-04 10:51:30,T13,arrive,Embankment,
2027-01-04 10:51:51,T11,payload,,29.6
2027-01-04 10:52:02,T11,leave,Cut 1,
2027-01-04 10:52:27,T13,tip_start,,
2027-01-04 10:52:32,T12,arrive,Cut 1,
2027-01-04 10:52:35,T17,payload,,6.2
2027-01-04 10:52:55,T15,arrive,Spoil heap,
2027-01-04 10:53:03,T17,payload,,12.0
2027-01-04 10:53:19,T13,tip_end,,
2027-01-04 10:53:26,T15,tip_start,,
2027-01-04 10:53:29,T13,leave,Embankment,
2027-01-04 10:53:29,T17,payload,,18.1
2027-01-04 10:53:59,T17,payload,,24.4
2027-01-04 10:54:03,T14,arrive,Cut 1,
2027-01-04 10:54:18,T15,tip_end,,
2027-01-04 10:54:19,T17,payload,,30.6
2027-01-04 10:54:25,T15,leave,Spoil heap,
2027-01-04 10:54:29,T17,leave,Cut 1,
2027-01-04 10:54:58,T16,payload,,6.4
2027-01-04 10:55:00,T11,arrive,Spoil heap,
2027-01-04 10:55:17,T11,tip_start,,
2027-01-04 10:55:20,T16,payload,,12.8
2027-01-04 10:55:48,T16,payload,,18.5
2027-01-04 10:56:02,T11,tip_end,,
2027-01-04 10:56:11,T11,leave,Spoil heap,
2027-01-04 10:56:15,T16,payload,,24.8
2027-01-04 10:56:36,T15,arrive,Cut 1,
2027-01-04 10:56:48,T16,payload,,31.2
2027-01-04 10:56:52,T16,leave,Cut 1,
2027-01-04 10:57:12,T13,arrive,Cut 1,
2027-01-04 10:57:17,T17,arrive,Spoil heap,
2027-01-04 10:57:30,T12,payload,,5.5
2027-01-04 10:57:52,T17,tip_start,,
2027-01-04 10:57:56,T12,payload,,11.3
2027-01-04 10:58:19,T12,payload,,16.7
2027-01-04 10:58:23,T11,arrive,Cut 1,
2027-01-04 10:58:33,T17,tip_end,,
2027-01-04 10:58:42,T17,leave,Spoil heap,
2027-01-04 10:58:44,T12,payload,,23.0
2027-01-04 10:59:09,T12,payload,,29.1
2027-01-04 10:59:18,T12,leave,Cut 1,
2027-01-04 10:59:58,T14,payload,,5.7
2027-01-04 11:00:24,T14,payload,,12.0
2027-01-04 11:00:48,T14,payload,,17.6
2027-01-04 11:01:13,T14,payload,,23.4
2027-01-04 11:01:29,T16,arrive,Embankment,
2027-01-04 11:01:39,T14,payload,,29.8
2027-01-04 11:01:42,T14,leave,Cut 1,
2027-01-04 11:02:21,T16,tip_start,,
2027-01-04 11:02:24,T15,payload,,6.0
2027-01-04 11:02:49,T15,payload,,12.1
2027-01-04 11:03:11,T16,tip_end,,
2027-01-04 11:03:17,T15,payload,,17.5
2027-01-04 11:03:17,T16,leave,Embankment,
2027-01-04 11:03:22,T12,arrive,Embankment,
2027-01-04 11:03:47,T15,payload,,23.7
2027-01-04 11:03:58,T12,tip_start,,
2027-01-04 11:04:12,T15,payload,,29.3
2027-01-04 11:04:15,T15,leave,Cut 1,
2027-01-04 11:04:49,T13,payload,,6.0
2027-01-04 11:04:58,T12,tip_end,,
2027-01-04 11:05:03,T12,leave,Embankment,
2027-01-04 11:05:14,T13,payload,,12.2
2027-01-04 11:05:37,T13,payload,,18.1
2027-01-04 11:05:59,T13,payload,,23.5
2027-01-04 11:06:25,T13,payload,,29.6
2027-01-04 11:06:27,T14,arrive,Embankment,
2027-01-04 11:06:35,T13,leave,Cut 1,
2027-01-04 11:06:36,T14,tip_start,,
2027-01-04 11:07:07,T11,payload,,5.6
2027-01-04 11:07:36,T14,tip_end,,
2027-01-04 11:07:38,T11,payload,,11.2
2027-01-04 11:07:42,T14,leave,Embankment,
2027-01-04 11:08:05,T11,payload,,16.8
2027-01-04 11:08:34,T11,payload,,23.1
2027-01-04 11:08:59,T11,payload,,28.7
2027-01-04 11:09:02,T15,arrive,Embankment,
2027-01-04 11:09:07,T11,leave,Cut 1,
2027-01-04 11:09:39,T15,tip_start,,
2027-01-04 11:10:28,T15,tip_end,,
2027-01-04 11:10:34,T15,leave,Embankment,
2027-01-04 11:11:17,T13,arrive,Embankment,
2027-01-04 11:12:02,T13,tip_start,,
2027-01-04 11:12:58,T13,tip_end,,
2027-01-04 11:13:06,T13,leave,Embankment,
2027-01-04 11:13:09,T11,arrive,Embankment,
2027-01-04 11:13:24,T11,tip_start,,
2027-01-04 11:14:12,T11,tip_end,,
2027-01-04 11:14:21,T11,leave,Embankment,
