time,excavator,zone
2027-01-04 07:00:39,EX1,Cut 1
2027-01-04 07:01:05,EX1,Cut 1
2027-01-04 07:01:34,EX1,Cut 1
2027-01-04 07:01:57,EX1,Cut 1
2027-01-04 07:02:25,EX1,Cut 1
2027-01-04 07:03:10,EX1,Cut 1
2027-01-04 07:03:40,EX1,Cut 1
2027-01-04 07:04:05,EX1,Cut 1
2027-01-04 07:04:35,EX1,Cut 1
2027-01-04 07:05:04,EX1,Cut 1
2027-01-04 07:05:42,EX1,Cut 1
2027-01-04 07:06:05,EX1,Cut 1
2027-01-04 07:06:35,EX1,Cut 1
2027-01-04 07:07:01,EX1,Cut 1
2027-01-04 07:07:31,EX1,Cut 1
2027-01-04 07:08:11,EX1,Cut 1
2027-01-04 07:13:13,EX1,Cut 1
2027-01-04 07:13:37,EX1,Cut 1
2027-01-04 07:14:04,EX1,Cut 1
2027-01-04 07:14:33,EX1,Cut 1
2027-01-04 07:14:57,EX1,Cut 1
2027-01-04 07:15:49,EX1,Cut 1
2027-01-04 07:16:18,EX1,Cut 1
2027-01-04 07:16:46,EX1,Cut 1
2027-01-04 07:17:16,EX1,Cut 1
2027-01-04 07:17:44,EX1,Cut 1
2027-01-04 07:18:30,EX1,Cut 1
2027-01-04 07:19:00,EX1,Cut 1
2027-01-04 07:19:29,EX1,Cut 1
2027-01-04 07:19:53,EX1,Cut 1
2027-01-04 07:20:16,EX1,Cut 1
2027-01-04 07:22:21,EX1,Cut 1
2027-01-04 07:22:45,EX1,Cut 1
2027-01-04 07:23:09,EX1,Cut 1
2027-01-04 07:23:35,EX1,Cut 1
2027-01-04 07:24:04,EX1,Cut 1
2027-01-04 07:25:14,EX1,Cut 1
2027-01-04 07:25:42,EX1,Cut 1
2027-01-04 07:26:07,EX1,Cut 1
2027-01-04 07:26:29,EX1,Cut 1
2027-01-04 07:26:58,EX1,Cut 1
2027-01-04 07:29:14,EX1,Cut 1
2027-01-04 07:29:42,EX1,Cut 1
2027-01-04 07:30:06,EX1,Cut 1
2027-01-04 07:30:32,EX1,Cut 1
2027-01-04 07:30:58,EX1,Cut 1
2027-01-04 07:31:38,EX1,Cut 1
2027-01-04 07:33:54,EX1,Cut 1
2027-01-04 07:34:23,EX1,Cut 1
2027-01-04 07:34:51,EX1,Cut 1
2027-01-04 07:35:16,EX1,Cut 1
2027-01-04 07:35:41,EX1,Cut 1
2027-01-04 07:37:44,EX1,Cut 1
2027-01-04 07:38:08,EX1,Cut 1
2027-01-04 07:38:34,EX1,Cut 1
2027-01-04 07:39:04,EX1,Cut 1
2027-01-04 07:39:34,EX1,Cut 1
2027-01-04 07:41:21,EX1,Cut 1
2027-01-04 07:41:44,EX1,Cut 1
2027-01-04 07:42:08,EX1,Cut 1
2027-01-04 07:42:35,EX1,Cut 1
2027-01-04 07:43:03,EX1,Cut 1
2027-01-04 07:45:33,EX1,Cut 1
2027-01-04 07:46:00,EX1,Cut 1
2027-01-04 07:46:29,EX1,Cut 1
2027-01-04 07:46:51,EX1,Cut 1
2027-01-04 07:47:13,EX1,Cut 1
2027-01-04 07:49:34,EX1,Cut 1
2027-01-04 07:49:59,EX1,Cut 1
2027-01-04 07:50:27,EX1,Cut 1
2027-01-04 07:50:57,EX1,Cut 1
2027-01-04 07:51:27,EX1,Cut 1
2027-01-04 07:52:11,EX1,Cut 1
2027-01-04 07:52:40,EX1,Cut 1
2027-01-04 07:53:03,EX1,Cut 1
2027-01-04 07:53:32,EX1,Cut 1
2027-01-04 07:54:02,EX1,Cut 1
2027-01-04 07:54:44,EX1,Cut 1
2027-01-04 07:55:07,EX1,Cut 1
2027-01-04 07:55:30,EX1,Cut 1
2027-01-04 07:55:55,EX1,Cut 1
2027-01-04 07:56:17,EX1,Cut 1
2027-01-04 07:56:57,EX1,Cut 1
2027-01-04 08:01:13,EX1,Cut 1
2027-01-04 08:01:38,EX1,Cut 1
2027-01-04 08:02:08,EX1,Cut 1
2027-01-04 08:02:30,EX1,Cut 1
2027-01-04 08:02:57,EX1,Cut 1
2027-01-04 08:03:37,EX1,Cut 1
2027-01-04 08:04:04,EX1,Cut 1
2027-01-04 08:04:28,EX1,Cut 1
2027-01-04 08:04:58,EX1,Cut 1
2027-01-04 08:05:25,EX1,Cut 1
2027-01-04 08:06:08,EX1,Cut 1
2027-01-04 08:06:36,EX1,Cut 1
2027-01-04 08:07:06,EX1,Cut 1
2027-01-04 08:07:33,EX1,Cut 1
2027-01-04 08:07:55,EX1,Cut 1
2027-01-04 08:08:35,EX1,Cut 1
2027-01-04 08:13:15,EX1,Cut 1
2027-01-04 08:13:43,EX1,Cut 1
2027-01-04 08:14:06,EX1,Cut 1
2027-01-04 08:14:30,EX1,Cut 1
2027-01-04 08:14:55,EX1,Cut 1
2027-01-04 08:15:38,EX1,Cut 1
2027-01-04 08:16:00,EX1,Cut 1
2027-01-04 08:16:24,EX1,Cut 1
2027-01-04 08:16:50,EX1,Cut 1
2027-01-04 08:17:20,EX1,Cut 1
2027-01-04 08:18:00,EX1,Cut 1
2027-01-04 08:18:25,EX1,Cut 1
2027-01-04 08:18:54,EX1,Cut 1
2027-01-04 08:19:22,EX1,Cut 1
2027-01-04 08:19:52,EX1,Cut 1
2027-01-04 08:20:32,EX1,Cut 1
2027-01-04 08:25:45,EX1,Cut 1
2027-01-04 08:26:14,EX1,Cut 1
2027-01-04 08:26:42,EX1,Cut 1
2027-01-04 08:27:10,EX1,Cut 1
2027-01-04 08:27:39,EX1,Cut 1
2027-01-04 08:28:23,EX1,Cut 1
2027-01-04 08:28:53,EX1,Cut 1
2027-01-04 08:29:23,EX1,Cut 1
2027-01-04 08:29:45,EX1,Cut 1
2027-01-04 08:30:11,EX1,Cut 1
2027-01-04 08:30:51,EX1,Cut 1
2027-01-04 08:31:19,EX1,Cut 1
2027-01-04 08:31:47,EX1,Cut 1
2027-01-04 08:32:09,EX1,Cut 1
2027-01-04 08:32:39,EX1,Cut 1
2027-01-04 08:35:03,EX1,Cut 1
2027-01-04 08:35:25,EX1,Cut 1
2027-01-04 08:35:52,EX1,Cut 1
2027-01-04 08:36:19,EX1,Cut 1
2027-01-04 08:36:42,EX1,Cut 1
2027-01-04 08:37:22,EX1,Cut 1
2027-01-04 08:40:23,EX1,Cut 1
2027-01-04 08:40:53,EX1,Cut 1
2027-01-04 08:41:17,EX1,Cut 1
2027-01-04 08:41:44,EX1,Cut 1
2027-01-04 08:42:12,EX1,Cut 1
2027-01-04 08:43:42,EX1,Cut 1
2027-01-04 08:44:06,EX1,Cut 1
2027-01-04 08:44:32,EX1,Cut 1
2027-01-04 08:44:54,EX1,Cut 1
2027-01-04 08:45:22,EX1,Cut 1
2027-01-04 08:46:41,EX1,Cut 1
2027-01-04 08:47:09,EX1,Cut 1
2027-01-04 08:47:38,EX1,Cut 1
2027-01-04 08:48:01,EX1,Cut 1
2027-01-04 08:48:27,EX1,Cut 1
2027-01-04 08:49:58,EX1,Cut 1
2027-01-04 08:50:22,EX1,Cut 1
2027-01-04 08:50:49,EX1,Cut 1
2027-01-04 08:51:17,EX1,Cut 1
2027-01-04 08:51:46,EX1,Cut 1
2027-01-04 08:52:26,EX1,Cut 1
2027-01-04 08:55:48,EX1,Cut 1
2027-01-04 08:56:13,EX1,Cut 1
2027-01-04 08:56:36,EX1,Cut 1
2027-01-04 08:57:05,EX1,Cut 1
2027-01-04 08:57:31,EX1,Cut 1
2027-01-04 08:58:18,EX1,Cut 1
2027-01-04 08:58:44,EX1,Cut 1
2027-01-04 08:59:12,EX1,Cut 1
2027-01-04 08:59:36,EX1,Cut 1
2027-01-04 09:15:01,EX1,Cut 1
2027-01-04 09:17:09,EX1,Cut 1
2027-01-04 09:17:32,EX1,Cut 1
2027-01-04 09:18:01,EX1,Cut 1
2027-01-04 09:18:26,EX1,Cut 1
2027-01-04 09:18:55,EX1,Cut 1
2027-01-04 09:20:11,EX1,Cut 1
2027-01-04 09:20:33,EX1,Cut 1
2027-01-04 09:21:00,EX1,Cut 1
2027-01-04 09:21:25,EX1,Cut 1
2027-01-04 09:21:47,EX1,Cut 1
2027-01-04 09:22:24,EX1,Cut 1
2027-01-04 09:22:46,EX1,Cut 1
2027-01-04 09:23:16,EX1,Cut 1
2027-01-04 09:23:42,EX1,Cut 1
2027-01-04 09:24:05,EX1,Cut 1
2027-01-04 09:24:52,EX1,Cut 1
2027-01-04 09:25:18,EX1,Cut 1
2027-01-04 09:25:43,EX1,Cut 1
2027-01-04 09:26:10,EX1,Cut 1
2027-01-04 09:26:37,EX1,Cut 1
2027-01-04 09:27:14,EX1,Cut 1
2027-01-04 09:27:38,EX1,Cut 1
2027-01-04 09:28:06,EX1,Cut 1
2027-01-04 09:28:29,EX1,Cut 1
2027-01-04 09:28:59,EX1,Cut 1
2027-01-04 09:29:34,EX1,Cut 1
2027-01-04 09:29:57,EX1,Cut 1
2027-01-04 09:30:20,EX1,Cut 1
2027-01-04 09:30:42,EX1,Cut 1
2027-01-04 09:31:06,EX1,Cut 1
2027-01-04 09:31:47,EX1,Cut 1
2027-01-04 09:32:17,EX1,Cut 1
2027-01-04 09:32:40,EX1,Cut 1
2027-01-04 09:33:10,EX1,Cut 1
2027-01-04 09:33:36,EX1,Cut 1
2027-01-04 09:34:13,EX1,Cut 1
2027-01-04 09:34:41,EX1,Cut 1
2027-01-04 09:35:07,EX1,Cut 1
2027-01-04 09:35:37,EX1,Cut 1
2027-01-04 09:36:04,EX1,Cut 1
2027-01-04 09:36:41,EX1,Cut 1
2027-01-04 09:37:05,EX1,Cut 1
2027-01-04 09:37:31,EX1,Cut 1
2027-01-04 09:37:58,EX1,Cut 1
2027-01-04 09:38:26,EX1,Cut 1
2027-01-04 09:39:05,EX1,Cut 1
2027-01-04 09:39:33,EX1,Cut 1
2027-01-04 09:39:56,EX1,Cut 1
2027-01-04 09:40:19,EX1,Cut 1
2027-01-04 09:40:49,EX1,Cut 1
2027-01-04 09:41:24,EX1,Cut 1
2027-01-04 09:41:50,EX1,Cut 1
2027-01-04 09:42:19,EX1,Cut 1
2027-01-04 09:42:47,EX1,Cut 1
2027-01-04 09:43:17,EX1,Cut 1
2027-01-04 09:43:52,EX1,Cut 1
2027-01-04 09:44:22,EX1,Cut 1
2027-01-04 09:44:50,EX1,Cut 1
2027-01-04 09:45:12,EX1,Cut 1
2027-01-04 09:45:34,EX1,Cut 1
2027-01-04 09:46:19,EX1,Cut 1
2027-01-04 09:46:49,EX1,Cut 1
2027-01-04 09:47:15,EX1,Cut 1
2027-01-04 09:47:45,EX1,Cut 1
2027-01-04 09:48:15,EX1,Cut 1
2027-01-04 09:49:03,EX1,Cut 1
2027-01-04 09:49:26,EX1,Cut 1
2027-01-04 09:49:54,EX1,Cut 1
2027-01-04 09:50:21,EX1,Cut 1
2027-01-04 09:50:48,EX1,Cut 1
2027-01-04 09:51:34,EX1,Cut 1
2027-01-04 09:52:02,EX1,Cut 1
2027-01-04 09:52:30,EX1,Cut 1
2027-01-04 09:52:57,EX1,Cut 1
2027-01-04 09:53:22,EX1,Cut 1
2027-01-04 09:54:03,EX1,Cut 1
2027-01-04 09:54:25,EX1,Cut 1
2027-01-04 09:54:54,EX1,Cut 1
2027-01-04 09:55:22,EX1,Cut 1
2027-01-04 09:55:44,EX1,Cut 1
2027-01-04 09:56:32,EX1,Cut 1
2027-01-04 09:56:58,EX1,Cut 1
2027-01-04 09:57:27,EX1,Cut 1
2027-01-04 09:57:52,EX1,Cut 1
2027-01-04 09:58:20,EX1,Cut 1
2027-01-04 09:58:58,EX1,Cut 1
2027-01-04 09:59:22,EX1,Cut 1
2027-01-04 09:59:52,EX1,Cut 1
2027-01-04 10:00:22,EX1,Cut 1
2027-01-04 10:00:51,EX1,Cut 1
2027-01-04 10:01:35,EX1,Cut 1
2027-01-04 10:02:00,EX1,Cut 1
2027-01-04 10:02:25,EX1,Cut 1
2027-01-04 10:02:51,EX1,Cut 1
2027-01-04 10:03:21,EX1,Cut 1
2027-01-04 10:04:02,EX1,Cut 1
2027-01-04 10:04:27,EX1,Cut 1
2027-01-04 10:04:56,EX1,Cut 1
2027-01-04 10:05:26,EX1,Cut 1
2027-01-04 10:05:51,EX1,Cut 1
2027-01-04 10:06:27,EX1,Cut 1
2027-01-04 10:06:52,EX1,Cut 1
2027-01-04 10:07:20,EX1,Cut 1
2027-01-04 10:07:46,EX1,Cut 1
2027-01-04 10:08:09,EX1,Cut 1
2027-01-04 10:08:56,EX1,Cut 1
2027-01-04 10:09:23,EX1,Cut 1
2027-01-04 10:09:47,EX1,Cut 1
2027-01-04 10:10:14,EX1,Cut 1
2027-01-04 10:10:40,EX1,Cut 1
2027-01-04 10:11:22,EX1,Cut 1
2027-01-04 10:11:48,EX1,Cut 1
2027-01-04 10:12:11,EX1,Cut 1
2027-01-04 10:12:37,EX1,Cut 1
2027-01-04 10:13:05,EX1,Cut 1
2027-01-04 10:13:43,EX1,Cut 1
2027-01-04 10:14:11,EX1,Cut 1
2027-01-04 10:14:37,EX1,Cut 1
2027-01-04 10:15:06,EX1,Cut 1
2027-01-04 10:15:33,EX1,Cut 1
2027-01-04 10:16:17,EX1,Cut 1
2027-01-04 10:16:41,EX1,Cut 1
2027-01-04 10:17:06,EX1,Cut 1
2027-01-04 10:17:33,EX1,Cut 1
2027-01-04 10:17:57,EX1,Cut 1
2027-01-04 10:18:32,EX1,Cut 1
2027-01-04 10:18:56,EX1,Cut 1
2027-01-04 10:19:25,EX1,Cut 1
2027-01-04 10:19:53,EX1,Cut 1
2027-01-04 10:20:21,EX1,Cut 1
2027-01-04 10:20:57,EX1,Cut 1
2027-01-04 10:21:27,EX1,Cut 1
2027-01-04 10:21:57,EX1,Cut 1
2027-01-04 10:22:26,EX1,Cut 1
2027-01-04 10:22:51,EX1,Cut 1
2027-01-04 10:23:34,EX1,Cut 1
2027-01-04 10:24:02,EX1,Cut 1
2027-01-04 10:24:28,EX1,Cut 1
2027-01-04 10:24:57,EX1,Cut 1
2027-01-04 10:25:27,EX1,Cut 1
2027-01-04 10:26:12,EX1,Cut 1
2027-01-04 10:26:34,EX1,Cut 1
2027-01-04 10:27:02,EX1,Cut 1
2027-01-04 10:27:30,EX1,Cut 1
2027-01-04 10:27:55,EX1,Cut 1
2027-01-04 10:28:36,EX1,Cut 1
2027-01-04 10:29:06,EX1,Cut 1
2027-01-04 10:29:32,EX1,Cut 1
2027-01-04 10:29:54,EX1,Cut 1
2027-01-04 10:30:16,EX1,Cut 1
2027-01-04 10:30:54,EX1,Cut 1
2027-01-04 10:31:23,EX1,Cut 1
2027-01-04 10:31:53,EX1,Cut 1
2027-01-04 10:32:23,EX1,Cut 1
2027-01-04 10:32:47,EX1,Cut 1
2027-01-04 10:33:34,EX1,Cut 1
2027-01-04 10:34:02,EX1,Cut 1
2027-01-04 10:34:32,EX1,Cut 1
2027-01-04 10:34:57,EX1,Cut 1
2027-01-04 10:35:20,EX1,Cut 1
2027-01-04 10:36:02,EX1,Cut 1
2027-01-04 10:36:28,EX1,Cut 1
2027-01-04 10:36:52,EX1,Cut 1
2027-01-04 10:37:22,EX1,Cut 1
2027-01-04 10:37:52,EX1,Cut 1
2027-01-04 10:38:35,EX1,Cut 1
2027-01-04 10:38:58,EX1,Cut 1
2027-01-04 10:39:22,EX1,Cut 1
2027-01-04 10:39:49,EX1,Cut 1
2027-01-04 10:40:11,EX1,Cut 1
2027-01-04 10:40:52,EX1,Cut 1
2027-01-04 10:41:16,EX1,Cut 1
2027-01-04 10:41:41,EX1,Cut 1
2027-01-04 10:42:05,EX1,Cut 1
2027-01-04 10:42:27,EX1,Cut 1
2027-01-04 10:43:04,EX1,Cut 1
2027-01-04 10:43:28,EX1,Cut 1
2027-01-04 10:43:55,EX1,Cut 1
2027-01-04 10:44:20,EX1,Cut 1
2027-01-04 10:44:47,EX1,Cut 1
2027-01-04 10:45:25,EX1,Cut 1
2027-01-04 10:45:51,EX1,Cut 1
2027-01-04 10:46:18,EX1,Cut 1
2027-01-04 10:46:41,EX1,Cut 1
2027-01-04 10:47:06,EX1,Cut 1
2027-01-04 10:47:45,EX1,Cut 1
2027-01-04 10:48:07,EX1,Cut 1
2027-01-04 10:48:35,EX1,Cut 1
2027-01-04 10:49:01,EX1,Cut 1
2027-01-04 10:49:31,EX1,Cut 1
2027-01-04 10:50:09,EX1,Cut 1
2027-01-04 10:50:33,EX1,Cut 1
2027-01-04 10:50:55,EX1,Cut 1
2027-01-04 10:51:25,EX1,Cut 1
2027-01-04 10:51:50,EX1,Cut 1
2027-01-04 10:52:31,EX1,Cut 1
2027-01-04 10:53:01,EX1,Cut 1
2027-01-04 10:53:28,EX1,Cut 1
2027-01-04 10:53:55,EX1,Cut 1
2027-01-04 10:54:17,EX1,Cut 1
2027-01-04 10:54:54,EX1,Cut 1
2027-01-04 10:55:17,EX1,Cut 1
2027-01-04 10:55:45,EX1,Cut 1
2027-01-04 10:56:14,EX1,Cut 1
2027-01-04 10:56:44,EX1,Cut 1
2027-01-04 10:57:27,EX1,Cut 1
2027-01-04 10:57:55,EX1,Cut 1
2027-01-04 10:58:18,EX1,Cut 1
2027-01-04 10:58:41,EX1,Cut 1
2027-01-04 10:59:08,EX1,Cut 1
2027-01-04 10:59:57,EX1,Cut 1
2027-01-04 11:00:21,EX1,Cut 1
2027-01-04 11:00:46,EX1,Cut 1
2027-01-04 11:01:09,EX1,Cut 1
2027-01-04 11:01:36,EX1,Cut 1
2027-01-04 11:02:23,EX1,Cut 1
2027-01-04 11:02:46,EX1,Cut 1
2027-01-04 11:03:14,EX1,Cut 1
2027-01-04 11:03:44,EX1,Cut 1
2027-01-04 11:04:09,EX1,Cut 1
2027-01-04 11:04:46,EX1,Cut 1
2027-01-04 11:05:12,EX1,Cut 1
2027-01-04 11:05:34,EX1,Cut 1
2027-01-04 11:05:56,EX1,Cut 1
2027-01-04 11:06:24,EX1,Cut 1
2027-01-04 11:07:05,EX1,Cut 1
2027-01-04 11:07:35,EX1,Cut 1
2027-01-04 11:08:04,EX1,Cut 1
2027-01-04 11:08:31,EX1,Cut 1
2027-01-04 11:08:58,EX1,Cut 1
