time,heading,pitch,roll
2026-06-01T09:04:17.400Z,220.2,-0.34,-0.72
2026-06-01T09:04:17.600Z,220.3,-0.99,-2.08
2026-06-01T09:10:33.800Z,199.8,1.45,-5.02
2026-06-01T09:10:34.000Z,199.9,2.00,-6.10
2026-06-01T09:15:42.000Z,254.1,-1.48,7.99
2026-06-01T09:15:42.200Z,254.2,-2.02,7.26
2026-06-01T09:22:38.000Z,283.6,2.39,8.99
2026-06-01T09:22:38.200Z,283.7,2.73,8.84
2026-06-01T09:29:01.600Z,272.0,-0.33,8.83
2026-06-01T09:29:01.800Z,272.1,0.34,8.99
2026-06-01T09:34:52.600Z,299.2,0.98,8.38
2026-06-01T09:34:52.800Z,299.3,1.58,8.78
2026-06-01T09:41:12.800Z,199.7,2.92,-8.97
2026-06-01T09:41:13.000Z,199.8,2.69,-8.98
2026-06-01T09:46:06.000Z,197.3,2.27,-6.67
2026-06-01T09:46:06.200Z,197.4,2.64,-7.51
2026-06-01T09:51:30.800Z,196.6,-1.34,5.43
2026-06-01T09:51:31.000Z,196.7,-1.89,4.26
2026-06-01T09:55:42.000Z,265.0,-0.09,7.30
2026-06-01T09:55:42.200Z,265.1,0.58,8.02
2026-06-01T10:01:07.800Z,261.8,-1.90,2.09
2026-06-01T10:01:08.000Z,261.9,-2.37,3.41
2026-06-01T10:05:28.200Z,270.1,-2.52,-4.47
2026-06-01T10:05:28.400Z,270.2,-2.81,-3.22
2026-06-01T10:10:12.600Z,240.9,-0.90,-8.96
2026-06-01T10:10:12.800Z,241.0,-0.25,-8.98
2026-06-01T10:15:07.000Z,229.7,0.24,-8.86
2026-06-01T10:15:07.200Z,229.8,0.89,-8.52
2026-06-01T10:19:17.600Z,264.2,2.64,2.34
2026-06-01T10:19:17.800Z,264.3,2.27,0.98
2026-06-01T10:24:10.600Z,206.6,2.34,7.91
2026-06-01T10:24:10.800Z,206.7,2.69,7.16
2026-06-01T10:30:02.600Z,226.7,1.92,4.16
2026-06-01T10:30:02.800Z,226.8,1.37,2.89
2026-06-01T10:35:07.200Z,228.7,3.00,-8.78
2026-06-01T10:35:07.400Z,228.8,2.91,-8.98
2026-06-01T10:39:21.800Z,168.6,2.95,-5.97
2026-06-01T10:39:22.000Z,168.7,2.77,-4.87
2026-06-01T10:44:05.200Z,181.2,1.86,-4.35
2026-06-01T10:44:05.400Z,181.3,1.29,-5.51
2026-06-01T10:51:05.000Z,174.6,-2.20,-1.40
2026-06-01T10:51:05.200Z,174.7,-2.59,-0.02
2026-06-01T10:57:47.400Z,259.5,-2.90,8.98
2026-06-01T10:57:47.600Z,259.6,-2.66,8.96
2026-06-01T11:04:34.000Z,222.8,-2.81,1.04
2026-06-01T11:04:34.200Z,222.9,-2.97,2.40
2026-06-01T11:11:14.000Z,230.8,1.30,-0.61
2026-06-01T11:11:14.200Z,230.9,0.67,0.78
2026-06-01T11:16:40.600Z,271.2,2.75,-1.47
2026-06-01T11:16:40.800Z,271.3,2.95,-0.09
2026-06-01T11:21:01.200Z,269.2,2.98,-6.23
2026-06-01T11:21:01.400Z,269.3,2.83,-5.16
2026-06-01T11:27:18.400Z,239.4,-0.52,3.19
2026-06-01T11:27:18.600Z,239.5,0.14,4.45
2026-06-01T11:33:26.000Z,261.7,-0.41,3.41
2026-06-01T11:33:26.200Z,261.8,0.26,4.65
2026-06-01T11:39:01.800Z,245.2,2.30,7.96
2026-06-01T11:39:02.000Z,245.3,1.82,8.51
2026-06-01T11:44:21.200Z,279.5,-2.50,8.88
2026-06-01T11:44:21.400Z,279.6,-2.08,8.55
2026-06-01T11:49:29.000Z,229.5,2.97,-2.30
2026-06-01T11:49:29.200Z,229.6,2.79,-0.94
2026-06-01T11:55:51.800Z,222.2,-0.60,-8.05
2026-06-01T11:55:52.000Z,222.3,0.06,-7.33
2026-06-01T12:00:51.800Z,195.5,0.37,-2.89
2026-06-01T12:00:52.000Z,195.6,1.02,-4.16
2026-06-01T12:06:12.000Z,162.7,-2.35,-9.00
2026-06-01T12:06:12.200Z,162.8,-2.70,-8.87
2026-06-01T12:11:18.000Z,156.8,-3.00,8.79
2026-06-01T12:11:18.200Z,156.9,-2.90,8.98
2026-06-01T12:16:04.600Z,159.6,1.14,8.50
2026-06-01T12:16:04.800Z,159.7,0.50,7.95
