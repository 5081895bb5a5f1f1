grab,station,time,latitude,longitude,depth_m,boom
S01a,S01,2026-06-01T09:04:17.436Z,56.4598889,-5.4799597,12.2,crane
S01b,S01,2026-06-01T09:10:33.839Z,56.4598527,-5.4798608,12.5,crane
S01c,S01,2026-06-01T09:15:42.063Z,56.4598966,-5.4801408,12.2,crane
S02a,S02,2026-06-01T09:22:38.145Z,56.4600371,-5.4792526,16.4,crane
S02b,S02,2026-06-01T09:29:01.705Z,56.4600226,-5.4792733,16.9,crane
S02c,S02,2026-06-01T09:34:52.783Z,56.4600693,-5.4793210,16.5,crane
S03a,S03,2026-06-01T09:41:12.930Z,56.4598533,-5.4775545,20.7,crane
S03b,S03,2026-06-01T09:46:06.058Z,56.4598581,-5.4774617,20.7,crane
S03c,S03,2026-06-01T09:51:30.870Z,56.4598882,-5.4774694,20.5,crane
S04a,S04,2026-06-01T09:55:42.092Z,56.4599072,-5.4764175,23.8,crane
S04b,S04,2026-06-01T10:01:07.845Z,56.4599104,-5.4763417,23.5,crane
S04c,S04,2026-06-01T10:05:28.228Z,56.4599203,-5.4764166,23.4,crane
S05a,S05,2026-06-01T10:10:12.678Z,56.4591431,-5.4798980,16.4,crane
S05b,S05,2026-06-01T10:15:07.003Z,56.4591725,-5.4798998,16.0,crane
S05c,S05,2026-06-01T10:19:17.722Z,56.4591798,-5.4800660,16.0,crane
S06a,S06,2026-06-01T10:24:10.615Z,56.4590163,-5.4780318,21.1,crane
S06b,S06,2026-06-01T10:30:02.769Z,56.4589908,-5.4781393,20.8,crane
S06c,S06,2026-06-01T10:35:11.368Z,56.4590253,-5.4781725,21.1,crane
S07a,S07,2026-06-01T10:39:21.985Z,56.4589749,-5.4770039,24.5,crane
S07b,S07,2026-06-01T10:44:05.358Z,56.4590004,-5.4770301,24.0,crane
S07c,S07,2026-06-01T10:51:05.178Z,56.4589843,-5.4770678,24.1,crane
S08a,S08,2026-06-01T10:57:47.588Z,56.4591621,-5.4760587,27.9,crane
S08b,S08,2026-06-01T11:04:34.099Z,56.4590748,-5.4760412,28.2,crane
S08c,S08,2026-06-01T11:11:14.009Z,56.4590827,-5.4760548,28.2,crane
S09a,S09,2026-06-01T11:16:40.685Z,56.4582519,-5.4799915,24.1,crane
S09b,S09,2026-06-01T11:21:01.391Z,56.4582408,-5.4800267,24.0,crane
S09c,S09,2026-06-01T11:27:18.488Z,56.4582008,-5.4798487,23.9,crane
S10a,S10,2026-06-01T11:33:26.060Z,56.4583395,-5.4786083,28.2,crane
S10b,S10,2026-06-01T11:39:01.973Z,,,27.2,crane
S10c,S10,2026-06-01T11:44:21.220Z,56.4583896,-5.4786376,27.9,crane
S11a,S11,2026-06-01T11:49:29.013Z,56.4583398,-5.4770878,31.6,crane
S11b,S11,2026-06-01T11:55:51.867Z,56.4584221,-5.4770745,31.4,crane
S11c,S11,2026-06-01T12:00:51.952Z,56.4584047,-5.4770436,31.3,crane
S12a,S12,2026-06-01T12:06:12.076Z,56.4583376,-5.4754794,34.8,crane
S12b,S12,2026-06-01T12:11:18.056Z,56.4582950,-5.4754539,35.1,crane
S12c,S12,2026-06-01T12:16:04.630Z,56.4583005,-5.4753352,35.4,crane
