grab,8000,4000,2000,1000,500,250,125,63,32,pan
S01a,7.43,17.06,27.31,24.89,12.92,3.81,0.64,0.06,0.00,0.00
S01b,15.32,30.73,44.08,36.01,16.74,4.42,0.66,0.06,0.00,0.00
S01c,13.40,28.11,41.80,35.39,17.06,4.67,0.73,0.06,0.00,0.00
S02a,1.20,8.96,32.43,54.16,41.82,14.91,2.45,0.18,0.01,0.00
S02b,1.06,7.19,23.78,36.31,25.63,8.35,1.25,0.09,0.00,0.00
S02c,1.15,8.52,30.70,51.00,39.17,13.90,2.27,0.17,0.01,0.00
S03a,0.00,0.04,1.58,16.61,43.16,28.39,4.68,0.19,0.00,0.00
S03b,0.00,0.09,3.03,24.36,48.63,24.61,3.10,0.09,0.00,0.00
S03c,0.00,0.04,1.96,21.83,59.97,41.70,7.26,0.31,0.00,0.00
S04a,0.00,0.00,0.00,0.81,32.37,85.98,17.88,0.23,0.00,0.00
S04b,0.00,0.00,0.00,1.63,42.76,77.98,10.97,0.09,0.00,0.00
S04c,0.00,0.00,0.00,0.59,25.71,73.64,16.54,0.23,0.00,0.00
S05a,15.47,14.47,19.62,21.71,19.61,14.45,8.69,4.24,1.71,0.78
S05b,12.30,11.75,16.12,18.06,16.51,12.32,7.50,3.70,1.51,0.70
S05c,18.71,17.64,24.02,26.69,24.21,17.92,10.83,5.30,2.15,0.99
S06a,0.00,0.00,0.22,12.16,60.66,32.60,1.75,0.01,0.00,0.00
S06b,0.00,0.00,0.24,12.59,60.44,31.31,1.62,0.01,0.00,0.00
S06c,0.00,0.00,0.46,21.45,92.40,43.04,1.98,0.01,0.00,0.00
S07a,0.00,0.00,0.00,0.00,4.45,106.85,41.54,0.15,0.00,0.00
S07b,0.00,0.00,0.00,0.00,7.48,103.45,24.85,0.05,0.00,0.00
S07c,0.00,0.00,0.00,0.00,7.47,113.09,29.48,0.06,0.00,0.00
S08a,0.00,0.00,0.00,0.00,0.00,0.89,100.38,0.44,0.00,0.00
S08b,0.00,0.00,0.00,0.00,0.00,0.50,99.69,0.79,0.00,0.00
S08c,0.00,0.00,0.00,0.00,0.00,4.87,146.45,0.12,0.00,0.00
S09a,0.00,0.01,0.37,6.79,35.17,52.59,22.89,2.85,0.10,0.00
S09b,0.00,0.00,0.21,4.67,28.79,51.15,26.46,3.93,0.17,0.00
S09c,0.00,0.00,0.23,5.48,36.43,69.71,38.83,6.22,0.29,0.00
S10a,0.00,0.00,0.00,0.00,0.51,27.20,92.85,24.87,0.45,0.00
S10b,0.00,0.00,0.00,0.00,0.25,16.17,65.82,21.01,0.46,0.00
S10c,0.00,0.00,0.00,0.00,0.44,22.40,73.78,19.07,0.33,0.00
S11a,0.00,0.00,0.00,0.00,0.00,1.13,27.59,65.21,17.40,0.49
S11b,0.00,0.00,0.00,0.00,0.01,1.54,31.38,63.02,14.26,0.33
S11c,0.00,0.00,0.00,0.00,0.01,1.88,37.95,75.51,16.92,0.39
S12a,0.00,0.00,0.00,0.00,0.05,1.08,9.45,31.99,43.64,31.22
S12b,0.00,0.00,0.00,0.00,0.06,1.36,11.83,39.99,54.49,38.90
S12c,0.00,0.00,0.00,0.00,0.04,0.98,9.37,34.60,51.41,40.85
