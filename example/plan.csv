station,latitude,longitude,tolerance_m,replicates
S01,56.46000,-5.47995,15,3
S02,56.46005,-5.47900,15,3
S03,56.46000,-5.47760,15,3
S04,56.46000,-5.47620,15,3
S05,56.45930,-5.47980,15,3
S06,56.45915,-5.47810,15,3
S07,56.45910,-5.47720,15,3
S08,56.45920,-5.47612,15,3
S09,56.45835,-5.47975,15,3
S10,56.45845,-5.47840,15,2
S11,56.45855,-5.47705,15,3
S12,56.45840,-5.47565,15,3
S13,56.45770,-5.47770,25,3
