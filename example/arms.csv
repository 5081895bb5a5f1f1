boom,leg,forward_m,starboard_m,down_m
crane,antenna to pedestal,-12.5,2.8,9.6
crane,pedestal to tip,-1.5,6.2,-4.1
