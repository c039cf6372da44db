target,seconds,azimuth,rotator
M42,0,192.18,10.36
M42,600,196.12,13.68
M42,1200,199.95,16.91
M45,0,267.10,68.16
M45,900,269.23,68.33
M45,1800,271.21,68.31
M45,2700,273.07,68.14
M81,0,3.54,188.42
M81,900,1.33,183.15
M81,1800,359.10,177.86
M81,2700,356.89,172.58
M44,0,237.07,195.13
M44,900,243.07,199.44
M44,1800,247.96,202.63
M51,0,50.81,255.43
M51,900,49.40,251.46
M51,1800,47.51,247.04
