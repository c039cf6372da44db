number,target,mount,rotator,turning,tracking,outcome
1,M42,192.18,10.36,6,1200,finishes
2,M45,-92.9,68.16,146,2700,finishes
3,M81,3.54,188.42,45,2700,finishes
4,M44,-122.93,-164.87,84,1800,finishes
5,M51,50.81,-104.57,81,1800,finishes
