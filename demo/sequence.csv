target,seconds,azimuth,rotator
WASP-12,0,250,0
WASP-12,600,260,0
WASP-12,0,262,0
WASP-12,600,275,0
