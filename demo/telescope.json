{
  "mount": { "low": -270, "high": 270, "speed": 2, "parked": 180 },
  "rotator": { "low": -200, "high": 200, "speed": 4, "parked": 0 }
}
