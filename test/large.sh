#!/bin/sh
# Runs the built program, $PROGRAM, on lists far larger than a real night's.
set -eu
telescope=$(dirname "$0")/../demo/telescope.json

expect_text() {
  grep -qF -- "$1" report || { echo "expected '$1', but got: $(tail report)"; exit 1; }
}

# The longest exposure, sampled every second. The mount turns 0.001° a second, so from 200° it
# lasts 70,000 s, and from -160° it lasts 430,000 s.
awk 'BEGIN {
  print "target,seconds,azimuth,rotator"
  for (t = 0; t <= 1000000; t++) printf "Long,%d,%.3f,0\n", t, (200000 + t) % 360000 / 1000
}' | "$PROGRAM" "$telescope" > report
expect_text "stops after 70000 s, at the mount's limit"
expect_text "stops after 430000 s, at the mount's limit"

# The longest exposure again, with nothing wrong until its very last step.
awk 'BEGIN {
  print "target,seconds,azimuth,rotator"
  for (t = 0; t < 1000000; t++) printf "Long,%d,%d,0\n", t, t % 2 * 2
  print "Long,1000000,4.000001,0"
}' | "$PROGRAM" "$telescope" > report
expect_text "stops after 999999 s, too fast for the mount"

# In each pair, the first target can only be reached at 80°. From there, the old rule goes to 250°
# and stops at 270°, and the new one goes to -110° and ends at -80°. That's 10 s more to get there,
# and 15 s less to get back, which is done one time fewer.
awk 'BEGIN {
  print "target,seconds,azimuth,rotator"
  for (i = 0; i < 50000; i++) print "East,0,80,0\nEast,60,80,0\nWest,0,250,0\nWest,60,280,0"
}' | "$PROGRAM" "$telescope" > report
expect_text "Interruptions avoided: 50000"
expect_text "Extra turning time: -249985 s"

expect_line() {
  tr -s ' ' < report | grep -qxF -- "$1" || { echo "expected '$1', but got: $(tail report)"; exit 1; }
}

# One sequence of 100,000 frames, each with four starts, of which only the last meets a limit. The
# new rule takes 42.5 s to get to 250°, and 180 s to unwind. The plan takes 145 s to get to -110°.
awk 'BEGIN {
  print "target,seconds,azimuth,rotator"
  for (i = 1; i < 100000; i++) print "Vega,0,250,190\nVega,60,250,190"
  print "Vega,0,250,190\nVega,60,280,190"
}' | "$PROGRAM" --plan "$telescope" > report
expect_line "Sequence breaks 0 1 0"
expect_line "Turning saved by the plan: 77.5 s"

# The widest limits, and 200 frames that turn both axes 6000° in all. From 0°, the other rules meet
# the limits after 120 frames, and then after every 12, so each unwinds seven times. The plan begins
# seven turns back.
axis='{"low": -3600, "high": 3600, "speed": 2, "parked": 0}'
echo "{\"mount\": $axis, \"rotator\": $axis}" > widest
awk 'BEGIN {
  print "target,seconds,azimuth,rotator"
  for (i = 0; i < 200; i++) {
    for (t = 0; t <= 30; t++) printf "Vega,%d,%d,%d\n", t, (30 * i + t) % 360, -((30 * i + t) % 360)
  }
}' | "$PROGRAM" --plan widest > report
expect_line " plan -2520° 2520° 1260 s finishes"
expect_line "Sequence breaks 7 7 0"

# The CSV for 100,000 observations whose names need quotes. Each lasts 66.666 s from its only start.
echo '{"mount": {"low": 0, "high": 270, "speed": 2, "parked": 270}, "rotator": '"$axis}" > narrow
awk 'BEGIN {
  print "target,seconds,azimuth,rotator"
  for (i = 1; i <= 100000; i++) printf "\"M, %d\",0,250,0\n\"M, %d\",100,280,0\n", i, i
}' > list
awk 'BEGIN {
  print "number,target,mount,rotator,turning,tracking,outcome"
  for (i = 1; i <= 100000; i++) printf "%d,\"M, %d\",250,0,10,66,stops\n", i, i
}' > expected
"$PROGRAM" --csv narrow list | cmp expected -
"$PROGRAM" --csv --plan narrow list | cmp expected -

# A fault that's added below those 200,001 lines is found on its own line, and nothing is printed.
expect_refusal() {
  code=0
  { cat list; printf "$1"; } | "$PROGRAM" --csv narrow > choices 2> report || code=$?
  [ "$code" = 2 ] && [ ! -s choices ] || { echo "'$1' exited with $code, or printed"; exit 1; }
  expect_text "line 200002: $2"
}

expect_refusal '"M\n45",0,250,0\n' "a cell holds a line break"
expect_refusal '#M45,0,250,0\n' "a list can't have comments"
expect_refusal '\302\240,0,250,0\n' "the target has no name"
expect_refusal 'M45\260,0,250,0\n' "it isn't UTF-8 text"
