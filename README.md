# Which Way to Turn the Telescope

A telescope can turn somewhat more than a full circle, so some directions can be reached in two ways. `which-way` looks at each exposure's whole track, and chooses where to start the mount and the camera's rotator so that neither runs into its cable limit. It compares that with the observatory's older C function, legacy/shortest_turn.c, which takes the shorter turn.

## Running it
Building needs a C compiler. Keep the folder tmp/which-way.foreign, which has the C, beside the program.

    stet build -o tmp/which-way
    tmp/which-way demo/telescope.json demo/night.csv

```text
#  Target  Exposure  Rule     Mount   Rotator    Turning  Tracking
1  M42       1200 s  old    192.18°    10.36°     6.09 s  finishes
                     new    192.18°    10.36°     6.09 s  finishes
2  M45       2700 s  old     267.1°    68.16°   33.575 s  stops after 1250 s, at the mount's limit
                     new     -92.9°    68.16°  146.425 s  finishes (interruption avoided)
3  M81       2700 s  old      3.54°   188.42°   133.23 s  finishes
                     new      3.54°   188.42°   45.235 s  finishes
4  M44       1800 s  old   -122.93°   195.13°    59.91 s  stops after 1057.993 s, at the rotator's limit
                     new   -122.93°  -164.87°   84.363 s  finishes (interruption avoided)
5  M51       1800 s  old     50.81°  -104.57°   83.441 s  finishes
                     new     50.81°  -104.57°   81.425 s  finishes

                 Old rule   New rule
Finished                3          5
Interrupted             2          0
Out of reach            0          0
Exposure lost  2192.007 s        0 s
Turning         316.246 s  363.538 s

Interruptions avoided: 2
Extra turning time: 47.292 s
```

Mount and Rotator are the positions to start from, and Turning is the time to get there, with both axes turning at once at their given speeds. If no start can finish, the new rule takes one that lasts longest, and its row says how long. A target that an axis can't face at all is "out of reach", and is skipped. The extra turning time is the new rule's total less the old one's, so it can be negative.

It exits with 0 after any report, 2 for bad input, 3 if the report couldn't be written, and 1 if the C function gave an impossible answer.

## Its input
**The telescope** is JSON. For each axis, it has the limits, the speed in degrees a second, and where the night starts. An axis may touch a limit.

```json
{
  "mount": { "low": -270, "high": 270, "speed": 2, "parked": 180 },
  "rotator": { "low": -200, "high": 200, "speed": 4, "parked": 0 }
}
```

**The night's list** is CSV, from standard input if no file is named. A row at 0 seconds begins an observation, and its last row ends the exposure.

```text
target,seconds,azimuth,rotator
M81,0,3.54,188.42
M81,900,1.33,183.15
M81,1800,359.10,177.86
```

Between two rows, each axis is taken to turn steadily, by the shorter way, and to keep up whatever its speed. So sample closely near the zenith, where real tracks curve sharply, and set the limits a little inside the real ones. A step of exactly 180° could be either way, and is refused.

Angles are in degrees, from -3600 to 3600, and speeds are from 0.001 to 360. Both have at most six decimal places. Times have at most three, and go up to a million seconds. Anything else is refused, and never rounded.

## What's proved
For every telescope and list, once they've been read:
- Each chosen position is within its limits, and is the requested direction plus a whole number of turns.
- If any start can finish the exposure, the chosen one does.
- Both axes are within their limits at every millisecond of the tracking time that's given. If that's less than the exposure, no start would last a millisecond longer.
- No start that lasts as long is nearer, on either axis, to the pose that the choice is made from.
- The new rule never tracks a target for less time than the old one.
- Unwrapping keeps each sample's time and direction, and makes every step less than half a turn.

## What's checked at run time, or only tested
Nothing is proved about the C, which runs in a sandbox. Each of its answers is checked to face the target and to be within the limits. That it's the shorter turn is only tested.

So are reading the files, turning times, which limit is named, where each exposure leaves the telescope for the next, the totals and the printed report. One test compares generated nights with a model that tries every start and moves the telescope a second at a time.
