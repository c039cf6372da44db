# Which Way to Turn the Telescope

A telescope can turn somewhat more than a full circle, so some directions can be reached in two ways. `which-way` looks at each exposure's whole track, and chooses where to start the mount and the camera's rotator so that neither runs into its cable limit. It compares that with the observatory's older C function, legacy/shortest_turn.c, which takes the shorter turn. With `--plan`, it also plans the whole night, to keep sequences of frames unbroken. With `--csv`, it prints the choices for the control system to load.

## Running it
Building needs a C compiler. Keep the folder tmp/which-way.foreign, which has the C, beside the program.

    stet build -o tmp/which-way
    tmp/which-way demo/telescope.json demo/night.csv

```text
#  Target  Exposure  Rule     Mount   Rotator    Turning  Tracking
1  M42       1200 s  old    192.18°    10.36°     6.09 s  finishes
                     new    192.18°    10.36°     6.09 s  finishes
2  M45       2700 s  old     267.1°    68.16°   33.575 s  stops after 1250 s, at the mount's limit
                     new     -92.9°    68.16°  146.425 s  finishes (interruption avoided)
3  M81       2700 s  old      3.54°   188.42°   133.23 s  finishes
                     new      3.54°   188.42°   45.235 s  finishes
4  M44       1800 s  old   -122.93°   195.13°    59.91 s  stops after 1057.993 s, at the rotator's limit
                     new   -122.93°  -164.87°   84.363 s  finishes (interruption avoided)
5  M51       1800 s  old     50.81°  -104.57°   83.441 s  finishes
                     new     50.81°  -104.57°   81.425 s  finishes

                 Old rule   New rule
Finished                3          5
Interrupted             2          0
Out of reach            0          0
Exposure lost  2192.007 s        0 s
Turning         316.246 s  363.538 s

Interruptions avoided: 2
Extra turning time: 47.292 s
```

Mount and Rotator are the positions to start from, and Turning is the time to get there, with both axes turning at once at their given speeds. If no start can finish, the new rule takes one that lasts longest, and its row says how long. A target that an axis can't face at its first row is "out of reach". It's skipped even if it comes within reach later, and its whole exposure counts as lost. The extra turning time is the new rule's total less the old one's, so it can be negative.

A step between two rows is too fast for an axis if its angle is more than that axis's speed times the step's time. One at just that speed is fine. Under every rule, tracking ends at the row that begins the first such step, even at 0 s, unless a cable limit ends it sooner. The report then says "stops after 590 s, too fast for the mount", or "for the rotator", or "for both axes" if that step is too fast for both. If a limit would end tracking at the same time, it isn't named, since unwinding wouldn't help. The exposure counts as interrupted.

It exits with 0 after any report, 2 for bad input, 3 if the report couldn't be written, and 1 if the C function gave an impossible answer. If the C crashes, or answers with an angle beyond ±3600°, it stops with 101 and prints no report.

## Planning the whole night
The new rule looks at one exposure at a time, so it may have to unwind between two frames of one target. `--plan`, before or after the files, adds a third rule that knows the whole list. Here the first frame goes from 250° to 260°, and the second from 262° to 275°, past the mount's limit.

    tmp/which-way --plan demo/telescope.json demo/sequence.csv

```text
#  Target   Exposure  Rule  Mount  Rotator  Turning  Tracking
1  WASP-12     600 s  old    250°       0°     35 s  finishes
                      new    250°       0°     35 s  finishes
                      plan  -110°       0°    145 s  finishes
2  WASP-12     600 s  old    262°       0°      1 s  stops after 369.23 s, at the mount's limit
                      new    -98°       0°    179 s  finishes (interruption avoided) (sequence break)
                      plan   -98°       0°      1 s  finishes (interruption avoided)

                 Old rule  New rule   Plan
Finished                1         2      2
Interrupted             1         0      0
Out of reach            0         0      0
Exposure lost    230.77 s       0 s    0 s
Turning              36 s     214 s  146 s
Sequence breaks         0         1      0

Interruptions avoided: 1
Extra turning time: 178 s
Turning saved by the plan: 68 s
```

An observation has a **sequence break** if it has exactly the same target name as the one before it, and either axis turns more than 180° to its start. Exactly 180° isn't a break, and two axes that both turn that far make one. Observations that are out of reach are passed over, and interrupted ones count like any other. Breaks are only shown with `--plan`, and then for all three rules.

The plan keeps the list's order, begins parked, and doesn't turn back to park. Each of these only settles what those above it leave open:

1. Each start lasts as long as any start for that observation can.
2. The night has the fewest sequence breaks, even if that takes more turning.
3. The night has the least total turning time. Both axes turn at once, so one can sometimes go the long way at no cost.
4. Where two equal plans first differ, it takes the mount start that's nearer to where the mount was, and then the lower. If those are the same, it does likewise for the rotator.

The turning saved is the new rule's total less the plan's, so it's negative if avoiding a break took more turning.

The plan is exact, however far ahead the reason for a choice lies. Its time grows with the list's length, and with the square of the number of ways to start an observation. A run takes about a second for 100,000 observations on the demo telescope, or for 600 with both axes' limits at ±3600°.

## CSV for the control system
`--csv`, before or after the files, prints the new rule's choices in place of the whole report. With `--plan` too, it prints the plan's.

    tmp/which-way --csv demo/telescope.json demo/night.csv

```text
number,target,mount,rotator,turning,tracking,outcome
1,M42,192.18,10.36,6,1200,finishes
2,M45,-92.9,68.16,146,2700,finishes
3,M81,3.54,188.42,45,2700,finishes
4,M44,-122.93,-164.87,84,1800,finishes
5,M51,50.81,-104.57,81,1800,finishes
```

There's one row for each observation, numbered as in the report, and every line ends in a line feed.

- `target` is the name from the list, without any white space around it. It's in double quotes just when it holds a comma or a double quote, and its own double quotes are doubled.
- `mount` and `rotator` are the report's starts, in degrees.
- `turning` is the time to get there, and `tracking` is how long tracking lasts. Both are rounded to the nearest second, with a half going up, except as below. Rounding changes no start.
- `outcome` is `finishes`, `stops` or `out of reach`. A target that's out of reach has its starts and times empty, as in `2,Gap,,,,,out of reach`.

**`tracking` is never rounded up past what's safe,** since the control system tracks for as long as it's told. An exposure that stops is rounded down, so one that meets a limit after 66.666 s gets 66. One that finishes is rounded down only if an axis would pass a limit in the added part of a second, were it to keep turning as in its last step.

Errors and exit codes are the same as for the report, and bad input prints nothing on standard output, not even the header.

## Its input
**The telescope** is JSON. For each axis, it has the limits, the speed in degrees a second, and where the night starts. An axis may touch a limit.

```json
{
  "mount": { "low": -270, "high": 270, "speed": 2, "parked": 180 },
  "rotator": { "low": -200, "high": 200, "speed": 4, "parked": 0 }
}
```

**The night's list** is CSV in UTF-8, from standard input if no file is named. A row at 0 seconds begins an observation, and its last row ends the exposure. Spaces and tabs around a cell are dropped, even inside its quotes.

```text
target,seconds,azimuth,rotator
M81,0,3.54,188.42
M81,900,1.33,183.15
M81,1800,359.10,177.86
```

Between two rows, each axis is taken to turn steadily, by the shorter way, however large the step. The rows have to be close enough for that to be true: a step from 100° to 290° is read as 170° down. So sample closely near the zenith, where real tracks curve sharply, and set the limits a little inside the real ones. Only a step of exactly 180° is refused, since it could be either way.

The list needs no final line break. **One that's cut short can't be told from a whole one,** even if the cut is inside its last number, so check that whatever wrote it finished.

Angles are in degrees, from -3600 to 3600, and speeds are from 0.001 to 360. Both have at most six decimal places. Times have at most three, and go up to a million seconds. Anything else is refused, and never rounded. Write the list's numbers out in full, since one such as 1.9218e+02 is refused too.

## Lists that are edited by hand
These rules hold with or without `--csv` and `--plan`. A list that's refused exits with 2, and prints nothing on standard output. Lines end in LF or CR LF, and count from 1, with the header and any blank lines. If a list has several faults, just one is reported.

**Each line is one row.** Below the header, every line that isn't blank is one row of one observation. A blank line has nothing on it, so one with only spaces or commas is refused.

**No cell may hold a line break,** which is a line feed or a carriage return. That includes the header, names and ignored columns. The message gives the line where the row begins. A ditto mark (`"`) opens a quoted cell, so it's refused too, and so is a note of two lines, since they can't be told apart. A quoted cell can still hold commas and doubled quotes. Two ditto marks on one line, as in `","`, are such a cell, so that row is refused for being a cell short.

**A list can't have comments.** A row below the header is refused, with its line, if its first cell begins with `#` after any white space, quoted or not. So delete a target's rows to leave it out. A `#` anywhere else, or in the header, is ordinary text. If `target` isn't the first column, `#M45` is just a name, and **is still observed.** So is `//M45`, or a name with any other mark.

**White space at either end of a name is dropped,** for comparing and for printing. That's all of Unicode's, such as a no-break space, though a line break there is still refused. If nothing is left, the target has no name, and the list is refused. Otherwise names are compared exactly, so other capitals, a no-break space inside a name, or another way to encode ö make a different name. So does a zero-width space or a byte-order mark, which aren't white space. Around a quoted name, the spaces have to be inside the quotes, or the row is refused. Numbers and column names only lose spaces and tabs.

**An error only names lines and columns that are in the file.** If a needed column is missing, the message names it, gives the first row's line, and lists the first three other names in the header. Each is given once, as it's spelled there, though control characters other than a tab are escaped.

**A byte that isn't UTF-8** is refused even in an ignored column, and the message gives the line of the first one. The same goes for the telescope's file.

## What's proved
These hold for every telescope and every list. The proofs begin at the numbers and names that are read from the two files, and end at those that go into the report or the CSV. Reading and printing the digits is only tested.

The proofs take the list at its word: each axis turns steadily between rows, and a track is the same however late the telescope gets to its start. **A real target that has moved on, or that curves between rows, can still meet a limit.**

**Reading the two files**
- Each axis's limits, speed and parked position are the ones in the telescope's file.
- Each line that isn't blank is read once, in order. If the list is accepted, each of those below the header gives exactly one row of one observation.
- Every row is used, in order. An observation has its rows' name, without the white space around it. Its tracks have just its rows' times and directions, and its exposure ends at its last row.
- Every step of a track is less than half a turn.
- A row whose cells can be read is accepted just when it names a target, and either is at 0 seconds or continues the row before. To continue it, it needs the same name, a later time, and neither direction exactly opposite.
- A list in UTF-8 is refused for no other reason, unless it has no rows, a comment, a carriage return inside a line or a needed column twice, or its header, a row or a cell can't be read. A number that's out of range, or a quote that's still open at the end of its line, counts as one that can't be read.

**The new rule's choices**
- If any start can finish the exposure, within both axes' limits and speeds, the chosen one does. Otherwise no start would last a millisecond longer.
- No start that lasts as long is nearer, on either axis, to where the new rule left the telescope. Of two that are as near, it takes the lower.
- It never tracks a target for less time than the old rule does.

**The plan's choices**
- Each start lasts as long as any can, so it tracks each target for just as long as the new rule does.
- No other choice of starts that tracks as long has fewer sequence breaks, or as few and less turning. That includes the new rule's.
- If another choice is as good, then where they first differ, the plan has the nearer start, or else the lower. The mount is compared before the rotator.
- If the new rule's night is as good, the plan has the same starts.

**All three rules, for each observation of a night**
- Each chosen position is within its limits, and is the requested direction plus a whole number of turns. A target is skipped only if there's no such position.
- In every millisecond of the tracking time that's given, both axes are within their limits, and neither has to turn faster than its speed.
- An exposure that stops early is put down to just the axes that couldn't keep up for a millisecond more. If both could, it's put down to just those that would then be past a limit.
- The telescope is left within its limits, where its tracks had got to when tracking ended, to within a millionth of a degree. Each axis could have turned there in the tracking time.
- The turning time is the fewest milliseconds in which both axes can get to the start, from where that same rule left them, or from where they were parked.
- Every sequence break is found, and nothing else is taken for one.
- Each old choice is what the C function answered when it was given that axis's limits, the requested direction, and where the old rule left the axis.

**The totals**
- Each rule's counts of finished, interrupted and out of reach, its exposure lost and its turning are the sums of its observations'. The extra turning time is the new rule's total less the old one's.
- The interruptions avoided are the observations that the old rule cuts short and the new one finishes. That's also how many more it finishes, and how many fewer it cuts short.

**The CSV**
- It's well-formed, and reads back as the header and one row for each observation, in order, with its number and its name as it was read.
- Each row's start lasts as long as any can, and its times and outcome belong to that start. That it's the same start as in the report is only tested.
- For the whole seconds of tracking that are given, both axes stay within their limits and speeds. Past the end of an exposure, each is taken to keep turning as in its last step.
- The tracking time is the nearest second whenever that's safe, and otherwise the second before. The turning time is always the nearest second.

Turning times and sequence breaks are worked out from where the report's tracking ends. The CSV's whole seconds can end it up to a second earlier or later, and the proofs about the next turn don't allow for that.

The new rule's choosing, and working out what comes of a start, are proved never to crash. The other proofs say nothing of a run that does.

## What's checked at run time, or only tested
Nothing is proved about the C, which runs in a sandbox. Each of its answers is checked at run time to face the target and to be within the limits, and it may only have no answer if there's no such position. It's proved that the comparison is refused just when an answer is wrong in one of those ways. Any other answer is taken as the old choice, with no check at run time that it's the shorter turn.

These are only tested:
- That the C function takes the shorter turn.
- Turning the text of the two files into numbers.
- Which rows are comments, and that those and cells with line breaks are always refused.
- Which characters are dropped around a name.
- That other columns may have the same name, and needed ones may not.
- Counting the sequence breaks that were found, and the subtraction that gives the turning saved by the plan.
- That the command passes what it read to the comparison and the plan, and prints each result in the right place, with the right words and digits.
- That the CSV is made from the new rule's choices, or the plan's with `--plan`.
- That the CSV has no needless quotes, and that its lines end in a line feed alone.
- That the CSV reads back as above when a name in the list begins with a byte-order mark (U+FEFF).
- Error messages, with the lines and columns that they name, and exit codes.

Generated nights are compared with two models, each of which tries every start. One, in src/nights.tests, has round angles and so many ties, and moves the telescope a second at a time. The other, src/model.tests, has odd angles and speeds, uneven samples, and steps with just enough time or a millisecond too little. It writes both files, and predicts where each exposure ends and every word of the command's report, totals included, and of its CSV. For `--plan`, it tries every plan. So does src/plans.tests, on round angles with up to three starts for each axis.
