# Which Way to Turn the Telescope

A telescope can turn somewhat more than a full circle before its cables stop it, so some directions can be reached in two ways. The observatory's older C function takes the shorter turn, and can then run into a cable limit during the exposure.

`which-way` reads a night's list of targets, and looks at each exposure's whole track to choose where the mount and the camera's rotator should start. It reports how many interruptions this new rule avoids, and how much more turning it takes.

## Running it
Building needs Stet and a C compiler. From this folder, these two commands build the program and run it on the demo. If you move the program, keep the folder tmp/which-way.foreign beside it.

    stet build -o tmp/which-way
    tmp/which-way demo/telescope.json demo/night.csv

```text
#  Target  Exposure  Rule     Mount   Rotator    Turning  Tracking
1  M42       1200 s  old    192.18°    10.36°     6.09 s  finishes
                     new    192.18°    10.36°     6.09 s  finishes
2  M45       2700 s  old     267.1°    68.16°   33.575 s  stops after 1250 s, at the mount's limit
                     new     -92.9°    68.16°  146.425 s  finishes (interruption avoided)
3  M81       2700 s  old      3.54°   188.42°   133.23 s  finishes
                     new      3.54°   188.42°   45.235 s  finishes
4  M44       1800 s  old   -122.93°   195.13°    59.91 s  stops after 1057.993 s, at the rotator's limit
                     new   -122.93°  -164.87°   84.363 s  finishes (interruption avoided)
5  M51       1800 s  old     50.81°  -104.57°   83.441 s  finishes
                     new     50.81°  -104.57°   81.425 s  finishes

                 Old rule   New rule
Finished                3          5
Interrupted             2          0
Out of reach            0          0
Exposure lost  2192.007 s        0 s
Turning         316.246 s  363.538 s

Interruptions avoided: 2
Extra turning time: 47.292 s
```

Mount and Rotator are the positions to start from, and Turning is the time to get there, with both axes turning at once. An interruption is avoided when the old rule is cut short and the new one finishes. The extra turning time is the new rule's total less the old one's, so it can be negative.

Two options may come before or after the files. `--plan` adds a third rule, which plans the whole night. `--csv` prints the choices for the control system in place of the report.

### The two files
The first file describes the telescope in JSON. Each axis has its limits, its speed in degrees a second, and the position where the night starts.

```json
{
  "mount": { "low": -270, "high": 270, "speed": 2, "parked": 180 },
  "rotator": { "low": -200, "high": 200, "speed": 4, "parked": 0 }
}
```

The second file is the night's list, in CSV, and is read from standard input if you don't name it. A row at 0 seconds begins an observation, and its last row ends the exposure.

```text
target,seconds,azimuth,rotator
M81,0,3.54,188.42
M81,900,1.33,183.15
M81,1800,359.10,177.86
```

## The rules
### Choosing a start
A start is the requested direction plus a whole number of turns, within the limits. An axis may touch a limit. The new rule takes a start that finishes the exposure, or if none can, one that lasts longest, and the report says how long. Among those, each axis takes the nearest, and then the lower.

A target that an axis can't face at its first row is "out of reach". It's skipped even if it comes within reach later, and its whole exposure counts as lost.

Between two rows, each axis is taken to turn steadily, by the shorter way. A step of exactly 180° is refused, since it could be either way.

A step is too fast for an axis if its angle is more than the axis's speed times the step's time. Under every rule, tracking ends at the row that begins the first such step, even at 0 s, unless a limit ends it sooner. The exposure counts as interrupted, and the report names the axes that were too slow. A limit that's met at the same time isn't named, since unwinding wouldn't help.

### Planning the whole night
The new rule looks at one exposure at a time, so it may have to unwind between two frames of one target. In this example, that takes 179 s, while the plan goes the long way before the first frame and needs just 1 s between them.

    tmp/which-way --plan demo/telescope.json demo/sequence.csv

An observation has a **sequence break** if it has the same target name as the one before, and either axis, or both, turns more than 180° to its start. Observations that are out of reach are passed over, and interrupted ones count. With `--plan`, the report shows the breaks of all three rules.

The plan keeps the list's order, begins parked, and doesn't turn back to park. Each of these only settles what those above it leave open:

1. Each start lasts as long as any start for that observation can.
2. The night has the fewest sequence breaks.
3. The night has the least total turning time.
4. Where two equal plans first differ, the mount takes the nearer start, and then the lower. If its starts are the same, the rotator does likewise.

The turning saved is the new rule's total less the plan's, so it's negative if avoiding a break took more turning.

Planning takes longer with more observations, and with the square of the number of ways to start one. A run takes about a second for 100,000 observations on the demo telescope, or for 600 with both axes' limits at ±3600°.

### The CSV for the control system
`--csv` prints the new rule's choices, or the plan's if you also give `--plan`.

    tmp/which-way --csv demo/telescope.json demo/night.csv

```text
number,target,mount,rotator,turning,tracking,outcome
1,M42,192.18,10.36,6,1200,finishes
2,M45,-92.9,68.16,146,2700,finishes
3,M81,3.54,188.42,45,2700,finishes
4,M44,-122.93,-164.87,84,1800,finishes
5,M51,50.81,-104.57,81,1800,finishes
```

Each observation has one row, with the report's number and starts, and every line ends in a line feed. A name is quoted just when it holds a comma or a double quote, and its own quotes are doubled. The outcome is `finishes`, `stops` or `out of reach`, and the last has no starts or times.

Times are rounded to the nearest second, with a half going up. But the control system tracks for as long as it's told, so **`tracking` is never rounded up past what's safe.** An exposure that stops is rounded down. So is one that finishes, if an axis would pass a limit in the added time, were it to keep turning as in its last step.

### What the files may hold
- **Numbers are never rounded.** Angles are from -3600° to 3600°, and speeds from 0.001 to 360, with at most six decimal places. Times have at most three, and go up to a million seconds. Anything else is refused, as is an exponent in the list, such as 1.9218e+02.
- **Both files are UTF-8.** Any other byte is refused, even in an ignored column, and the message gives the line of the first.
- **Columns are found by name.** Other columns are ignored, even if their names repeat, but a needed one can't be given twice. Spaces and tabs around a cell are dropped, even inside its quotes. A space outside the quotes is refused.
- **Each line below the header is one row,** unless it's blank, and there has to be at least one. A line with only spaces or commas isn't blank, and is refused. Lines end in LF or CR LF, and the last needs no ending.
- **No cell may hold a line feed or a carriage return,** even in the header or an ignored column. A ditto mark (`"`) opens a quoted cell, so it's refused too. Two on one line make one cell, so that row is refused for being a cell short.
- **A list can't have comments.** A row below the header is refused if its first cell begins with `#` after any white space, quoted or not. A `#` anywhere else is ordinary text.
- **A name loses all white space at its ends,** such as a no-break space, and is refused if nothing is left. Names are then compared exactly.

### Errors
Bad input prints nothing on standard output, and just one of its faults is reported. Lines count from 1, including the header and blank lines. If a needed column is missing, the message names it, gives the first row's line, and lists the first three other names in the header. Each is given once, as it's spelled, with control characters other than a tab escaped.

With any options, the program exits with 0 after a report or a CSV, 2 for bad input, 3 if its output couldn't be written, and 1 if the C function gave an impossible answer. If the C crashes, or answers with an angle beyond ±3600°, it exits with 101 and prints no report.

## Warnings
- **A real target that has moved on, or that curves between rows, can still meet a limit.** A track is taken to be the same however late the telescope gets to it, so set the limits a little inside the real ones.
- **Rows that are too far apart can be read the wrong way round.** A step from 100° to 290° is read as 170° down. Sample closely near the zenith, where real tracks curve sharply.
- **A list that's cut short can't be told from a whole one,** even if the cut is inside its last number. Check that whatever wrote it finished.
- **A first row that's given twice adds an observation,** since an observation may have just one row.
- **A marked target can still be observed.** `#M45` is just a name if `target` isn't the first column, and `//M45` always is. Delete a target's rows to leave it out.
- **Names that only look alike aren't one sequence.** Other capitals, a no-break space inside a name, a zero-width space, a byte-order mark or another way to encode ö all make a different name.
- **The CSV's names keep their control characters, and aren't escaped for spreadsheets,** so `=1+1` stays as it is. Only the report replaces control characters.
- **An exposure of under half a second gets 0 in the CSV,** even though its row says `finishes`.
- **Starts are chosen by the report's times,** so the CSV can go the long way round for a gain that it then rounds away.
- **Turning times and sequence breaks are worked out from where the report's tracking ends.** The CSV's whole seconds can end it up to a second earlier or later, and the proofs about the next turn don't allow for that.

## What's proved
These hold for every telescope and every list. The proofs begin at the numbers and names that are read from the two files, and end at those that go into the report or the CSV. They take the list's tracks at their word, so the warnings above still apply.

- **The files are read faithfully.** Each axis has the file's limits, speed and parked position. Each line that isn't blank is read once, in order, and in an accepted list each of those below the header gives one row. The observations have just those rows' names, times and directions, with every step under half a turn.
- **A good list is never refused.** A row whose cells can be read is accepted just when it names a target, and is at 0 seconds or continues the row before, with the same name, a later time and no opposite direction. Otherwise a UTF-8 list is only refused for having no rows, a comment, a stray carriage return, a needed column twice, or a line or a cell that can't be read, as with an open quote or a number that's out of range.
- **Every rule's starts are sound.** Each faces its target from within the limits, and a target is skipped only if it has no such start. In every millisecond of the tracking time that's given, both axes are within their limits and speeds.
- **Every rule is judged truly.** An early stop is put down to the right axes and the right cause. The telescope is left where its tracks had got to, within a millionth of a degree. The next turning time is the fewest milliseconds from there, and just the real sequence breaks are marked.
- **The old rule's choices are the C function's answers,** when it was asked from where that rule left the telescope.
- **The new rule chooses as described above,** to the millisecond, and never tracks a target for less time than the old rule.
- **The plan is the best by its four priorities,** out of all possible plans. It tracks each target for just as long as the new rule, and has the same starts if the new rule's night is as good.
- **The totals add up.** That covers each rule's column, the interruptions avoided, the extra turning time and the turning saved.
- **The CSV reads back** as the header and one row for each observation, in order, with its number and its name, unless a name begins with a byte-order mark (U+FEFF). Each start lasts as long as any can, and its times and outcome belong to it. The times are rounded as described above, and the whole seconds of tracking are safe.

The new rule's choosing, and working out what comes of a start, are proved never to crash. The other proofs say nothing of a run that does.

## What's checked at run time, or only tested
Nothing is proved about the C function, legacy/shortest_turn.c, which runs in a sandbox. Each of its answers is checked at run time to face the target from within the limits, or to be rightly missing. It's proved that the comparison is refused just when that check fails. That the function takes the shorter turn is only tested.

These are only tested too:
- Text is turned into the right numbers, and the right characters are dropped around a name.
- Comments, cells with line breaks and repeated needed columns are always refused, and other columns are ignored.
- The command passes what it read to the rules, and prints each result in the right place, with the right words and digits.
- The CSV has the same starts as the report, from the rule that you asked for. It has no needless quotes, and its lines end in a line feed alone.
- The CSV is as described when a name begins with a byte-order mark.
- Errors have the right messages, lines, columns and exit codes.

Generated nights are compared with three models that try every start or every plan. They're in src/comparisons.tests, src/plans.tests and src/model.tests, and the last predicts every word of the report and the CSV. To run all the checks, use `stet prove --thorough` and then `stet test --thorough --scripts`.
