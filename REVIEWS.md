# Reviews

## 2027-01-09, of 8991b19: no bug found

### What was tried, on the built program
- About 8,000 random nights against a new model in exact fractions, which tries every start and every plan. They had ties, odd speeds, limits at ±3600° and targets out of reach. The report and the CSV agreed with it, both with and without `--plan`.
- 15,000 lists with odd names, quotes, line endings, byte-order marks and repeated columns. Each name came back as NOTES.md says, and each bad row was refused with its own line number. Damaged and shortened copies of the good lists caused no panic.
- Numbers at and past each bound, odd JSON, swapped arguments, a list given twice, the CSV piped back in, links, a slow pipe, closed input and output, and 30 runs at once.
- A track of a million rows, 100,000 observations, and 100,000 columns each took under a second. `--plan` on 10,000 observations with the widest limits took 17 s, which is in line with README.md.

### Gaps for the owner to decide
None of these is counted as a bug. Rows are `target,seconds,azimuth,rotator`, on demo/telescope.json.

You accepted the first three when an operator still read each start. With `--csv` they go straight to the control system, with exit code 0 and no warning.

1. **Rows that are too far apart can send the mount into its limit.** For a target that really turns up from 100° to 290°, `A,0,100,0` and `A,600,290,0` give `1,A,100,0,40,600,finishes`. The mount would meet 270° after about 537 s. With a row between them, the start is -260°. Should very large steps be refused with `--csv`?
2. **No margin is left for a late start.** `A,0,250,0` and `A,600,270,0` give `1,A,250,0,35,600,finishes`, which ends just at the limit. If the 35 s of turning, or an earlier long way round, makes the exposure late, the real target is past it. Are the limits in your file far enough inside the real ones?
3. **A list that's cut short is loaded as a whole night.** The first six lines of demo/night.csv give `2,M45,267.1,68.16,34,900,finishes` and no more rows. M45 needs 2700 s, from -92.9°. Should a list have to mark its end?
4. **`tracking` isn't always the nearest second, as the ticket asks.** This is the open question in NOTES.md. With the mount's limits at 0° and 270°, `A,0,250,0` and `A,100,280,0` give 66 for 66.666 s. That's the safe choice, since 67 would pass the limit.
5. **Rounding up tracks past the end of the list, on a guess.** `A,0,260,0`, `A,100,270,0` and `A,100.5,270,0` give 101, with the mount at its limit, because its last step was still. Always rounding down would need no guess.
6. **A row can say `finishes` and track for less than the exposure.** `A,0,180,0` and `A,0.4,180,0` give 0 s, as the ticket asks, so that frame isn't tracked at all.
7. **The next turn is judged from where the report's tracking ends, and not the CSV's.** `A,0,20.8,0`, `A,10.4,10.4,0` and `A,0,190.4,0` track for 10 s in the CSV. That leaves the mount at 10.8°, so the next turn is 180.4°, though the report counts no sequence break.
8. **A name reaches the CSV with its control characters, and `=1+1` isn't escaped.** That's as the ticket asks, but it matters if the CSV is shown in a terminal or a spreadsheet. Spaces and tabs around a name are dropped, even inside quotes, so `" M42 "` comes back as `M42`.

### Also noticed
- A list that isn't UTF-8 is refused, even if the only such byte is a Latin-1 `°` in an ignored column. The message is clear, but has no line number.
- Without its .foreign folder, the program says what's missing, and exits with 2, the code for bad input.

## 2027-01-09, second review, of 99ec255: no bug found

### What was tried, on the built program
This looked where the review above didn't.

- 1,000 nights of real sky tracks, from seven latitudes, with passes near the zenith and long sequences of frames. They had 200,000 observations in all, and up to 468 in a night, which is too many to try every plan. Both CSVs agreed with a new exact model that searches forward, as did the plan's breaks and turning in the report.
- The same nights, changed in ways that shouldn't matter. Adding whole turns to any row changed neither CSV. Swapping the two axes, or mirroring every angle, changed none of the plan's totals.
- About 6,000 ways to spell a number, in both files, with signs, exponents, long runs of zeros, and values that would wrap at 32, 64 or 128 bits. Each was read exactly or refused.
- Lists as people and spreadsheets leave them: ditto marks, rows commented out, repeated rows and headers, semicolons, UTF-16, and names that only look alike.
- Misspelled options, a list replaced during a run, a terminal and non-blocking pipes, signals, pausing and resuming, and output that's cut off part way. No run that lost output exited with 0.
- A million repeated column names, a track of three million rows, a 10 MB name, and a million-row track planned with the widest limits each took under a second. The `--plan` report on a million observations took 7 s.

### More gaps for the owner to decide
None of these is counted as a bug, and each exits with 0 and no warning. They're numbered on from those above, with rows and the telescope as there.

9. **Ditto marks in an ignored column can drop rows.** Add a fifth column, `note`, and the rows `M45,0,267.1,68.16,clear`, `M45,900,269.23,68.33,"` and `M45,2700,273.07,68.14,"`. That gives `1,M45,267.1,68.16,44,900,finishes`, though M45 needs 2700 s, from -92.9°. It's valid CSV, in which the last row is part of a quoted note. Should a cell with a line break be refused?
10. **Rows that are commented out are still observed.** `#M45,0,267.1,68.16` and `#M45,900,269,68` give `1,#M45,267.1,68.16,44,900,finishes`. Nothing says that a list may have comments, but should such a name be refused?
11. **A first row that's given twice adds an observation,** though any other repeated row is refused. `A,0,250,0` twice and then `A,600,280,0` give `1,A,250,0,35,0,finishes` and `2,A,-110,0,180,600,finishes`. That's 70 s more turning than with the row once, and every later number is one higher. NOTES.md allows an observation of one row, so this can't be told from one.
12. **Names that only look alike aren't one sequence.** In demo/sequence.csv, put a no-break space after the second frame's name, as pasting from a web page can, and park the mount at 260°. The plan then unwinds for 179 s between the frames, where it took 1 s, and counts no break. The two ways to encode the ö in Boötes are different names too.
13. **The CSV can go the long way round for a gain that it then rounds away.** `A,0,260,0`, `A,600,270,0` and `A,600.4,270.01,0` give `1,A,-100,0,140,600,finishes`. Starting at 260° would track for the same 600 s, after 40 s of turning. The ticket says that rounding changes no start, so rule 5 in NOTES.md holds of the report's times, and not of the CSV's.

### Also noticed
- Under a small limit on file size, such as `ulimit -f 100`, even the demo panics with 101 at its first call of the C, and wrongly blames "too many open files". It prints no CSV. A limit of 1 MB is enough.
- If a header repeats a name and also lacks a needed column, the message names columns that aren't in the file. `x,x,target,seconds,azimuth` gives "no field matches '1 x' or '2 x'".
