# Notes

## Open questions
**Should a space outside a name's quotes be dropped too?** Rule 14 is taken to be about the spaces within a name's cell, so `" M31, core "` is read as `M31, core`. A space before the opening quote or after the closing one isn't valid CSV, so that list is refused, with the row's line.

## Rules that must always hold
1. The telescope points where I asked: each chosen position is the requested direction plus a whole number of turns, on the mount and on the rotator.
2. Neither axis is sent past a limit, at the start or for as long as I'm told that tracking can last. For that long, neither has to turn faster than its speed. That goes for the CSV's whole seconds too, since the control system doesn't stop at a limit by itself.
3. If any starting choice can finish my exposure, one of those is chosen.
4. If none can, I'm told how long tracking can last, and no other choice would last longer.
5. The telescope never goes the long way round for nothing, such as to avoid a limit that tracking would never reach.
6. A track that crosses 0° or 360° is followed smoothly, and one that could mean either way round is refused.
7. The comparison is fair: the old choices come from the C function, each rule carries on from where it left the telescope, and all are judged in the same way.
8. The plan never gives up tracking for anything: it points where I asked, stays within the limits and speeds, and tracks each target for just as long as the new rule does.
9. No other choice of starts that tracks as long has fewer sequence breaks than the plan, or as few and less turning.
10. The plan never goes the long way round for nothing. If the new rule's night is as good, the plan's choices are the same as its.
11. In the CSV, every observation has exactly one row, with just the starts that the report gives it under that rule.
12. A program that reads the CSV gets each target's name back unchanged.
13. If a list is accepted, each line below its header that isn't blank is exactly one row of one observation.
14. Spaces of any kind around a name never change an answer.
15. An error names only lines and columns that are really in my file.

## Other rules
- The old rule is the shorter of the turns that end within the limits, so it can only be caught out while tracking.
- An interrupted exposure is given up, and the rest of it is lost. The telescope goes to the next target from where both axes stopped.
- The new rule considers one exposure at a time, though another start might save turning later in the night. Only the plan, which `--plan` adds, looks ahead.
- Any gain in tracking time, even a millisecond, is worth the long way round. Every rule turns to a target even if it can track it for 0 s.
- Turning doesn't shift a track's times. A track is the same whenever the telescope gets to its start.
- If two choices are equally good and equally near, every rule takes the lower position.
- An observation has a sequence break if it has exactly the same target name as the one before, and either axis turns more than 180° to its start. Those that are out of reach are passed over, and interrupted ones count.
- The plan puts tracking first, then the fewest sequence breaks, and then the least turning, with no turn back to park. Of two equal plans, it takes the one that's nearer where they first differ, judging by the mount before the rotator.
- The plan adds up turning times as the report shows them, each rounded up to a millisecond. Saving one millisecond is reason enough for another start.
- The CSV's times are rounded from the report's, so a turn of 2.4995 s is 2.5 s there and 3 in the CSV. The next turn is still timed from where the report's tracking ends.
- A name in the CSV is as it was read, without the white space around it. Its control characters are kept, though the report replaces them.
- The C function is still asked with `--csv`, so an impossible answer from it stops the CSV as it does the report.
- An observation may have just one row. It's a pointing with no exposure, and counts as finished.
- A list with no observations is refused, and so is a target with no name.
- Other columns in the list are ignored, even if their names repeat. A needed column that's given twice is refused.
- An unknown field in the telescope's file is refused.
