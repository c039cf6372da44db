# Notes

## Rules that must always hold
1. The telescope points where I asked: under every rule, each chosen position is the requested direction plus a whole number of turns, on the mount and on the rotator.
2. Under every rule, neither axis is sent past a limit, at the start or for as long as I'm told that tracking can last. For that long, neither has to turn faster than its speed. That goes for the CSV's whole seconds too, since the control system doesn't stop at a limit by itself.
3. Neither the new rule nor the plan gives up tracking for anything, so they track each target for just as long. If any starting choice can finish my exposure, one of those is chosen. If none can, I'm told how long tracking can last, and no other choice would last longer.
4. The telescope never goes the long way round for nothing, such as to avoid a limit that tracking would never reach. So if the new rule's night is as good as the plan's, their choices are the same.
5. A track that crosses 0° or 360° is followed smoothly, and one that could mean either way round is refused.
6. The comparison is fair: the old choices come from the C function, each rule carries on from where it left the telescope, and all are judged in the same way.
7. No other choice of starts that tracks as long has fewer sequence breaks than the plan, or as few and less turning.
8. In the CSV, every observation has exactly one row, with just the starts that the report gives it under that rule. A program that reads it gets each target's name back unchanged.
9. If a list is accepted, each line below its header that isn't blank is exactly one row of one observation.
10. Spaces of any kind around a name, within its cell, never change an answer.
11. An error names only lines and columns that are really in my file.

## Other rules
- The old rule is the shorter of the turns that end within the limits, so it can only be caught out while tracking. If two are as short, it takes the lower position.
- An interrupted exposure is given up, and the rest of it is lost. The telescope goes to the next target from where both axes stopped.
- Any gain in tracking time, even a millisecond, is worth the long way round. Every rule turns to a target even if it can track it for 0 s.
- The plan adds up turning times as the report shows them, each rounded up to a millisecond. Saving one millisecond is reason enough for another start.
- The CSV's times are rounded from the report's, so a turn of 2.4995 s is 2.5 s there and 3 in the CSV.
- An observation with just one row is a pointing with no exposure, and counts as finished.
- An unknown field in the telescope's file is refused.
