# Notes

## Open questions
There are none.

## Rules that must always hold
1. The telescope points where I asked: each chosen position is the requested direction plus a whole number of turns, on the mount and on the rotator.
2. Neither axis is sent past a limit, at the start or for as long as I'm told that tracking can last. For that long, neither has to turn faster than its speed.
3. If any starting choice can finish my exposure, one of those is chosen.
4. If none can, I'm told how long tracking can last, and no other choice would last longer.
5. The telescope never goes the long way round for nothing, such as to avoid a limit that tracking would never reach.
6. A track that crosses 0° or 360° is followed smoothly, and one that could mean either way round is refused.
7. The comparison is fair: the old choices come from the C function, each rule carries on from where it left the telescope, and both are judged in the same way.

## Other rules
- The old rule is the shorter of the turns that end within the limits, so it can only be caught out while tracking.
- An interrupted exposure is given up, and the rest of it is lost. The telescope goes to the next target from where both axes stopped.
- The choice considers one exposure at a time, though another might save turning later in the night.
- Any gain in tracking time, even a millisecond, is worth the long way round. Both rules turn to a target even if they can track it for 0 s.
- Turning doesn't shift a track's times. A track is the same whenever the telescope gets to its start.
- If two choices are equally good and equally near, both rules take the lower position.
- An observation may have just one row. It's a pointing with no exposure, and counts as finished.
- A list with no observations is refused, and so is a target with no name.
- Other columns in the list are ignored, even if their names repeat. A needed column that's given twice is refused.
- An unknown field in the telescope's file is refused.
