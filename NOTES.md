# Notes

## Open questions
The first two can give an operator a "finishes" that won't come true. The examples use demo/telescope.json.

- **Should there be a limit on the step between two rows?** Here anything but exactly 180° is taken the shorter way. A mount that really turns up from 100° to 290° in one step is taken to turn down, and "finishes" from a start that would meet its limit. Steps of over 90°, say, could be refused.
- **Should a list have to show that it's complete?** Here one that's cut short, as when the program that writes it dies, is usually read as a shorter night. Its last exposure is then planned from a part of its track, or from a part of its last number. Requiring a final line break would catch the second, but would refuse some valid CSV.
- **Does the old function know the limits?** SPEC.md says that it "always takes the shorter turn". Here that's the shorter of the turns that end within the limits, so it can only be caught out while tracking. If the real one also turns into a limit, the report understates the interruptions avoided. In the demo, the old rule goes the long way for that reason to reach M81 and M51.
- **What happens after an interruption?** Here the exposure is given up, and the telescope goes to the next target from where both axes stopped. If the operators unwind and resume, the old rule costs more turning than the report says.
- **Should the choice look ahead to later targets?** Here it considers one exposure at a time. That never costs an exposure, but another choice might save turning later in the night.
- **How much tracking is worth going the long way for?** Here a millisecond is, so the new rule may turn for 110 s more to lengthen an exposure that's interrupted anyway. Both rules also turn to a target that they can track for 0 s. There could be a least gain.
- **Does a longer turn delay the exposure?** Here a track is the same whenever the telescope gets to its start. If tracks are worked out for fixed times of night, the target will have moved on after a long turn, and only a margin in the limits allows for that.

## Rules that must always hold
1. The telescope points where I asked: each chosen position is the requested direction plus a whole number of turns, on the mount and on the rotator.
2. Neither axis is sent past a limit, at the start or for as long as I'm told that tracking can last. For that long, neither has to turn faster than its speed.
3. If any starting choice can finish my exposure, one of those is chosen.
4. If none can, I'm told how long tracking can last, and no other choice would last longer.
5. The telescope never goes the long way round for nothing, such as to avoid a limit that tracking would never reach.
6. A track that crosses 0° or 360° is followed smoothly, and one that could mean either way round is refused.
7. The comparison is fair: the old choices come from the C function, each rule carries on from where it left the telescope, and both are judged in the same way.

## Other rules
- If two choices are equally good and equally near, both rules take the lower position.
- An observation may have just one row. It's a pointing with no exposure, and counts as finished.
- A list with no observations is refused, and so is a target with no name.
- Other columns in the list are ignored, even if their names repeat. A needed column that's given twice is refused.
- An unknown field in the telescope's file is refused.
