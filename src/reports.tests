import ./comparisons { compare }
import ./helpers { narrow_rotator, observation_of, telescope }
import ./observations { Observation }
import ./telescopes { Pose }

const parked = Pose { mount: 240, rotator: 0 }

test "each kind of outcome is shown and added up" {
  night = [
    observation_of([250, 280], [0, 0]),
    observation_of([0, 0], [180, 180]),
    observation_of([260.5, 262.5], [80, 120]),
    observation_of([0], [0]),
  ]
  expect report(compare(narrow_rotator, parked, night)) == """
    #  Target  Exposure  Rule   Mount  Rotator  Turning  Tracking
    1  Vega       100 s  old     250°       0°      5 s  stops after 66.666 s, at the mount's limit
                         new    -110°       0°    175 s  finishes (interruption avoided)
    2  Vega       100 s  old        -        -        -  out of reach
                         new        -        -        -  out of reach
    3  Vega       100 s  old   260.5°      80°     20 s  stops after 25 s, at the rotator's limit
                         new   -99.5°      80°     20 s  stops after 25 s, at the rotator's limit
    4  Vega         0 s  old       0°       0°  130.5 s  finishes
                         new       0°       0°   49.5 s  finishes

                    Old rule  New rule
    Finished               1         2
    Interrupted            2         1
    Out of reach           1         1
    Exposure lost  208.334 s     175 s
    Turning          155.5 s   244.5 s

    Interruptions avoided: 1
    Extra turning time: 89 s

    """
}

test "both limits are named if the two axes reach them together" {
  night = [observation_of([260, 280], [190, 210])]
  text = report(compare(telescope, Pose { mount: 240, rotator: 170 }, night))
  expect text.contains("stops after 50 s, at both limits\n")
}

test "the extra turning time is negative if the new rule turns less" {
  night = [observation_of([180, 280], [0, 0]), observation_of([0], [0])]
  text = report(compare(telescope, Pose { mount: 10, rotator: 0 }, night))
  expect text.ends_with("Extra turning time: -85 s\n")
}

test "a target's name can't break the table or drive the terminal" {
  night = [Observation { ..observation_of([0], [0]), target: "a\n\x1b[2J" }]
  expect report(compare(telescope, parked, night)).contains("1  a\u{fffd}\u{fffd}[2J  ")
}
