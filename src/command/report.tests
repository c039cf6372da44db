// The report on the old rule and the new one.
import server/scenarios
import ../axes { Axis }
import ../helpers { narrow_mount }
import ../telescopes { Telescope }
import ./runs { expect_output }

test "a track near the zenith stops where the mount can't keep up" with scenarios {
  list = """
    target,seconds,azimuth,rotator
    Zenith,0,90.68,-87.99
    Zenith,590,144.66,-35.32
    Zenith,600,180,0
    Zenith,1200,269.32,87.99

    """
  expect_output("", list, """
    #  Target  Exposure  Rule   Mount  Rotator  Turning  Tracking
    1  Zenith    1200 s  old   90.68°  -87.99°  44.66 s  stops after 590 s, too fast for the mount
                         new   90.68°  -87.99°  44.66 s  stops after 590 s, too fast for the mount

                   Old rule  New rule
    Finished              0         0
    Interrupted           1         1
    Out of reach          0         0
    Exposure lost     610 s     610 s
    Turning         44.66 s   44.66 s

    Interruptions avoided: 0
    Extra turning time: 0 s

    """)
}

test "a step at just an axis's speed is fine, and a millionth of a degree more isn't"
    with scenarios {
  list = """
    target,seconds,azimuth,rotator
    Exact,0,350,0
    Exact,10,10,40
    Over,0,10,40
    Over,10,349.999999,40
    Next,0,20,40

    """
  expect_output("", list, """
    #  Target  Exposure  Rule  Mount  Rotator  Turning  Tracking
    1  Exact       10 s  old    -10°       0°     95 s  finishes
                         new    -10°       0°     95 s  finishes
    2  Over        10 s  old     10°      40°      0 s  stops after 0 s, too fast for the mount
                         new     10°      40°      0 s  stops after 0 s, too fast for the mount
    3  Next         0 s  old     20°      40°      5 s  finishes
                         new     20°      40°      5 s  finishes

                   Old rule  New rule
    Finished              2         2
    Interrupted           1         1
    Out of reach          0         0
    Exposure lost      10 s      10 s
    Turning           100 s     100 s

    Interruptions avoided: 0
    Extra turning time: 0 s

    """)
}

test "the axes that the first such step is too fast for are named" with scenarios {
  list = """
    target,seconds,azimuth,rotator
    Spin,0,180,0
    Spin,100,190,10
    Spin,110,191,51
    Spin,111,200,51
    Both,0,200,10
    Both,60,201,11
    Both,61,198,6

    """
  expect_output("", list, """
    #  Target  Exposure  Rule  Mount  Rotator  Turning  Tracking
    1  Spin       111 s  old    180°       0°      0 s  stops after 100 s, too fast for the rotator
                         new    180°       0°      0 s  stops after 100 s, too fast for the rotator
    2  Both        61 s  old    200°      10°      5 s  stops after 60 s, too fast for both axes
                         new    200°      10°      5 s  stops after 60 s, too fast for both axes

                   Old rule  New rule
    Finished              0         0
    Interrupted           2         2
    Out of reach          0         0
    Exposure lost      12 s      12 s
    Turning             5 s       5 s

    Interruptions avoided: 0
    Extra turning time: 0 s

    """)
}

test "a limit that's met before a step that's too fast is still avoided" with scenarios {
  list = """
    target,seconds,azimuth,rotator
    Early,0,260,0
    Early,600,280,0
    Early,610,310,0
    Early,900,320,0

    """
  expect_output("", list, """
    #  Target  Exposure  Rule  Mount  Rotator  Turning  Tracking
    1  Early      900 s  old    260°       0°     40 s  stops after 300 s, at the mount's limit
                         new   -100°       0°    140 s  stops after 600 s, too fast for the mount

                   Old rule  New rule
    Finished              0         0
    Interrupted           1         1
    Out of reach          0         0
    Exposure lost     600 s     300 s
    Turning            40 s     140 s

    Interruptions avoided: 0
    Extra turning time: 100 s

    """)
}

test "the long way isn't taken to avoid a limit that tracking would never reach" with scenarios {
  list = """
    target,seconds,azimuth,rotator
    Late,0,230,0
    Late,300,235,0
    Late,310,265,0
    Late,900,290,0
    Next,0,245,0

    """
  expect_output("", list, """
    #  Target  Exposure  Rule  Mount  Rotator  Turning  Tracking
    1  Late       900 s  old    230°       0°     25 s  stops after 300 s, too fast for the mount
                         new    230°       0°     25 s  stops after 300 s, too fast for the mount
    2  Next         0 s  old    245°       0°      5 s  finishes
                         new    245°       0°      5 s  finishes

                   Old rule  New rule
    Finished              1         1
    Interrupted           1         1
    Out of reach          0         0
    Exposure lost     600 s     600 s
    Turning            30 s      30 s

    Interruptions avoided: 0
    Extra turning time: 0 s

    """)
}

test "only the speed is named if a limit is met at the same time" with scenarios {
  list = """
    target,seconds,azimuth,rotator
    Tie,0,260,0
    Tie,600,270,0
    Tie,610,271,50

    """
  expect_output("", list, """
    #  Target  Exposure  Rule  Mount  Rotator  Turning  Tracking
    1  Tie        610 s  old    260°       0°     40 s  stops after 600 s, too fast for the rotator
                         new    260°       0°     40 s  stops after 600 s, too fast for the rotator

                   Old rule  New rule
    Finished              0         0
    Interrupted           1         1
    Out of reach          0         0
    Exposure lost      10 s      10 s
    Turning            40 s      40 s

    Interruptions avoided: 0
    Extra turning time: 0 s

    """)
}

test "a large step is taken the shorter way, and a list needs no final line break" with scenarios {
  list = """
    target,seconds,azimuth,rotator
    Coarse,0,100,0
    Coarse,7200,290,0
    """
  expect_output("", list, """
    #  Target  Exposure  Rule  Mount  Rotator  Turning  Tracking
    1  Coarse    7200 s  old    100°       0°     40 s  finishes
                         new    100°       0°     40 s  finishes

                   Old rule  New rule
    Finished              1         1
    Interrupted           0         0
    Out of reach          0         0
    Exposure lost       0 s       0 s
    Turning            40 s      40 s

    Interruptions avoided: 0
    Extra turning time: 0 s

    """)
}

test "both limits are named, and the next turn begins there, past a target that's out of reach"
    with scenarios {
  list = """
    target,seconds,azimuth,rotator
    Both,0,290,90
    Both,100,310,110
    Gap,0,330,0
    Gap,60,299,0
    Back,0,280,80
    Back,60,281,81

    """
  report = """
    #  Target  Exposure  Rule  Mount  Rotator  Turning  Tracking
    1  Both       100 s  old    290°      90°     55 s  stops after 50 s, at both limits
                         new    290°      90°     55 s  stops after 50 s, at both limits
    2  Gap         60 s  old       -        -        -  out of reach
                         new       -        -        -  out of reach
    3  Back        60 s  old    280°      80°     10 s  finishes
                         new    280°      80°     10 s  finishes

                   Old rule  New rule
    Finished              1         1
    Interrupted           1         1
    Out of reach          1         1
    Exposure lost     110 s     110 s
    Turning            65 s      65 s

    Interruptions avoided: 0
    Extra turning time: 0 s

    """
  on = Telescope { ..narrow_mount, rotator: Axis { low: -100, high: 100, speed: 4 } }
  expect_output("", list, report, on)
}

test "avoiding an interruption can take less turning over the night" with scenarios {
  list = """
    target,seconds,azimuth,rotator
    A,0,180,0
    A,100,280,0
    B,0,0,0

    """
  report = """
    #  Target  Exposure  Rule  Mount  Rotator  Turning  Tracking
    1  A          100 s  old    180°       0°     85 s  stops after 90 s, at the mount's limit
                         new   -180°       0°     95 s  finishes (interruption avoided)
    2  B            0 s  old      0°       0°    135 s  finishes
                         new      0°       0°     40 s  finishes

                   Old rule  New rule
    Finished              1         2
    Interrupted           1         0
    Out of reach          0         0
    Exposure lost      10 s       0 s
    Turning           220 s     135 s

    Interruptions avoided: 1
    Extra turning time: -85 s

    """
  expect_output("", list, report, parked: 10)
}
