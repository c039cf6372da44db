// The report with --plan.
import server/scenarios
import ../axes { Axis }
import ../helpers { telescope }
import ../telescopes { Telescope }
import ./runs { expect_output }

test "the plan takes a longer turn that saves more later" with scenarios {
  list = """
    target,seconds,azimuth,rotator
    A,0,20,0
    A,600,22,0
    B,0,192,0
    B,600,195,0
    C,0,200,0
    D,0,300,0
    D,600,302,0

    """
  report = """
    #  Target  Exposure  Rule  Mount  Rotator  Turning  Tracking
    1  A          600 s  old     20°       0°     80 s  finishes
                         new     20°       0°     80 s  finishes
                         plan    20°       0°     80 s  finishes
    2  B          600 s  old    192°       0°     85 s  finishes
                         new    192°       0°     85 s  finishes
                         plan  -168°       0°     95 s  finishes
    3  C            0 s  old    200°       0°    2.5 s  finishes
                         new    200°       0°    2.5 s  finishes
                         plan  -160°       0°    2.5 s  finishes
    4  D          600 s  old    -60°       0°    130 s  finishes
                         new    -60°       0°    130 s  finishes
                         plan   -60°       0°     50 s  finishes

                     Old rule  New rule     Plan
    Finished                4         4        4
    Interrupted             0         0        0
    Out of reach            0         0        0
    Exposure lost         0 s       0 s      0 s
    Turning           297.5 s   297.5 s  227.5 s
    Sequence breaks         0         0        0

    Interruptions avoided: 0
    Extra turning time: 0 s
    Turning saved by the plan: 70 s

    """
  expect_output("--plan", list, report)
}

test "the plan unwinds before a sequence, and the turning saved is negative" with scenarios {
  list = """
    target,seconds,azimuth,rotator
    WASP-12,0,250,0
    WASP-12,600,260,0
    WASP-12,0,262,0
    WASP-12,600,275,0

    """
  report = """
    #  Target   Exposure  Rule  Mount  Rotator  Turning  Tracking
    1  WASP-12     600 s  old    250°       0°      5 s  finishes
                          new    250°       0°      5 s  finishes
                          plan  -110°       0°    185 s  finishes
    2  WASP-12     600 s  old    262°       0°      1 s  stops after 369.23 s, at the mount's limit
                          new    -98°       0°    179 s  finishes (interruption avoided) (sequence break)
                          plan   -98°       0°      1 s  finishes (interruption avoided)

                     Old rule  New rule   Plan
    Finished                1         2      2
    Interrupted             1         0      0
    Out of reach            0         0      0
    Exposure lost    230.77 s       0 s    0 s
    Turning               6 s     184 s  186 s
    Sequence breaks         0         1      0

    Interruptions avoided: 1
    Extra turning time: 178 s
    Turning saved by the plan: -2 s

    """
  expect_output("--plan", list, report, parked: 260)
}

test "a sequence break that only lost tracking would avoid is kept" with scenarios {
  list = """
    target,seconds,azimuth,rotator
    M3,0,80,150
    M3,600,80,170
    M3,0,80,170
    M3,600,80,190
    M3,0,80,190
    M3,600,80,210

    """
  report = """
    #  Target  Exposure  Rule  Mount  Rotator  Turning  Tracking
    1  M3         600 s  old     80°     150°     50 s  finishes
                         new     80°     150°     50 s  finishes
                         plan    80°     150°     50 s  finishes
    2  M3         600 s  old     80°     170°      0 s  finishes
                         new     80°     170°      0 s  finishes
                         plan    80°     170°      0 s  finishes
    3  M3         600 s  old     80°     190°      0 s  stops after 300 s, at the rotator's limit
                         new     80°    -170°     90 s  finishes (interruption avoided) (sequence break)
                         plan    80°    -170°     90 s  finishes (interruption avoided) (sequence break)

                     Old rule  New rule   Plan
    Finished                2         3      3
    Interrupted             1         0      0
    Out of reach            0         0      0
    Exposure lost       300 s       0 s    0 s
    Turning              50 s     140 s  140 s
    Sequence breaks         0         1      1

    Interruptions avoided: 1
    Extra turning time: 90 s
    Turning saved by the plan: 0 s

    """
  expect_output("--plan", list, report)
}

test "the plan's rotator goes the long way while the mount is turning" with scenarios {
  list = """
    target,seconds,azimuth,rotator
    A,0,0,190
    A,600,0,190
    B,0,10,150
    B,600,10,150
    C,0,170,190
    C,600,170,190

    """
  report = """
    #  Target  Exposure  Rule  Mount  Rotator  Turning  Tracking
    1  A          600 s  old      0°    -170°     90 s  finishes
                         new      0°    -170°     90 s  finishes
                         plan     0°     190°     90 s  finishes
    2  B          600 s  old     10°     150°     80 s  finishes
                         new     10°     150°     80 s  finishes
                         plan    10°     150°     10 s  finishes
    3  C          600 s  old    170°     190°     80 s  finishes
                         new    170°     190°     80 s  finishes
                         plan   170°     190°     80 s  finishes

                     Old rule  New rule   Plan
    Finished                3         3      3
    Interrupted             0         0      0
    Out of reach            0         0      0
    Exposure lost         0 s       0 s    0 s
    Turning             250 s     250 s  180 s
    Sequence breaks         0         0      0

    Interruptions avoided: 0
    Extra turning time: 0 s
    Turning saved by the plan: 70 s

    """
  expect_output("--plan", list, report)
}

test "a sequence carries on past a target that's out of reach" with scenarios {
  list = """
    target,seconds,azimuth,rotator
    M45,0,260,0
    M45,600,268,0
    Far,0,100,150
    Far,300,101,150
    M45,0,268,0
    M45,600,276,0

    """
  report = """
    #  Target  Exposure  Rule  Mount  Rotator  Turning  Tracking
    1  M45        600 s  old    260°       0°     40 s  finishes
                         new    260°       0°     40 s  finishes
                         plan  -100°       0°    140 s  finishes
    2  Far        300 s  old       -        -        -  out of reach
                         new       -        -        -  out of reach
                         plan      -        -        -  out of reach
    3  M45        600 s  old    268°       0°      0 s  stops after 150 s, at the mount's limit
                         new    -92°       0°    180 s  finishes (interruption avoided) (sequence break)
                         plan   -92°       0°      0 s  finishes (interruption avoided)

                     Old rule  New rule   Plan
    Finished                1         2      2
    Interrupted             1         0      0
    Out of reach            1         1      1
    Exposure lost       750 s     300 s  300 s
    Turning              40 s     220 s  140 s
    Sequence breaks         0         1      0

    Interruptions avoided: 1
    Extra turning time: 180 s
    Turning saved by the plan: 80 s

    """
  on = Telescope { ..telescope, rotator: Axis { low: -100, high: 100, speed: 4 } }
  expect_output("--plan", list, report, on)
}

test "the plan looks past interrupted exposures, and tracks them for as long" with scenarios {
  list = """
    target,seconds,azimuth,rotator
    A,0,20,0
    Fast,0,190,0
    Fast,300,195,0
    Fast,310,290,0
    B,0,300,0
    Long,0,300,170
    Long,1000,300,50
    Long,2000,300,290
    Long,3000,300,170
    Long,4000,300,140
    C,0,300,150

    """
  report = """
    #  Target  Exposure  Rule  Mount  Rotator  Turning  Tracking
    1  A            0 s  old     20°       0°     80 s  finishes
                         new     20°       0°     80 s  finishes
                         plan    20°       0°     80 s  finishes
    2  Fast       310 s  old    190°       0°     85 s  stops after 300 s, too fast for the mount
                         new    190°       0°     85 s  stops after 300 s, too fast for the mount
                         plan  -170°       0°     95 s  stops after 300 s, too fast for the mount
    3  B            0 s  old    -60°       0°  127.5 s  finishes
                         new    -60°       0°  127.5 s  finishes
                         plan   -60°       0°   52.5 s  finishes
    4  Long      4000 s  old    -60°     170°   42.5 s  stops after 3333.333 s, at the rotator's limit
                         new    -60°     170°   42.5 s  stops after 3333.333 s, at the rotator's limit
                         plan   -60°     170°   42.5 s  stops after 3333.333 s, at the rotator's limit
    5  C            0 s  old    -60°     150°   87.5 s  finishes
                         new    -60°     150°   87.5 s  finishes
                         plan   -60°     150°   87.5 s  finishes

                      Old rule   New rule       Plan
    Finished                 3          3          3
    Interrupted              2          2          2
    Out of reach             0          0          0
    Exposure lost    676.667 s  676.667 s  676.667 s
    Turning            422.5 s    422.5 s    357.5 s
    Sequence breaks          0          0          0

    Interruptions avoided: 0
    Extra turning time: 0 s
    Turning saved by the plan: 65 s

    """
  expect_output("--plan", list, report)
}

test "a turn of exactly 180° isn't a break, and a millionth of a degree more is" with scenarios {
  list = """
    target,seconds,azimuth,rotator
    X,0,0,0
    X,0,180,0
    X,0,0.000001,0
    Y,0,0,0
    Y,0,180,0

    """
  report = """
    #  Target  Exposure  Rule      Mount  Rotator   Turning  Tracking
    1  X            0 s  old          0°       0°       0 s  finishes
                         new          0°       0°       0 s  finishes
                         plan         0°       0°       0 s  finishes
    2  X            0 s  old       -180°       0°      90 s  finishes
                         new       -180°       0°      90 s  finishes
                         plan       180°       0°      90 s  finishes
    3  X            0 s  old   0.000001°       0°  90.001 s  finishes (sequence break)
                         new   0.000001°       0°  90.001 s  finishes (sequence break)
                         plan  0.000001°       0°      90 s  finishes
    4  Y            0 s  old          0°       0°   0.001 s  finishes
                         new          0°       0°   0.001 s  finishes
                         plan         0°       0°   0.001 s  finishes
    5  Y            0 s  old       -180°       0°      90 s  finishes
                         new       -180°       0°      90 s  finishes
                         plan      -180°       0°      90 s  finishes

                      Old rule   New rule       Plan
    Finished                 5          5          5
    Interrupted              0          0          0
    Out of reach             0          0          0
    Exposure lost          0 s        0 s        0 s
    Turning          270.002 s  270.002 s  270.001 s
    Sequence breaks          1          1          0

    Interruptions avoided: 0
    Extra turning time: 0 s
    Turning saved by the plan: 0.001 s

    """
  expect_output("--plan", list, report, parked: 0)
}
