// These tests run the real main on a simulated machine.

import server/scenarios { CommandResult, run_command, write_file }
import ./angles { Angle }
import ./axes { Axis }
import ./helpers { narrow_mount, telescope }
import ./model
import ./old_rule { OldRule }
import ./telescopes { Pose, Telescope }

const demo_telescope: Str = embed "../demo/telescope.json"
const demo_night: Str = embed "../demo/night.csv"
const demo_report: Str = embed "../demo/report.txt"
const demo_plan: Str = embed "../demo/plan.txt"
const demo_choices: Str = embed "../demo/choices.csv"

fn with_tool(scene: fn()) {
  files = [("telescope", demo_telescope), ("night", demo_night)]
  scenarios.run(main, autostart: false, files: files.map(x => (x.0, x.1.bytes)), scene)
}

fn refusal(message: Str) -> CommandResult {
  CommandResult { exit_code: 2, stderr: "which-way: {message}\n" }
}

test "the list is read from a file or from standard input" with scenarios {
  with_tool(() => {
    expect run_command("telescope night") == CommandResult { stdout: demo_report }
    expect run_command("telescope", input: demo_night) == CommandResult { stdout: demo_report }
  })
}

test "--plan may come before, between or after the files" with scenarios {
  arguments = each("--plan telescope night", "telescope --plan night", "telescope night --plan")
  with_tool(() => {
    expect run_command(arguments) == CommandResult { stdout: demo_plan }
  })
}

fn axis_entry(axis: Axis, parked: Angle) -> Text {
  "\{\"low\": {axis.low}, \"high\": {axis.high}, \"speed\": {axis.speed}, \"parked\": {parked}}"
}

fn description_of(on: Telescope, parked: Pose) -> Text {
  mount = axis_entry(on.mount, parked.mount)
  "\{\"mount\": {mount}, \"rotator\": {axis_entry(on.rotator, parked.rotator)}}"
}

// Expects the command to print just this, and to exit with 0. `parked` is where the mount begins.
fn expect_output(
  options: Str,
  list: Str,
  stdout: Str,
  on: Telescope = telescope,
  parked: Angle = 180,
) {
  with_tool(() => {
    write_file("described", description_of(on, Pose { mount: parked, rotator: 0 }))
    expect run_command("described {options}", input: list) == CommandResult { stdout }
  })
}

test "a track near the zenith stops where the mount can't keep up" with scenarios {
  list = """
    target,seconds,azimuth,rotator
    Zenith,0,90.68,-87.99
    Zenith,590,144.66,-35.32
    Zenith,600,180,0
    Zenith,1200,269.32,87.99

    """
  expect_output("", list, """
    #  Target  Exposure  Rule   Mount  Rotator  Turning  Tracking
    1  Zenith    1200 s  old   90.68°  -87.99°  44.66 s  stops after 590 s, too fast for the mount
                         new   90.68°  -87.99°  44.66 s  stops after 590 s, too fast for the mount

                   Old rule  New rule
    Finished              0         0
    Interrupted           1         1
    Out of reach          0         0
    Exposure lost     610 s     610 s
    Turning         44.66 s   44.66 s

    Interruptions avoided: 0
    Extra turning time: 0 s

    """)
}

test "a step at just an axis's speed is fine, and a millionth of a degree more isn't"
    with scenarios {
  list = """
    target,seconds,azimuth,rotator
    Exact,0,350,0
    Exact,10,10,40
    Over,0,10,40
    Over,10,349.999999,40
    Next,0,20,40

    """
  expect_output("", list, """
    #  Target  Exposure  Rule  Mount  Rotator  Turning  Tracking
    1  Exact       10 s  old    -10°       0°     95 s  finishes
                         new    -10°       0°     95 s  finishes
    2  Over        10 s  old     10°      40°      0 s  stops after 0 s, too fast for the mount
                         new     10°      40°      0 s  stops after 0 s, too fast for the mount
    3  Next         0 s  old     20°      40°      5 s  finishes
                         new     20°      40°      5 s  finishes

                   Old rule  New rule
    Finished              2         2
    Interrupted           1         1
    Out of reach          0         0
    Exposure lost      10 s      10 s
    Turning           100 s     100 s

    Interruptions avoided: 0
    Extra turning time: 0 s

    """)
}

test "the axes that the first such step is too fast for are named" with scenarios {
  list = """
    target,seconds,azimuth,rotator
    Spin,0,180,0
    Spin,100,190,10
    Spin,110,191,51
    Spin,111,200,51
    Both,0,200,10
    Both,60,201,11
    Both,61,198,6

    """
  expect_output("", list, """
    #  Target  Exposure  Rule  Mount  Rotator  Turning  Tracking
    1  Spin       111 s  old    180°       0°      0 s  stops after 100 s, too fast for the rotator
                         new    180°       0°      0 s  stops after 100 s, too fast for the rotator
    2  Both        61 s  old    200°      10°      5 s  stops after 60 s, too fast for both axes
                         new    200°      10°      5 s  stops after 60 s, too fast for both axes

                   Old rule  New rule
    Finished              0         0
    Interrupted           2         2
    Out of reach          0         0
    Exposure lost      12 s      12 s
    Turning             5 s       5 s

    Interruptions avoided: 0
    Extra turning time: 0 s

    """)
}

test "a limit that's met before a step that's too fast is still avoided" with scenarios {
  list = """
    target,seconds,azimuth,rotator
    Early,0,260,0
    Early,600,280,0
    Early,610,310,0
    Early,900,320,0

    """
  expect_output("", list, """
    #  Target  Exposure  Rule  Mount  Rotator  Turning  Tracking
    1  Early      900 s  old    260°       0°     40 s  stops after 300 s, at the mount's limit
                         new   -100°       0°    140 s  stops after 600 s, too fast for the mount

                   Old rule  New rule
    Finished              0         0
    Interrupted           1         1
    Out of reach          0         0
    Exposure lost     600 s     300 s
    Turning            40 s     140 s

    Interruptions avoided: 0
    Extra turning time: 100 s

    """)
}

test "the long way isn't taken to avoid a limit that tracking would never reach" with scenarios {
  list = """
    target,seconds,azimuth,rotator
    Late,0,230,0
    Late,300,235,0
    Late,310,265,0
    Late,900,290,0
    Next,0,245,0

    """
  expect_output("", list, """
    #  Target  Exposure  Rule  Mount  Rotator  Turning  Tracking
    1  Late       900 s  old    230°       0°     25 s  stops after 300 s, too fast for the mount
                         new    230°       0°     25 s  stops after 300 s, too fast for the mount
    2  Next         0 s  old    245°       0°      5 s  finishes
                         new    245°       0°      5 s  finishes

                   Old rule  New rule
    Finished              1         1
    Interrupted           1         1
    Out of reach          0         0
    Exposure lost     600 s     600 s
    Turning            30 s      30 s

    Interruptions avoided: 0
    Extra turning time: 0 s

    """)
}

test "only the speed is named if a limit is met at the same time" with scenarios {
  list = """
    target,seconds,azimuth,rotator
    Tie,0,260,0
    Tie,600,270,0
    Tie,610,271,50

    """
  expect_output("", list, """
    #  Target  Exposure  Rule  Mount  Rotator  Turning  Tracking
    1  Tie        610 s  old    260°       0°     40 s  stops after 600 s, too fast for the rotator
                         new    260°       0°     40 s  stops after 600 s, too fast for the rotator

                   Old rule  New rule
    Finished              0         0
    Interrupted           1         1
    Out of reach          0         0
    Exposure lost      10 s      10 s
    Turning            40 s      40 s

    Interruptions avoided: 0
    Extra turning time: 0 s

    """)
}

test "a large step is taken the shorter way, and a list needs no final line break" with scenarios {
  list = """
    target,seconds,azimuth,rotator
    Coarse,0,100,0
    Coarse,7200,290,0
    """
  expect_output("", list, """
    #  Target  Exposure  Rule  Mount  Rotator  Turning  Tracking
    1  Coarse    7200 s  old    100°       0°     40 s  finishes
                         new    100°       0°     40 s  finishes

                   Old rule  New rule
    Finished              1         1
    Interrupted           0         0
    Out of reach          0         0
    Exposure lost       0 s       0 s
    Turning            40 s      40 s

    Interruptions avoided: 0
    Extra turning time: 0 s

    """)
}

test "the plan takes a longer turn that saves more later" with scenarios {
  list = """
    target,seconds,azimuth,rotator
    A,0,20,0
    A,600,22,0
    B,0,192,0
    B,600,195,0
    C,0,200,0
    D,0,300,0
    D,600,302,0

    """
  report = """
    #  Target  Exposure  Rule  Mount  Rotator  Turning  Tracking
    1  A          600 s  old     20°       0°     80 s  finishes
                         new     20°       0°     80 s  finishes
                         plan    20°       0°     80 s  finishes
    2  B          600 s  old    192°       0°     85 s  finishes
                         new    192°       0°     85 s  finishes
                         plan  -168°       0°     95 s  finishes
    3  C            0 s  old    200°       0°    2.5 s  finishes
                         new    200°       0°    2.5 s  finishes
                         plan  -160°       0°    2.5 s  finishes
    4  D          600 s  old    -60°       0°    130 s  finishes
                         new    -60°       0°    130 s  finishes
                         plan   -60°       0°     50 s  finishes

                     Old rule  New rule     Plan
    Finished                4         4        4
    Interrupted             0         0        0
    Out of reach            0         0        0
    Exposure lost         0 s       0 s      0 s
    Turning           297.5 s   297.5 s  227.5 s
    Sequence breaks         0         0        0

    Interruptions avoided: 0
    Extra turning time: 0 s
    Turning saved by the plan: 70 s

    """
  expect_output("--plan", list, report)
}

test "the plan unwinds before a sequence, and the turning saved is negative" with scenarios {
  list = """
    target,seconds,azimuth,rotator
    WASP-12,0,250,0
    WASP-12,600,260,0
    WASP-12,0,262,0
    WASP-12,600,275,0

    """
  report = """
    #  Target   Exposure  Rule  Mount  Rotator  Turning  Tracking
    1  WASP-12     600 s  old    250°       0°      5 s  finishes
                          new    250°       0°      5 s  finishes
                          plan  -110°       0°    185 s  finishes
    2  WASP-12     600 s  old    262°       0°      1 s  stops after 369.23 s, at the mount's limit
                          new    -98°       0°    179 s  finishes (interruption avoided) (sequence break)
                          plan   -98°       0°      1 s  finishes (interruption avoided)

                     Old rule  New rule   Plan
    Finished                1         2      2
    Interrupted             1         0      0
    Out of reach            0         0      0
    Exposure lost    230.77 s       0 s    0 s
    Turning               6 s     184 s  186 s
    Sequence breaks         0         1      0

    Interruptions avoided: 1
    Extra turning time: 178 s
    Turning saved by the plan: -2 s

    """
  expect_output("--plan", list, report, parked: 260)
}

test "a sequence break that only lost tracking would avoid is kept" with scenarios {
  list = """
    target,seconds,azimuth,rotator
    M3,0,80,150
    M3,600,80,170
    M3,0,80,170
    M3,600,80,190
    M3,0,80,190
    M3,600,80,210

    """
  report = """
    #  Target  Exposure  Rule  Mount  Rotator  Turning  Tracking
    1  M3         600 s  old     80°     150°     50 s  finishes
                         new     80°     150°     50 s  finishes
                         plan    80°     150°     50 s  finishes
    2  M3         600 s  old     80°     170°      0 s  finishes
                         new     80°     170°      0 s  finishes
                         plan    80°     170°      0 s  finishes
    3  M3         600 s  old     80°     190°      0 s  stops after 300 s, at the rotator's limit
                         new     80°    -170°     90 s  finishes (interruption avoided) (sequence break)
                         plan    80°    -170°     90 s  finishes (interruption avoided) (sequence break)

                     Old rule  New rule   Plan
    Finished                2         3      3
    Interrupted             1         0      0
    Out of reach            0         0      0
    Exposure lost       300 s       0 s    0 s
    Turning              50 s     140 s  140 s
    Sequence breaks         0         1      1

    Interruptions avoided: 1
    Extra turning time: 90 s
    Turning saved by the plan: 0 s

    """
  expect_output("--plan", list, report)
}

test "the plan's rotator goes the long way while the mount is turning" with scenarios {
  list = """
    target,seconds,azimuth,rotator
    A,0,0,190
    A,600,0,190
    B,0,10,150
    B,600,10,150
    C,0,170,190
    C,600,170,190

    """
  report = """
    #  Target  Exposure  Rule  Mount  Rotator  Turning  Tracking
    1  A          600 s  old      0°    -170°     90 s  finishes
                         new      0°    -170°     90 s  finishes
                         plan     0°     190°     90 s  finishes
    2  B          600 s  old     10°     150°     80 s  finishes
                         new     10°     150°     80 s  finishes
                         plan    10°     150°     10 s  finishes
    3  C          600 s  old    170°     190°     80 s  finishes
                         new    170°     190°     80 s  finishes
                         plan   170°     190°     80 s  finishes

                     Old rule  New rule   Plan
    Finished                3         3      3
    Interrupted             0         0      0
    Out of reach            0         0      0
    Exposure lost         0 s       0 s    0 s
    Turning             250 s     250 s  180 s
    Sequence breaks         0         0      0

    Interruptions avoided: 0
    Extra turning time: 0 s
    Turning saved by the plan: 70 s

    """
  expect_output("--plan", list, report)
}

test "a sequence carries on past a target that's out of reach" with scenarios {
  list = """
    target,seconds,azimuth,rotator
    M45,0,260,0
    M45,600,268,0
    Far,0,100,150
    Far,300,101,150
    M45,0,268,0
    M45,600,276,0

    """
  report = """
    #  Target  Exposure  Rule  Mount  Rotator  Turning  Tracking
    1  M45        600 s  old    260°       0°     40 s  finishes
                         new    260°       0°     40 s  finishes
                         plan  -100°       0°    140 s  finishes
    2  Far        300 s  old       -        -        -  out of reach
                         new       -        -        -  out of reach
                         plan      -        -        -  out of reach
    3  M45        600 s  old    268°       0°      0 s  stops after 150 s, at the mount's limit
                         new    -92°       0°    180 s  finishes (interruption avoided) (sequence break)
                         plan   -92°       0°      0 s  finishes (interruption avoided)

                     Old rule  New rule   Plan
    Finished                1         2      2
    Interrupted             1         0      0
    Out of reach            1         1      1
    Exposure lost       750 s     300 s  300 s
    Turning              40 s     220 s  140 s
    Sequence breaks         0         1      0

    Interruptions avoided: 1
    Extra turning time: 180 s
    Turning saved by the plan: 80 s

    """
  on = Telescope { ..telescope, rotator: Axis { low: -100, high: 100, speed: 4 } }
  expect_output("--plan", list, report, on)
}

test "the plan looks past interrupted exposures, and tracks them for as long" with scenarios {
  list = """
    target,seconds,azimuth,rotator
    A,0,20,0
    Fast,0,190,0
    Fast,300,195,0
    Fast,310,290,0
    B,0,300,0
    Long,0,300,170
    Long,1000,300,50
    Long,2000,300,290
    Long,3000,300,170
    Long,4000,300,140
    C,0,300,150

    """
  report = """
    #  Target  Exposure  Rule  Mount  Rotator  Turning  Tracking
    1  A            0 s  old     20°       0°     80 s  finishes
                         new     20°       0°     80 s  finishes
                         plan    20°       0°     80 s  finishes
    2  Fast       310 s  old    190°       0°     85 s  stops after 300 s, too fast for the mount
                         new    190°       0°     85 s  stops after 300 s, too fast for the mount
                         plan  -170°       0°     95 s  stops after 300 s, too fast for the mount
    3  B            0 s  old    -60°       0°  127.5 s  finishes
                         new    -60°       0°  127.5 s  finishes
                         plan   -60°       0°   52.5 s  finishes
    4  Long      4000 s  old    -60°     170°   42.5 s  stops after 3333.333 s, at the rotator's limit
                         new    -60°     170°   42.5 s  stops after 3333.333 s, at the rotator's limit
                         plan   -60°     170°   42.5 s  stops after 3333.333 s, at the rotator's limit
    5  C            0 s  old    -60°     150°   87.5 s  finishes
                         new    -60°     150°   87.5 s  finishes
                         plan   -60°     150°   87.5 s  finishes

                      Old rule   New rule       Plan
    Finished                 3          3          3
    Interrupted              2          2          2
    Out of reach             0          0          0
    Exposure lost    676.667 s  676.667 s  676.667 s
    Turning            422.5 s    422.5 s    357.5 s
    Sequence breaks          0          0          0

    Interruptions avoided: 0
    Extra turning time: 0 s
    Turning saved by the plan: 65 s

    """
  expect_output("--plan", list, report)
}

test "a turn of exactly 180° isn't a break, and a millionth of a degree more is" with scenarios {
  list = """
    target,seconds,azimuth,rotator
    X,0,0,0
    X,0,180,0
    X,0,0.000001,0
    Y,0,0,0
    Y,0,180,0

    """
  report = """
    #  Target  Exposure  Rule      Mount  Rotator   Turning  Tracking
    1  X            0 s  old          0°       0°       0 s  finishes
                         new          0°       0°       0 s  finishes
                         plan         0°       0°       0 s  finishes
    2  X            0 s  old       -180°       0°      90 s  finishes
                         new       -180°       0°      90 s  finishes
                         plan       180°       0°      90 s  finishes
    3  X            0 s  old   0.000001°       0°  90.001 s  finishes (sequence break)
                         new   0.000001°       0°  90.001 s  finishes (sequence break)
                         plan  0.000001°       0°      90 s  finishes
    4  Y            0 s  old          0°       0°   0.001 s  finishes
                         new          0°       0°   0.001 s  finishes
                         plan         0°       0°   0.001 s  finishes
    5  Y            0 s  old       -180°       0°      90 s  finishes
                         new       -180°       0°      90 s  finishes
                         plan      -180°       0°      90 s  finishes

                      Old rule   New rule       Plan
    Finished                 5          5          5
    Interrupted              0          0          0
    Out of reach             0          0          0
    Exposure lost          0 s        0 s        0 s
    Turning          270.002 s  270.002 s  270.001 s
    Sequence breaks          1          1          0

    Interruptions avoided: 0
    Extra turning time: 0 s
    Turning saved by the plan: 0.001 s

    """
  expect_output("--plan", list, report, parked: 0)
}

test "--csv may come before, between or after the files" with scenarios {
  arguments = each("--csv telescope night", "telescope --csv night", "telescope night --csv")
  with_tool(() => {
    expect run_command(arguments) == CommandResult { stdout: demo_choices }
  })
}

const csv_header = "number,target,mount,rotator,turning,tracking,outcome"
const demo_sequence: Str = embed "../demo/sequence.csv"

test "the CSV has the new rule's choices" with scenarios {
  rows = """
    {csv_header}
    1,WASP-12,250,0,35,600,finishes
    2,WASP-12,-98,0,179,600,finishes

    """
  expect_output("--csv", demo_sequence, rows)
}

test "with --plan, the CSV has the plan's choices" with scenarios {
  rows = """
    {csv_header}
    1,WASP-12,-110,0,145,600,finishes
    2,WASP-12,-98,0,1,600,finishes

    """
  expect_output("--plan --csv", demo_sequence, rows)
}

test "the CSV's times are rounded, and its starts aren't" with scenarios {
  list = """
    target,seconds,azimuth,rotator
    A,0,185,0
    B,0,189.998,0.000001
    C,0,190.996,-0.5
    D,0,198.5,359.5
    D,30.25,199,359.5

    """
  rows = """
    {csv_header}
    1,A,185,0,3,0,finishes
    2,B,189.998,0.000001,2,0,finishes
    3,C,190.996,-0.5,0,0,finishes
    4,D,198.5,-0.5,4,30,finishes

    """
  expect_output("--csv", list, rows)
}

test "the CSV says which exposures stop, and which are out of reach" with scenarios {
  list = """
    target,seconds,azimuth,rotator
    Edge,0,290,10
    Edge,600,303.5,12
    Gap,0,330,0
    Gap,60,331,0
    Zenith,0,100,0
    Zenith,590,110,5
    Zenith,600,200,5
    Limit,0,300,5
    Limit,60,301,5

    """
  rows = """
    {csv_header}
    1,Edge,290,10,55,444,stops
    2,Gap,,,,,out of reach
    3,Zenith,100,0,100,590,stops
    4,Limit,300,5,95,0,stops

    """
  expect_output("--csv", list, rows, on: narrow_mount)
}

test "the CSV quotes just the names that need it" with scenarios {
  list = """
    target,seconds,azimuth,rotator
    "M31, core",0,170,0
    "M31, core",60,171,0
    "The ""Eyes""\",0,175,4
    η Car,0,181,4
    +41 1234,0,183,4

    """
  rows = """
    {csv_header}
    1,"M31, core",170,0,5,60,finishes
    2,"The ""Eyes""\",175,4,2,0,finishes
    3,η Car,181,4,3,0,finishes
    4,+41 1234,183,4,1,0,finishes

    """
  expect_output("--csv --plan", list, rows)
}

test "the CSV never has the control system track past a limit" with scenarios {
  list = """
    target,seconds,azimuth,rotator
    Stops,0,280,0
    Stops,100,310,0
    Touches,0,290,0
    Touches,60.5,300,0
    Clear,0,280,0
    Clear,60.5,290,0

    """
  rows = """
    {csv_header}
    1,Stops,280,0,50,66,stops
    2,Touches,290,0,5,60,finishes
    3,Clear,280,0,10,61,finishes

    """
  expect_output("--csv", list, rows, on: narrow_mount)
}

test "the CSV rounds tracking down at a limit, and otherwise to the nearest second" with scenarios {
  list = """
    target,seconds,azimuth,rotator
    Edge,0,290,10
    Edge,600,303,12
    E,0,290,10
    E,600.6,300,10
    F,0,280,10
    F,600.6,290,10

    """
  rows = """
    {csv_header}
    1,Edge,290,10,55,461,stops
    2,E,290,10,5,600,finishes
    3,F,280,10,10,601,finishes

    """
  expect_output("--csv", list, rows, on: narrow_mount)
}

test "the CSV's names are as they were read, even those that the report changes" with scenarios {
  list = "target,seconds,azimuth,rotator\r\n \u{feff}A\x1b ,0,180,0\r\n"
  rows = "{csv_header}\n1,\u{feff}A\x1b,180,0,0,0,finishes\n"
  expect_output("--csv", list, rows)
}

test "a bad row prints none of the CSV, not even its header" with scenarios {
  list = "target,seconds,azimuth,rotator\nA,0,10,0\nA,60,11,0\nB,0,20,0\nB,600,200,0\n"
  reason = "a direction is opposite the one before, so add a row between them to say which way"
  with_tool(() => {
    expect run_command("--csv telescope", input: list)
      == refusal("standard input: line 5: {reason}")
  })
}

fn expect_refusal(list: Str, reason: Str) {
  options = each("", "--csv", "--plan", "--csv --plan")
  with_tool(() => {
    expect run_command("telescope {options}", input: list) == refusal("standard input: {reason}")
  })
}

const open_quote = "a cell holds a line break, or a quote isn't closed"

test "ditto marks are refused, and don't swallow rows" with scenarios {
  list = """
    target,seconds,azimuth,rotator,note
    M45,0,267.1,68.16,clear
    M45,900,269.23,68.33,"
    M45,2700,273.07,68.14,"

    """
  expect_refusal(list, "line 3: {open_quote}")
}

test "a name can't hold a line break" with scenarios {
  name = each("M45\ncore", "B\r\nC", "M45\n")
  list = "target,seconds,azimuth,rotator\nM42,0,192.18,10.36\n\n\"{name}\",0,267.1,68.16\n"
  expect_refusal(list, "line 4: {open_quote}")
}

test "a target that's commented out is refused, and isn't observed" with scenarios {
  list = """
    target,seconds,azimuth,rotator
    M42,0,192.18,10.36
    #M45,0,267.1,68.16
    #M45,900,269,68

    """
  expect_refusal(list, "line 3: a list can't have comments, so no row may begin with #")
}

test "a # in the header or in a later cell is ordinary text" with scenarios {
  list = """
    #,target,seconds,azimuth,rotator,note
    1,#5,0,170,0,"#2, ""good""\"
    2,#5,60,171,0,# thin cloud

    """
  expect_output("--csv", list.replace("\n", "\r\n"), "{csv_header}\n1,#5,170,0,5,60,finishes\n")
}

test "a pasted space beside a name doesn't break its sequence" with scenarios {
  list = """
    target,seconds,azimuth,rotator
    WASP-12,0,250,0
    {each("", "\u{3000}")}WASP-12,600,260,0
    WASP-12\u{a0},0,262,0
    WASP-12\u{a0},600,275,0

    """
  rows = """
    {csv_header}
    1,WASP-12,-110,0,185,600,finishes
    2,WASP-12,-98,0,1,600,finishes

    """
  expect_output("--csv --plan", list, rows, parked: 260)
}

test "a no-break space isn't a name" with scenarios {
  list = "target,seconds,azimuth,rotator\n\u{a0},0,250,0\n"
  expect_refusal(list, "line 2: the target has no name")
}

test "a missing column's error lists the others as they're spelled, even if one repeats"
    with scenarios {
  list = each(
    "target,seconds,azimuth,error,rot,error\nA,0,180,0.1,5,0.2\n",
    "target,seconds,azimuth,error,rot\nA,0,180,0.1,5\n",
  )
  reason =
    "rotator: there's no column with this name (no field matches 'error' or 'rot'), on line 2"
  expect_refusal(list, reason)
}

test "the line of the first byte that isn't UTF-8 is given" with scenarios {
  above = each("target,seconds,azimuth,rotator,note\nη Car,0,10,5,clear\n", "\u{feff}\r\n\r\n")
  rest = each<List<u8>>(
    concat(["η Car,60,11,5,20", [u8(0xb0)], "C\nη Car,90,12,5,19", [u8(0xb0)], "C\n"]),
    [0xb0],
    [0xc2, '\n', '\n'],  // This is the first half of a character.
  )
  list = concat([above, rest])
  reason = "line 3: it isn't UTF-8 text"
  with_tool(() => {
    write_file("latin", list)
    expect run_command("--csv telescope latin") == refusal("latin: {reason}")
    expect run_command("telescope", input: list) == refusal("standard input: {reason}")
  })
}

test "the whole report agrees with a model" (night: model.Night) with scenarios {
  has_plan = each(false, true)
  arguments = if has_plan { "generated --plan" } else { "generated" }
  with_tool(() => {
    write_file("generated", night.telescope_file())
    CommandResult { exit_code, stdout, stderr } = run_command(arguments, input: night.list_file())
    expect exit_code == 0 and stderr == ""
    expect stdout.lines().map(line => line.words().list().join(" ")) == night.report_lines(has_plan)
  })
}

test "the whole CSV agrees with a model" (night: model.Night) with scenarios {
  has_plan = each(false, true)
  arguments = if has_plan { "generated --csv --plan" } else { "generated --csv" }
  with_tool(() => {
    write_file("generated", night.telescope_file())
    expect run_command(arguments, input: night.list_file())
      == CommandResult { stdout: night.choices_file(has_plan) }
  })
}

test "bad input is named, and no report is printed" with scenarios {
  with_tool(() => {
    expect run_command("telescope x") == refusal("x: no such file or folder")
    expect run_command("night night")
      == refusal("night: must be JSON, but has a syntax error at byte 0")
    expect run_command("telescope", input: demo_night + "M51,60,47,247\n")
      == refusal("standard input: line 19: the time isn't later than the row before")
    write_file("latin", [u8(0xe9)])
    expect run_command("telescope latin") == refusal("latin: line 1: it isn't UTF-8 text")
    expect run_command("").exit_code == 2
  })
}

test "an impossible answer from the C function stops the report" with scenarios {
  arguments = each("telescope night", "telescope night --plan", "telescope night --csv")
  OldRule.shortest_turn.answer_next(none)
  with_tool(() => {
    expect run_command(arguments) == CommandResult {
      exit_code: 1,
      stderr: "which-way: the C function's answer for M42 is impossible\n",
    }
  })
}

test "--plan and --csv change no error or exit code" with scenarios {
  options = each("--plan", "--csv", "--plan --csv")
  arguments = each("", "telescope x", "night night", "telescope telescope", "telescope night x")
  with_tool(() => {
    refused = run_command(arguments)
    expect refused.exit_code == 2 and run_command("{options} {arguments}") == refused
  })
}

// Changes one byte of a text, or cuts it off there.
fn damaged(text: Str, position: u16, new_byte: u8?) -> Text {
  var bytes = copy text.bytes
  index = Int(position) % bytes.size
  if new_byte is some(byte) { bytes[index] = byte } else { bytes.truncate(index) }
  bytes.utf8_lossy()
}

test "damaged input is refused or reported on" (is_night: Bool, position: u16, new_byte: u8?) {
  description: Text = if is_night {
    demo_telescope
  } else {
    damaged(demo_telescope, position, new_byte)
  }

  list: Text = if is_night { damaged(demo_night, position, new_byte) } else { demo_night }
  (described, parked) = inputs.read_telescope(description) catch _ { return }
  night = inputs.read_night(list) catch _ { return }
  comparisons = nights.compare(described, parked, night)
  expect reports.report(comparisons).contains("Extra turning time")
  planned = plans.compare_plan(described, parked, night, comparisons)
  expect reports.report(comparisons, planned).contains("Turning saved by the plan")
}
