// These tests run the real main on a simulated machine.

import server/scenarios { CommandResult, run_command, write_file }
import ./model
import ./old_rule { OldRule }

const demo_telescope: Str = embed "../demo/telescope.json"
const demo_night: Str = embed "../demo/night.csv"
const demo_report: Str = embed "../demo/report.txt"
const demo_plan: Str = embed "../demo/plan.txt"

fn with_tool(scene: fn()) {
  files = [("telescope", demo_telescope), ("night", demo_night)]
  scenarios.run(main, autostart: false, files: files.map(x => (x.0, x.1.bytes)), scene)
}

fn refusal(message: Str) -> CommandResult {
  CommandResult { exit_code: 2, stderr: "which-way: {message}\n" }
}

test "the list is read from a file or from standard input" with scenarios {
  with_tool(() => {
    expect run_command("telescope night") == CommandResult { stdout: demo_report }
    expect run_command("telescope", input: demo_night) == CommandResult { stdout: demo_report }
  })
}

test "--plan may come before, between or after the files" with scenarios {
  arguments = each("--plan telescope night", "telescope --plan night", "telescope night --plan")
  with_tool(() => {
    expect run_command(arguments) == CommandResult { stdout: demo_plan }
  })
}

fn expect_report(list: Str, report: Str) {
  with_tool(() => {
    expect run_command("telescope", input: list) == CommandResult { stdout: report }
  })
}

test "a track near the zenith stops where the mount can't keep up" with scenarios {
  list = """
    target,seconds,azimuth,rotator
    Zenith,0,90.68,-87.99
    Zenith,590,144.66,-35.32
    Zenith,600,180,0
    Zenith,1200,269.32,87.99

    """
  expect_report(list, """
    #  Target  Exposure  Rule   Mount  Rotator  Turning  Tracking
    1  Zenith    1200 s  old   90.68°  -87.99°  44.66 s  stops after 590 s, too fast for the mount
                         new   90.68°  -87.99°  44.66 s  stops after 590 s, too fast for the mount

                   Old rule  New rule
    Finished              0         0
    Interrupted           1         1
    Out of reach          0         0
    Exposure lost     610 s     610 s
    Turning         44.66 s   44.66 s

    Interruptions avoided: 0
    Extra turning time: 0 s

    """)
}

test "a step at just an axis's speed is fine, and a millionth of a degree more isn't"
    with scenarios {
  list = """
    target,seconds,azimuth,rotator
    Exact,0,350,0
    Exact,10,10,40
    Over,0,10,40
    Over,10,349.999999,40
    Next,0,20,40

    """
  expect_report(list, """
    #  Target  Exposure  Rule  Mount  Rotator  Turning  Tracking
    1  Exact       10 s  old    -10°       0°     95 s  finishes
                         new    -10°       0°     95 s  finishes
    2  Over        10 s  old     10°      40°      0 s  stops after 0 s, too fast for the mount
                         new     10°      40°      0 s  stops after 0 s, too fast for the mount
    3  Next         0 s  old     20°      40°      5 s  finishes
                         new     20°      40°      5 s  finishes

                   Old rule  New rule
    Finished              2         2
    Interrupted           1         1
    Out of reach          0         0
    Exposure lost      10 s      10 s
    Turning           100 s     100 s

    Interruptions avoided: 0
    Extra turning time: 0 s

    """)
}

test "the axes that the first such step is too fast for are named" with scenarios {
  list = """
    target,seconds,azimuth,rotator
    Spin,0,180,0
    Spin,100,190,10
    Spin,110,191,51
    Spin,111,200,51
    Both,0,200,10
    Both,60,201,11
    Both,61,198,6

    """
  expect_report(list, """
    #  Target  Exposure  Rule  Mount  Rotator  Turning  Tracking
    1  Spin       111 s  old    180°       0°      0 s  stops after 100 s, too fast for the rotator
                         new    180°       0°      0 s  stops after 100 s, too fast for the rotator
    2  Both        61 s  old    200°      10°      5 s  stops after 60 s, too fast for both axes
                         new    200°      10°      5 s  stops after 60 s, too fast for both axes

                   Old rule  New rule
    Finished              0         0
    Interrupted           2         2
    Out of reach          0         0
    Exposure lost      12 s      12 s
    Turning             5 s       5 s

    Interruptions avoided: 0
    Extra turning time: 0 s

    """)
}

test "a limit that's met before a step that's too fast is still avoided" with scenarios {
  list = """
    target,seconds,azimuth,rotator
    Early,0,260,0
    Early,600,280,0
    Early,610,310,0
    Early,900,320,0

    """
  expect_report(list, """
    #  Target  Exposure  Rule  Mount  Rotator  Turning  Tracking
    1  Early      900 s  old    260°       0°     40 s  stops after 300 s, at the mount's limit
                         new   -100°       0°    140 s  stops after 600 s, too fast for the mount

                   Old rule  New rule
    Finished              0         0
    Interrupted           1         1
    Out of reach          0         0
    Exposure lost     600 s     300 s
    Turning            40 s     140 s

    Interruptions avoided: 0
    Extra turning time: 100 s

    """)
}

test "the long way isn't taken to avoid a limit that tracking would never reach" with scenarios {
  list = """
    target,seconds,azimuth,rotator
    Late,0,230,0
    Late,300,235,0
    Late,310,265,0
    Late,900,290,0
    Next,0,245,0

    """
  expect_report(list, """
    #  Target  Exposure  Rule  Mount  Rotator  Turning  Tracking
    1  Late       900 s  old    230°       0°     25 s  stops after 300 s, too fast for the mount
                         new    230°       0°     25 s  stops after 300 s, too fast for the mount
    2  Next         0 s  old    245°       0°      5 s  finishes
                         new    245°       0°      5 s  finishes

                   Old rule  New rule
    Finished              1         1
    Interrupted           1         1
    Out of reach          0         0
    Exposure lost     600 s     600 s
    Turning            30 s      30 s

    Interruptions avoided: 0
    Extra turning time: 0 s

    """)
}

test "only the speed is named if a limit is met at the same time" with scenarios {
  list = """
    target,seconds,azimuth,rotator
    Tie,0,260,0
    Tie,600,270,0
    Tie,610,271,50

    """
  expect_report(list, """
    #  Target  Exposure  Rule  Mount  Rotator  Turning  Tracking
    1  Tie        610 s  old    260°       0°     40 s  stops after 600 s, too fast for the rotator
                         new    260°       0°     40 s  stops after 600 s, too fast for the rotator

                   Old rule  New rule
    Finished              0         0
    Interrupted           1         1
    Out of reach          0         0
    Exposure lost      10 s      10 s
    Turning            40 s      40 s

    Interruptions avoided: 0
    Extra turning time: 0 s

    """)
}

test "a large step is taken the shorter way, and a list needs no final line break" with scenarios {
  list = """
    target,seconds,azimuth,rotator
    Coarse,0,100,0
    Coarse,7200,290,0
    """
  expect_report(list, """
    #  Target  Exposure  Rule  Mount  Rotator  Turning  Tracking
    1  Coarse    7200 s  old    100°       0°     40 s  finishes
                         new    100°       0°     40 s  finishes

                   Old rule  New rule
    Finished              1         1
    Interrupted           0         0
    Out of reach          0         0
    Exposure lost       0 s       0 s
    Turning            40 s      40 s

    Interruptions avoided: 0
    Extra turning time: 0 s

    """)
}

test "the whole report agrees with a model" (night: model.Night) with scenarios {
  with_tool(() => {
    write_file("generated", night.telescope_file())
    CommandResult { exit_code, stdout, stderr } = run_command("generated", input: night.list_file())
    expect exit_code == 0 and stderr == ""
    expect stdout.lines().map(line => line.words().list().join(" ")) == night.report_lines()
  })
}

test "bad input is named, and no report is printed" with scenarios {
  with_tool(() => {
    expect run_command("telescope x") == refusal("x: no such file or folder")
    expect run_command("night night")
      == refusal("night: must be JSON, but has a syntax error at byte 0")
    expect run_command("telescope", input: demo_night + "M51,60,47,247\n")
      == refusal("standard input: line 19: the time isn't later than the row before")
    write_file("latin", [u8(0xe9)])
    expect run_command("telescope latin") == refusal("latin: it isn't UTF-8 text")
    expect run_command("").exit_code == 2
  })
}

test "an impossible answer from the C function stops the report" with scenarios {
  OldRule.shortest_turn.answer_next(none)
  with_tool(() => {
    expect run_command("telescope night") == CommandResult {
      exit_code: 1,
      stderr: "which-way: the C function's answer for M42 is impossible\n",
    }
  })
}

// Changes one byte of a text, or cuts it off there.
fn damaged(text: Str, position: u16, new_byte: u8?) -> Text {
  var bytes = copy text.bytes
  index = Int(position) % bytes.size
  if new_byte is some(byte) { bytes[index] = byte } else { bytes.truncate(index) }
  bytes.utf8_lossy()
}

test "damaged input is refused or reported on" (is_night: Bool, position: u16, new_byte: u8?) {
  description: Text = if is_night {
    demo_telescope
  } else {
    damaged(demo_telescope, position, new_byte)
  }

  list: Text = if is_night { damaged(demo_night, position, new_byte) } else { demo_night }
  (telescope, parked) = inputs.read_telescope(description) catch _ { return }
  night = inputs.read_night(list) catch _ { return }
  expect reports.report(nights.compare(telescope, parked, night)).contains("Extra turning time")
}
