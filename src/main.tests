// These tests run the real main on a simulated machine.

import server/scenarios { CommandResult, run_command, write_file }
import ./model
import ./old_rule { OldRule }

const demo_telescope: Str = embed "../demo/telescope.json"
const demo_night: Str = embed "../demo/night.csv"
const demo_report: Str = embed "../demo/report.txt"

fn with_tool(scene: fn()) {
  files = [("telescope", demo_telescope), ("night", demo_night)]
  scenarios.run(main, autostart: false, files: files.map(x => (x.0, x.1.bytes)), scene)
}

fn refusal(message: Str) -> CommandResult {
  CommandResult { exit_code: 2, stderr: "which-way: {message}\n" }
}

test "the list is read from a file or from standard input" with scenarios {
  with_tool(() => {
    expect run_command("telescope night") == CommandResult { stdout: demo_report }
    expect run_command("telescope", input: demo_night) == CommandResult { stdout: demo_report }
  })
}

fn expect_report(list: Str, report: Str) {
  with_tool(() => {
    expect run_command("telescope", input: list) == CommandResult { stdout: report }
  })
}

test "a track near the zenith stops where the mount can't keep up" with scenarios {
  list = """
    target,seconds,azimuth,rotator
    Zenith,0,90.68,-87.99
    Zenith,590,144.66,-35.32
    Zenith,600,180,0
    Zenith,1200,269.32,87.99

    """
  expect_report(list, """
    #  Target  Exposure  Rule   Mount  Rotator  Turning  Tracking
    1  Zenith    1200 s  old   90.68°  -87.99°  44.66 s  stops after 590 s, too fast for the mount
                         new   90.68°  -87.99°  44.66 s  stops after 590 s, too fast for the mount

                   Old rule  New rule
    Finished              0         0
    Interrupted           1         1
    Out of reach          0         0
    Exposure lost     610 s     610 s
    Turning         44.66 s   44.66 s

    Interruptions avoided: 0
    Extra turning time: 0 s

    """)
}

test "the whole report agrees with a model" (night: model.Night) with scenarios {
  with_tool(() => {
    write_file("generated", night.telescope_file())
    CommandResult { exit_code, stdout, stderr } = run_command("generated", input: night.list_file())
    expect exit_code == 0 and stderr == ""
    expect stdout.lines().map(line => line.words().list().join(" ")) == night.report_lines()
  })
}

test "bad input is named, and no report is printed" with scenarios {
  with_tool(() => {
    expect run_command("telescope x") == refusal("x: no such file or folder")
    expect run_command("night night")
      == refusal("night: must be JSON, but has a syntax error at byte 0")
    expect run_command("telescope", input: demo_night + "M51,60,47,247\n")
      == refusal("standard input: line 19: the time isn't later than the row before")
    write_file("latin", [u8(0xe9)])
    expect run_command("telescope latin") == refusal("latin: it isn't UTF-8 text")
    expect run_command("").exit_code == 2
  })
}

test "an impossible answer from the C function stops the report" with scenarios {
  OldRule.shortest_turn.answer_next(none)
  with_tool(() => {
    expect run_command("telescope night") == CommandResult {
      exit_code: 1,
      stderr: "which-way: the C function's answer for M42 is impossible\n",
    }
  })
}

// Changes one byte of a text, or cuts it off there.
fn damaged(text: Str, position: u16, new_byte: u8?) -> Text {
  var bytes = copy text.bytes
  index = Int(position) % bytes.size
  if new_byte is some(byte) { bytes[index] = byte } else { bytes.truncate(index) }
  bytes.utf8_lossy()
}

test "damaged input is refused or reported on" (is_night: Bool, position: u16, new_byte: u8?) {
  description: Text = if is_night {
    demo_telescope
  } else {
    damaged(demo_telescope, position, new_byte)
  }

  list: Text = if is_night { damaged(demo_night, position, new_byte) } else { demo_night }
  (telescope, parked) = inputs.read_telescope(description) catch _ { return }
  night = inputs.read_night(list) catch _ { return }
  expect reports.report(nights.compare(telescope, parked, night)).contains("Extra turning time")
}
