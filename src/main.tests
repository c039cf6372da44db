// These tests run the real main on a simulated machine: on the demo, and on generated input. The
// cases that were worked out by hand are in command/.
import server/scenarios { CommandResult, run_command, write_file }
import ./model

const demo_telescope: Str = embed "../demo/telescope.json"
pub const demo_night: Str = embed "../demo/night.csv"
const demo_report: Str = embed "../demo/report.txt"
const demo_plan: Str = embed "../demo/plan.txt"
const demo_choices: Str = embed "../demo/choices.csv"

pub fn with_tool(scene: fn()) {
  files = [("telescope", demo_telescope), ("night", demo_night)]
  scenarios.run(main, autostart: false, files: files.map(x => (x.0, x.1.bytes)), scene)
}

test "the list is read from a file or from standard input" with scenarios {
  with_tool(() => {
    expect run_command("telescope night") == CommandResult { stdout: demo_report }
    expect run_command("telescope", input: demo_night) == CommandResult { stdout: demo_report }
  })
}

test "--plan may come before, between or after the files" with scenarios {
  arguments = each("--plan telescope night", "telescope --plan night", "telescope night --plan")
  with_tool(() => {
    expect run_command(arguments) == CommandResult { stdout: demo_plan }
  })
}

test "--csv may come before, between or after the files" with scenarios {
  arguments = each("--csv telescope night", "telescope --csv night", "telescope night --csv")
  with_tool(() => {
    expect run_command(arguments) == CommandResult { stdout: demo_choices }
  })
}

test "the whole report agrees with a model" (night: model.Night) with scenarios {
  has_plan = each(false, true)
  arguments = if has_plan { "generated --plan" } else { "generated" }
  with_tool(() => {
    write_file("generated", night.telescope_file())
    CommandResult { exit_code, stdout, stderr } = run_command(arguments, input: night.list_file())
    expect exit_code == 0 and stderr == ""
    expect stdout.lines().map(line => line.words().list().join(" ")) == night.report_lines(has_plan)
  })
}

test "the whole CSV agrees with a model" (night: model.Night) with scenarios {
  has_plan = each(false, true)
  arguments = if has_plan { "generated --csv --plan" } else { "generated --csv" }
  with_tool(() => {
    write_file("generated", night.telescope_file())
    expect run_command(arguments, input: night.list_file())
      == CommandResult { stdout: night.choices_file(has_plan) }
  })
}

// Changes one byte of a text, or cuts it off there.
fn damaged(text: Str, position: u16, new_byte: u8?) -> Text {
  var bytes = copy text.bytes
  index = Int(position) % bytes.size
  if new_byte is some(byte) { bytes[index] = byte } else { bytes.truncate(index) }
  bytes.utf8_lossy()
}

test "damaged input is refused or reported on" (is_night: Bool, position: u16, new_byte: u8?) {
  description: Text = if is_night {
    demo_telescope
  } else {
    damaged(demo_telescope, position, new_byte)
  }

  list: Text = if is_night { damaged(demo_night, position, new_byte) } else { demo_night }
  (described, parked) = read_telescope(description) catch _ { return }
  night = read_night(list) catch _ { return }
  comparison = comparisons.compare(described, parked, night)
  expect reports.report(comparison).contains("Extra turning time")
  planned = comparisons.compare(described, parked, night, has_plan: true)
  expect reports.report(planned).contains("Turning saved by the plan")
}
