// One rule's night as the control system loads it: CSV, with times in whole seconds.
import csv
import ./attempts { Attempt }
import ./reports { number }
import ./telescopes { Observation, Telescope }
import ./tracks { Elapsed, Seconds }

const header = "number,target,mount,rotator,turning,tracking,outcome\n"

pub fn schedule(telescope: Telescope, night: [Observation], outcomes: [Attempt?]) -> Text {
  require outcomes.size == night.size

  var text: Text = header
  for i, observation in night {
    add_line(edit text, cells(telescope, i + 1, observation, outcomes[i]))
  }

  text
}

fn cells(
  telescope: Telescope,
  row_number: Int,
  observation: Observation,
  outcome: Attempt?,
) -> List<Text> {
  made = outcome else return ["{row_number}", observation.target, "", "", "", "", "out of reach"]
  [
    "{row_number}",
    observation.target,
    number(made.start.mount),
    number(made.start.rotator),
    "{made.turning.to_int(:half_up)}",
    "{tracking_seconds(telescope, observation, made)}",
    if made.stop is none { "finishes" } else { "stops" },
  ]
}

// The CSV library also quotes a name for beginning with a byte-order mark, which is no reason here.
fn add_line(edit text: Text, row: [Text]) {
  name = row[1]
  if name.starts_with("\u{feff}") and not name.bytes.any(byte => byte is ',' | '"' | '\r' | '\n') {
    text.add("{row.join(",")}\n")
  } else {
    csv.add_exact_row(edit text, row, ',', :lf)
  }
}

// The control system tracks for as long as it's told, so this is the nearest second only if that's
// safe. Otherwise it's the second before.
fn tracking_seconds(telescope: Telescope, observation: Observation, made: Attempt) -> Int {
  nearest = made.tracked.to_int(:half_up)
  end: Elapsed = Seconds.units(nearest * 1000)
  if end <= made.tracked { return nearest }
  is_safe = made.stop is none
    and telescope.mount.can_carry_on(observation.mount, made.start.mount, end)
    and telescope.rotator.can_carry_on(observation.rotator, made.start.rotator, end)
  if is_safe { nearest } else { nearest - 1 }
}
