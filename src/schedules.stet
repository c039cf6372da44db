// One rule's night as the control system loads it: CSV, with times in whole seconds.
import csv
import ./attempts { Attempt }
import ./nights { is_best }
import ./reports { number }
import ./telescopes { Observation, Pose, Telescope }
import ./tracks { Elapsed, Seconds }

const header = "number,target,mount,rotator,turning,tracking,outcome\n"

// Whether this comes of a start that lasts as long as any can, as the new rule's and the plan's do.
spec fn is_longest(telescope: Telescope, observation: Observation, outcome: Attempt?) -> Bool {
  is_best(telescope, observation, outcome)
    and if outcome is some(made) { made.tracked <= observation.exposure() }
}

pub fn schedule(telescope: Telescope, night: [Observation], outcomes: [Attempt?]) -> Text {
  require outcomes.size == night.size
  proved require every i in 0..night.size { is_longest(telescope, night[i], outcomes[i]) }

  var text: Text = header
  for i, observation in night {
    add_line(edit text, cells(telescope, i + 1, observation, outcomes[i]))
  }

  text
}

fn cells(
  telescope: Telescope,
  row_number: Int,
  observation: Observation,
  outcome: Attempt?,
) -> List<Text> {
  proved require is_longest(telescope, observation, outcome)

  made = outcome else return ["{row_number}", observation.target, "", "", "", "", "out of reach"]
  [
    "{row_number}",
    observation.target,
    number(made.start.mount),
    number(made.start.rotator),
    "{made.turning.to_int(:half_up)}",
    "{tracking_seconds(telescope, observation, made)}",
    if made.stop is none { "finishes" } else { "stops" },
  ]
}

// The CSV library also quotes a name for beginning with a byte-order mark, which is no reason here.
fn add_line(edit text: Text, row: [Text]) {
  name = row[1]
  if name.starts_with("\u{feff}") and not name.bytes.any(byte => byte is ',' | '"' | '\r' | '\n') {
    text.add("{row.join(",")}\n")
  } else {
    csv.add_exact_row(edit text, row, ',', :lf)
  }
}

// Whether both axes stay within their limits and speeds, if they're told to track for this long.
spec fn can_track(
  telescope: Telescope,
  observation: Observation,
  start: Pose,
  seconds: Int,
) -> Bool {
  if not 0 <= seconds <= 1_000_000 { return false }
  end: Elapsed = Seconds.units(seconds * 1000)
  telescope.is_safe_until(observation, start, end)
    and telescope.mount.is_within_beyond(observation.mount, start.mount, end)
    and telescope.rotator.is_within_beyond(observation.rotator, start.rotator, end)
}

spec fn nearest_second(time: Seconds) -> Int { (time.units + 500).floor_div(1000) }

// The control system tracks for as long as it's told, so this is the nearest second only if that's
// safe. Otherwise it's the second before.
fn tracking_seconds(telescope: Telescope, observation: Observation, made: Attempt) -> Int {
  proved require is_longest(telescope, observation, made)
  claim can_track(telescope, observation, made.start, result)
  spec rounded = nearest_second(made.tracked)
  claim result
    == if can_track(telescope, observation, made.start, rounded) { rounded } else { rounded - 1 }

  nearest = made.tracked.to_int(:half_up)
  end: Elapsed = Seconds.units(nearest * 1000)
  if end <= made.tracked { return nearest }
  is_safe = made.stop is none
    and telescope.mount.can_carry_on(observation.mount, made.start.mount, end)
    and telescope.rotator.can_carry_on(observation.rotator, made.start.rotator, end)
  if is_safe { nearest } else { nearest - 1 }
}
