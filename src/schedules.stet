// One rule's night as the control system loads it: CSV, with times in whole seconds.
import csv
import ./attempts { Attempt }
import ./judging { is_longest_outcome }
import ./numbers { number }
import ./observations { Observation }
import ./telescopes { Pose, Telescope }
import ./tracks { Elapsed, Seconds }

const columns: List<Text> = [
  "number", "target", "mount", "rotator", "turning", "tracking", "outcome",
]

const byte_order_mark = "\u{feff}"

// Whether this comes of a start that lasts as long as any can, as the new rule's and the plan's do,
// and its times are possible ones.
spec fn is_fit_to_load(telescope: Telescope, observation: Observation, outcome: Attempt?) -> Bool {
  is_longest_outcome(telescope, observation, outcome)
    and if outcome is some(made) { made.tracked <= observation.exposure() and made.turning >= 0 }
}

// Whether these cells say what comes of the observation that has this number.
spec fn is_row_for(
  row: [Text],
  telescope: Telescope,
  row_number: Int,
  observation: Observation,
  outcome: Attempt?,
) -> Bool {
  if row.size != columns.size or row[0] != "{row_number}" or row[1] != observation.target {
    return false
  }

  made = outcome else return row[2..] == ["", "", "", "", "out of reach"]
  row[2] == number(made.start.mount)
    and row[3] == number(made.start.rotator)
    and row[4] == "{nearest_second(made.turning)}"
    and row[5] == "{safe_seconds(telescope, observation, made)}"
    and row[6] == if made.tracked == observation.exposure() { "finishes" } else { "stops" }
}

spec fn are_rows_for(
  rows: [List<Text>],
  telescope: Telescope,
  night: [Observation],
  outcomes: [Attempt?],
) -> Bool {
  rows.size == night.size + 1
    and outcomes.size == night.size
    and rows[0] == columns
    and every i in 0..night.size {
      is_row_for(rows[i + 1], telescope, i + 1, night[i], outcomes[i])
    }
}

// Whether the text is well-formed CSV, with just these rows.
spec fn reads_as(text: [u8], rows: [List<Text>]) -> Bool {
  csv.is_table(text, ',', columns.size) and csv.has_same_cells(rows, csv.table_of(text, ','))
}

pub fn schedule(telescope: Telescope, night: [Observation], outcomes: [Attempt?]) -> Text {
  require outcomes.size == night.size
  proved require every i in 0..night.size { is_fit_to_load(telescope, night[i], outcomes[i]) }

  // A reader finds the header, a row for each observation in turn, and nothing else.
  spec is_all_by_library = every each in night { not is_quoted_needlessly(each.target) }
  claim if is_all_by_library {
    any rows: List<List<Text>> {
      reads_as(result, rows) and are_rows_for(rows, telescope, night, outcomes)
    }
  }

  rows = rows_for(telescope, night, outcomes)
  var text = ""
  csv.add_exact_row(edit text, rows[0], ',', :lf)
  for i, observation in night {
    invariant if is_all_by_library { text == lines_of(rows[..i + 1]) }

    if is_quoted_needlessly(observation.target) {
      text.add("{rows[i + 1].join(",")}\n")
    } else {
      csv.add_exact_row(edit text, rows[i + 1], ',', :lf)
    }
  }

  proof lines_read_back(rows)
  text
}

// This is the one exception to writing rows with the CSV library. That quotes a cell just for
// beginning with a byte-order mark, which a reader would drop from the start of a file. But a name
// is never at the start, and the control system only gets the quotes that are needed. So such a row
// is written plainly, and the library's proof that it reads back doesn't cover it.
fn is_quoted_needlessly(name: Str) -> Bool {
  claim if result { name.starts_with(byte_order_mark) }

  // After a letter, the mark is ordinary text, so any quotes are there for another reason.
  name.starts_with(byte_order_mark) and not is_quoted_by_library("x{name}")
}

fn is_quoted_by_library(cell: Text) -> Bool {
  var line = ""
  csv.add_exact_row(edit line, [cell], ',')
  line.starts_with(`"`)
}

fn rows_for(telescope: Telescope, night: [Observation], outcomes: [Attempt?]) -> List<List<Text>> {
  require outcomes.size == night.size
  proved require every i in 0..night.size { is_fit_to_load(telescope, night[i], outcomes[i]) }
  claim are_rows_for(result, telescope, night, outcomes)

  var rows: List<List<Text>> = [columns]
  for i, observation in night { rows.push(cells(telescope, i + 1, observation, outcomes[i])) }
  rows
}

fn cells(
  telescope: Telescope,
  row_number: Int,
  observation: Observation,
  outcome: Attempt?,
) -> List<Text> {
  proved require is_fit_to_load(telescope, observation, outcome)
  claim is_row_for(result, telescope, row_number, observation, outcome)

  made = outcome else return ["{row_number}", observation.target, "", "", "", "", "out of reach"]
  [
    "{row_number}",
    observation.target,
    number(made.start.mount),
    number(made.start.rotator),
    "{made.turning.to_int(:half_up)}",
    "{tracking_seconds(telescope, observation, made)}",
    if made.stop is none { "finishes" } else { "stops" },
  ]
}

spec fn lines_of(rows: [List<Text>]) -> [u8] {
  rows.flat_map(row => csv.format_row(row, row.size, ',') + "\n")
}

proof fn lines_read_back(rows: [List<Text>]) {
  require every row in rows { row.size == columns.size }
  claim reads_as(lines_of(rows), rows)

  if rows.size > 0 {
    lines_read_back(rows[1..])
    prove lines_of(rows) == csv.format_row(rows[0], rows[0].size, ',') + "\n" + lines_of(rows[1..])
    csv.row_round_trip(rows[0], ',', "\n", lines_of(rows[1..]), false)
    csv.table_splits_at_first_record(rows[0], lines_of(rows), ',')
  }
}

// Whether both axes stay within their limits and speeds, if they're told to track for this long.
spec fn can_track(
  telescope: Telescope,
  observation: Observation,
  start: Pose,
  seconds: Int,
) -> Bool {
  if not 0 <= seconds <= 1_000_000 { return false }
  end: Elapsed = Seconds.units(seconds * 1000)
  telescope.is_safe_until(observation, start, end)
    and telescope.mount.is_within_beyond(observation.mount, start.mount, end)
    and telescope.rotator.is_within_beyond(observation.rotator, start.rotator, end)
}

spec fn nearest_second(time: Seconds) -> Int { (time.units + 500).floor_div(1000) }

spec fn safe_seconds(telescope: Telescope, observation: Observation, made: Attempt) -> Int {
  nearest = nearest_second(made.tracked)
  if can_track(telescope, observation, made.start, nearest) { nearest } else { nearest - 1 }
}

// The control system tracks for as long as it's told, so this is the nearest second only if that's
// safe. Otherwise it's the second before.
fn tracking_seconds(telescope: Telescope, observation: Observation, made: Attempt) -> Int {
  proved require is_fit_to_load(telescope, observation, made)
  claim can_track(telescope, observation, made.start, result)
  claim result == safe_seconds(telescope, observation, made)

  nearest = made.tracked.to_int(:half_up)
  end: Elapsed = Seconds.units(nearest * 1000)
  if end <= made.tracked { return nearest }
  is_safe = made.stop is none
    and telescope.mount.can_carry_on(observation.mount, made.start.mount, end)
    and telescope.rotator.can_carry_on(observation.rotator, made.start.rotator, end)
  if is_safe { nearest } else { nearest - 1 }
}
