// Reads the telescope's description, which is JSON, and the night's list, which is CSV.
import csv
import json { Json }
import system
import unicode
import ./angles { Angle, is_same_direction }
import ./axes { Axis, Speed }
import ./telescopes { Observation, Pose, Telescope }
import ./tracks { Elapsed, Track }

data AxisEntry { low: Angle, high: Angle, speed: Speed, parked: Angle }
  where low < high, "needs low to be below high",
    low <= parked <= high, "needs parked to be from low to high"

data TelescopeFile { mount: AxisEntry, rotator: AxisEntry }
TelescopeFile is Json

fn AxisEntry.axis(self) -> Axis { Axis { low: @low, high: @high, speed: @speed } }

spec fn AxisEntry.describes(self, axis: Axis, parked: Angle) -> Bool {
  (axis.low, axis.high, axis.speed, parked) == (@low, @high, @speed, @parked)
}

// Returns the telescope, and where it stands at the start of the night.
pub fn read_telescope(text: Str) -> (Telescope, Pose) {
  claim if succeeds { result.0.allows(result.1) }
  claim fails == json.decode_strict<TelescopeFile> failed

  // The limits that everything else is proved to keep are the ones in the file.
  claim if succeeds {
    any json.decode_strict<TelescopeFile> returned file {
      file.mount.describes(result.0.mount, result.1.mount)
        and file.rotator.describes(result.0.rotator, result.1.rotator)
    }
  }

  TelescopeFile { mount, rotator } = json.decode_strict<TelescopeFile>(text)
  telescope = Telescope { mount: mount.axis(), rotator: rotator.axis() }
  (telescope, Pose { mount: mount.parked, rotator: rotator.parked })
}

data Row { target: Text, seconds: Elapsed, azimuth: Angle, rotator: Angle }
Row is csv.Csv

const needed_columns: List<Text> = csv.column_names<Row>()

// The CSV reader only drops spaces and tabs, but a pasted name can bring any kind of space.
fn Row.name(self) -> Str { unicode.trim(@target) }

pub table Problem | message: Str {
  no_target       | "the target has no name"
  no_start        | "an observation has to begin with a row at 0 seconds"
  not_later       | "the time isn't later than the row before"
  half_turn       | "a direction is opposite the one before, so add a row between them to say which way"
}

pub data BadRow { line: Int, problem: Problem }

BadRow is Shown {
  fn text(self) -> Text { "line {@line}: {@problem.message}" }
}

// What a line can't have, even if it would be valid CSV.
pub table Flaw    | message: Str {
  open_quote      | "a cell holds a line break, or a quote isn't closed"
  carriage_return | "a cell holds a line break, which is a CR with no LF after it"
  comment         | "a list can't have comments, so no row may begin with #"
}

pub data BadLine { line: Int, flaw: Flaw }

BadLine is Shown {
  fn text(self) -> Text { "line {@line}: {@flaw.message}" }
}

// An empty list most likely means that whatever wrote it failed.
pub data EmptyNight {}

EmptyNight is Shown {
  fn text(self) -> Text { "there are no observations" }
}

// Whether an observation's two tracks have a point for each row and no others, at the row's time,
// with the mount facing its azimuth and the rotator facing its angle. The last row ends the
// exposure.
spec fn is_made_of(observation: Observation, rows: [Row]) -> Bool {
  Observation { target, mount, rotator } = observation
  if mount.points.size != rows.size or rotator.points.size != rows.size { return false }
  observation.exposure() == rows.last()?.seconds and every i, row in rows {
    target == row.name()
      and mount.has_sample(i, row.seconds, row.azimuth)
      and rotator.has_sample(i, row.seconds, row.rotator)
  }
}

// Whether the rows are those of each observation in turn, with none left over.
spec fn is_listed_by(night: [Observation], rows: [Row]) -> Bool {
  latest = night.last() else return rows.is_empty()
  first_row = rows.size - latest.mount.points.size
  first_row >= 0
    and is_made_of(latest, rows[first_row..])
    and is_listed_by(night[..night.size - 1], rows[..first_row])
}

// A row names its target. Unless it begins an observation, it continues the row before: it has the
// same target and a later time, and neither direction could mean either way round.
spec fn Row.can_follow(self, earlier: [Row]) -> Bool {
  if @name().is_empty() { return false }
  if @seconds == 0 { return true }
  previous = earlier.last() else return false
  @name() == previous.name()
    and @seconds > previous.seconds
    and not is_same_direction(@azimuth, previous.azimuth + 180)
    and not is_same_direction(@rotator, previous.rotator + 180)
}

spec fn are_acceptable(rows: [Row]) -> Bool {
  every i, row in rows { row.can_follow(rows[..i]) }
}

// How many lines aren't blank. The first of them is the header.
spec fn filled_count(lines: [Str]) -> Int { lines.count(line => not line.is_empty()) }

// Whether a line has a CR inside it, or is a comment below the header.
spec fn has_flawed_line(lines: [Str]) -> Bool {
  any i, line in lines {
    line.has('\r') or (filled_count(lines[..i]) > 0 and is_comment(line))
  }
}

// The rows that the CSV reader has decoded so far, in order.
spec fn decoded_rows() -> [Row] {
  csv.LineReader.decode<Row>.calls.filter_map(call => call.result)
}

// Whether the CSV reader has refused a line or one of its cells, or found a quote left open.
spec fn has_reader_failed() -> Bool {
  csv.LineReader.add_line returned :invalid(_)
    or csv.LineReader.is_mid_row returned true
    or csv.LineReader.decode<Row> failed
}

// Has the reader split one line into cells. They have to end on that line, since two ditto marks
// can't be told from a quoted cell that holds all the rows between them.
fn split_line(edit reader: csv.LineReader, text: Str, line: Size) -> csv.LineResult {
  if text.has('\r') { fail BadLine { line, flaw: :carriage_return } }
  outcome = reader.add_line(text)
  if outcome is :invalid(kind) { fail csv.ParseError { line, kind } }
  if reader.is_mid_row() { fail BadLine { line, flaw: :open_quote } }
  outcome
}

// A column's name, as the CSV reader matches it.
fn column_key(name: Str) -> Str { name.trim_chars(ascii_set(" \t")) }

fn is_needed(name: Str) -> Bool { needed_columns.has(column_key(name)) }

fn repeats_a_needed_column(reader: csv.LineReader) -> Bool {
  for i, name in reader.names {
    if reader.overridden[i] and is_needed(name) { return true }
  }

  false
}

// Returns a reader for the rows below this header, whose other columns may repeat a name.
fn read_header(text: Str, line: Size) -> csv.LineReader {
  var reader = csv.named_line_reader_with(csv.Options {
    header_rules: csv.HeaderRules { duplicate_names: :first },
    max_row_bytes: system.no_limit,
  })

  // The reader would drop a byte-order mark from its first line, but the file's is already gone.
  _ = reader.add_line("")
  _ = split_line(edit reader, text, line)
  if repeats_a_needed_column(reader) { fail csv.ParseError { line, kind: :duplicate_column } }
  reader
}

// Lists the columns that may have been meant for a missing one. The CSV reader's own list would
// have a repeated name twice, and a long one cut short.
fn other_columns_hint(names: [Text]) -> Text {
  others = Set.of(names.filter(name => not is_needed(name))).keys()
  if others.is_empty() { return "" }
  listed = others.first_items(3).map(name => "'{name}'").join(" or ")
  "no field matches {listed}{if others.size > 3 { " or some more" } else { "" }}"
}

// Whether the first cell begins with #. This looks at the line itself, since a comment may not be
// valid CSV.
fn is_comment(text: Str) -> Bool {
  unicode.trim(unicode.trim(text).trim_prefix(`"`)).starts_with("#")
}

fn read_row(edit reader: csv.LineReader, text: Str, line: Size) -> Row {
  if is_comment(text) { fail BadLine { line, flaw: :comment } }
  if split_line(edit reader, text, line) is not :row { panic("only a blank line isn't a row") }
  reader.decode<Row>(csv.RecordOptions { trim_cells: true }) catch e {
    is_missing = not reader.names.any(name => column_key(name) == column_key(e.column))
    hint = if is_missing { other_columns_hint(reader.names) } else { e.hint }
    fail csv.RecordError { ..e, line, hint }
  }
}

// A row at 0 seconds begins an observation, and the rows after it are the rest of its track.
pub fn read_night(text: Str) -> List<Observation> {
  claim if succeeds { is_listed_by(result, decoded_rows()) }
  claim (fails BadRow) == not are_acceptable(decoded_rows())

  // No line is swallowed by another, or read twice. Each is split in its turn, under its own
  // number.
  claim if succeeds { decoded_rows().size == filled_count(text.lines()) - 1 }
  claim before split_line(_, given, line) {
    not given.is_empty()
      and text.lines().get(line - 1) == given
      and filled_count(text.lines()[..line - 1]) == split_line.calls.size
  }

  // A good list is never turned away.
  claim if fails {
    fails BadRow
      or has_reader_failed()
      or repeats_a_needed_column returned true
      or filled_count(text.lines()) <= 1
      or has_flawed_line(text.lines())
  }

  lines = text.lines()
  header = lines.find_where(line => not line.is_empty()) else fail EmptyNight {}
  var night = List<Observation>(), reader = read_header(lines[header], header + 1)
  spec var rows: List<Row> = []
  for i in header + 1..lines.size {
    invariant rows == decoded_rows() and is_listed_by(night, rows)
    invariant are_acceptable(rows)
    invariant rows.size == filled_count(lines[..i]) - 1
    invariant split_line.calls.size == rows.size + 1

    if lines[i].is_empty() { continue }
    row = read_row(edit reader, lines[i], i + 1)
    add_row(edit night, row, proof_only(rows)) catch problem {
      fail BadRow { line: i + 1, problem }
    }

    spec rows = rows + [row]
  }

  if night.is_empty() { fail EmptyNight {} }
  night
}

fn add_row(edit night: List<Observation>, row: Row, earlier: ProofOnly<List<Row>>) {
  proved require is_listed_by(night, earlier)
  claim succeeds == row.can_follow(earlier)
  claim if succeeds { is_listed_by(night, earlier + [row]) }

  target = row.name()
  if target.is_empty() { fail Problem.no_target }
  if row.seconds == 0 {
    return night.push(Observation {
      target,
      mount: Track.new(row.azimuth),
      rotator: Track.new(row.rotator),
    })
  }

  latest = night.pop() else fail Problem.no_start
  if latest.target != target { fail Problem.no_start }
  night.push(latest.extended(row.seconds, row.azimuth, row.rotator) catch e {
    fail match e {
      :not_later => Problem.not_later
      :half_turn => Problem.half_turn
    }
  })
}
