import ../helpers { frame, observation_of }

const header = "target,seconds,azimuth,rotator\n"

test "a row at 0 seconds begins an observation, even of the same target" {
  expect read_night(header + "Vega,0,350,5\nVega,100,10,6\nVega,0,11,7\n")
    == [observation_of([350, 10], [5, 6]), observation_of([11], [7])]
}

test "columns are found by name, and spaces around cells are dropped" {
  expect read_night("rotator, altitude, azimuth, seconds, target\r\n5, 60, 1.5, 0, Vega\r\n")
    == [observation_of([1.5], [5])]
}

test "other columns are ignored, even if two have the same name or are blank" {
  names =
    each("target,seconds,azimuth,error,rotator,error", "target, seconds, azimuth, , rotator, ")
  expect read_night("{names}\nVega,0,1.5,0.1,5,0.2\n") == [observation_of([1.5], [5])]
}

fn list_error(list: Str) -> Text {
  _ = read_night(list) catch e { return "{e}" }
  "no error"
}

fn night_error(rows: Str) -> Text { list_error(header + rows) }

test "a row that doesn't belong to a track is refused, with its line" {
  expect read_night(header + " ,0,0,0") fails BadLine { line_number: 2, problem: :no_target }
  expect read_night(header + "A,5,0,0") fails BadLine { line_number: 2, problem: :no_start }
  expect read_night(header + "A,0,0,0\nB,5,0,0") fails BadLine {
    line_number: 3,
    problem: :no_start,
  }

  expect read_night(header + "A,0,0,0\nA,5,0,0\nA,5,0,0") fails BadLine {
    line_number: 4,
    problem: :not_later,
  }

  expect read_night(header + "A,0,0,0\n" + each("A,5,180,0", "A,5,0,-180")) fails BadLine {
    line_number: 3,
    problem: :half_turn,
  }
}

test "a number is never rounded or clamped" {
  expect night_error("A,0,1.1234567,0")
    == "azimuth: must be a number with at most 6 decimal places, on line 2"
  expect night_error("A,0,1.9218e+02,0")
    == "azimuth: must be a number with at most 6 decimal places, on line 2"
  expect night_error("A,0,0,nan")
    == "rotator: must be a number with at most 6 decimal places, on line 2"
  expect night_error("A,0,4000,0") == "azimuth: must be -3600 to 3600, on line 2"
  expect night_error("A,-1,0,0") == "seconds: must be 0 to 1000000, on line 2"
}

// What another column's name or cell might look like. There are few, so that they often repeat.
table Filler | cell: Str {
  empty      | ""
  blank      | " "
  word       | "error"
  padded     | " error"
  number     | "7"
  numbered   | "1 error"
  capital    | "Azimuth"
  comma      | `"error, ""rms"""`
  long       | "parallactic angle of the camera on its rotator (deg)"
}

type Place = Int where 0 <= it <= 4
data OtherColumn { place: Place, name: Filler, value: Filler }

// Adds a line with the other columns among its four cells. The first line is the header.
fn add_line(edit list: Text, cells: Str, others: [OtherColumn]) {
  var line = cells.split(',').list()
  for other in others {
    line.insert(other.place, if list.is_blank() { other.name.cell } else { other.value.cell })
  }

  list.add("{line.join(",")}\n")
}

test "other columns never change what's read" (others: List<OtherColumn>) {
  var list: Text = each("", "\n")
  for cells in ["target, seconds, azimuth, rotator", "Vega,0,350,5", "Vega,100,10,6"] {
    add_line(edit list, cells, others)
  }

  expect read_night(list) == [observation_of([350, 10], [5, 6])]

  // A bad row is still found on its own line.
  line_number = list.count("\n") + 1
  add_line(edit list, "Vega,100,11,7", others)
  expect read_night(list) fails BadLine { line_number, problem: :not_later }
}

test "a column that's needed can't be given twice" (others: List<OtherColumn>) {
  repeated = each("target", "seconds", "azimuth", "rotator", " azimuth")
  var list = ""
  add_line(edit list, "target,seconds,azimuth,rotator,{repeated}", others)
  add_line(edit list, "Vega,0,350,5,0", others)
  _ = read_night(list) catch e {
    expect "{e}".contains("the same name") or "{e}".contains("appears twice")
    return
  }

  panic("the list was accepted")
}

test "a missing column's error lists the first three other names, each once and in full" (
  others: List<OtherColumn>,
) {
  needed: List<Str> = ["target", "seconds", "azimuth", "rotator"]
  missing = each(needed)
  var list = "\n"
  add_line(
    edit list,
    needed.map(name => if name == missing { "rot" } else { name }).join(","),
    others,
  )
  add_line(edit list, "Vega,0,350,5", others)
  names = Set.of(csv.rows(list, ',')[0]).keys().filter(name => not needed.has(name))

  reason = list_error(list)
  listed = reason.split('\'').list()[2..].chunks(2).map(pair => "{pair[0]}")
  expect reason.starts_with("{missing}: there's no column") and reason.ends_with("on line 3")
  expect listed == names.first_items(3)
  expect reason.contains("or some more") == (names.size > 3)
}

test "an error's line counts the header and blank lines" {
  expect night_error("\n\r\nA,0,x,0").ends_with("on line 4")
  expect night_error("\nA,0,0\n")
    == "a row has a different number of cells than the header, on line 3"
  expect read_night("\n\n" + header + "\nA,5,0,0") fails BadLine {
    line_number: 5,
    problem: :no_start,
  }

  expect read_night(header + "\nA,0,0,\"" + each("", "\n")) fails BadLine {
    line_number: 3,
    problem: :open_quote,
  }

  expect read_night(header + "\nA,0,0,0\r") fails BadLine {
    line_number: 3,
    problem: :carriage_return,
  }
}

test "only the byte-order mark that begins the file is dropped" {
  expect read_night("\u{feff}" + header + "Vega,0,1,5") == [observation_of([1], [5])]
  expect read_night(
    each("\u{feff}", "\n") + "\u{feff}" + header + "Vega,0,1,5"
  ) fails csv.RecordError { .. }
}

test "a line may be of any length" {
  expect read_night("note,{header}{"x".repeat(2_000_000)},Vega,0,1,5") == [observation_of([1], [5])]
}

// What a person might leave in a column of notes, or call that column.
type Note = plain(Plain) | broken(Broken)

table Plain | cell: Str {
  empty     | ""
  word      | "clear"
  comma     | `"thin, high"`
  quotes    | `"5"" off"`
  separator | "a\u{2028}b"
}

table Broken | cell: Str {
  ditto      | `"`
  line_feed  | "\"a\nb\""
  both       | "\"\r\n\""
  carriage   | "\"a\rb\""
  unquoted   | "a\rb"
}

table Ending | text: Str {
  unix       | "\n"
  windows    | "\r\n"
  blank      | "\n\n"
  blanks     | "\r\n\r\n\n"
}

data NotedLine { note: Note, ending: Ending }

test "each line is one row, or the first that has a line break in a cell is refused" (
  place: Place,
  heading: NotedLine,
  rows: List<NotedLine>,
) {
  var list: Text = each("", "\n", "\u{feff}\r\n"), first_broken: Int? = none
  for i, line in [heading] + rows + [NotedLine { note: :plain(:word), ending: :unix }] {
    if line.note is :broken(_) and first_broken is none { first_broken = list.count("\n") + 1 }
    row: Text = if i == 0 { header.trim() } else { "Vega,{(i - 1) * 100},10,5" }
    var cells = row.split(',').list()
    cells.insert(place, match line.note {
      :plain(note) => note.cell
      :broken(note) => note.cell
    })

    list.add(cells.join(",") + line.ending.text)
  }

  night = read_night(list) catch e {
    line_number = first_broken else panic("a good list was refused: {e}")
    expect "{e}".starts_with("line {line_number}: a cell holds a line break")
    return
  }

  expect first_broken is none
  expect night == [observation_of(List.filled(rows.size + 1, 10), List.filled(rows.size + 1, 5))]
}

// Pieces of a damaged list.
table Scrap | text: Str {
  row       | "Vega,0,10,5"
  names     | "target,seconds,azimuth,rotator"
  word      | "x"
  comma     | ","
  quote     | `"`
  hash      | "#"
  line_feed | "\n"
  carriage  | "\r"
  mark      | "\u{feff}"
}

test "an error only names a line that's in the list, and isn't blank" (scraps: List<Scrap>) {
  list = each("", header) + scraps.map(scrap => scrap.text).join("")
  reason = list_error(list)
  if reason == "no error" or reason == "there are no observations" { return }
  digits = reason.cut_text("line ").1 else panic("no line is named: {reason}")
  line_number =
    digits.split_in(ascii_set(": ")).first()?.to_int() else panic("that's no line: {reason}")
  expect list.lines().get(line_number - 1) is some(line) and not line.is_empty()
}

// Unicode's White_Space characters, apart from LF and CR.
const white_space: List<Char> = (
  "\t\u{b}\u{c} \u{85}\u{a0}\u{1680}\u{2000}\u{2001}\u{2002}\u{2003}\u{2004}"
    + "\u{2005}\u{2006}\u{2007}\u{2008}\u{2009}\u{200a}\u{2028}\u{2029}\u{202f}\u{205f}\u{3000}"
).char_list()

type Space = Int where 0 <= it < 23

fn spaces(picks: [Space]) -> Text { picks.map(pick => "{white_space[pick]}").join("") }

fn quoted(cell: Str) -> Text { `"` + cell.replace(`"`, `""`) + `"` }

table Column | cell: Str {
  note       | "clear"
  target     | "Vega"
  seconds    | "0"
  azimuth    | "10"
  rotator    | "5"
}

test "a row is a comment just when its first cell begins with #, whichever column that is" (
  first: Column,
  marked: Column,
  indent: List<Space>,
  prefix: Plain,
  is_quoted: Bool,
) {
  columns = [first] + Column.all.filter(column => column != first)
  before = if prefix is :empty { "" } else if is_quoted { prefix.cell } else { "x" }
  mark = "{spaces(indent)}{before}#{marked.cell}"
  cell = if is_quoted { quoted(mark) } else { mark }
  reason = list_error(
    [
      columns.map(column => column.name).join(","),
      columns.map(column => column.cell).join(","),
      "",
      columns.map(column => if column == marked { cell[..] } else { column.cell }).join(","),
    ].join("\n")
  )

  if marked == first and prefix is :empty {
    expect reason.starts_with("line 4: a list can't have comments")
  } else if marked is :note | :target {
    expect reason == "no error"
  } else {
    expect reason.starts_with("{marked.name}: must be a number")
  }
}

test "a comment is called one, even if it isn't valid CSV" (indent: List<Space>, rest: Text) {
  comment = each(rest, " after midnight", `"M31, core",0,10,5`, ` 5" off`)
  expect night_error("{spaces(indent)}#{comment}").starts_with("line 2: a list can't have comments")
}

// These only look alike, or hold something invisible that isn't white space at an end.
table Name   | text: Str {
  plain      | "ι Boötis"
  lower      | "ι boötis"
  no_break   | "ι\u{a0}Boötis"
  decomposed | "ι Boo\u{308}tis"
  zero_width | "ι Boötis\u{200b}"
  marked     | "\u{feff}ι Boötis"
}

data Padding { before: List<Space>, after: List<Space>, is_quoted: Bool }

fn Padding.around(self, name: Str) -> Text {
  cell = "{spaces(@before)}{name}{spaces(@after)}"
  if @is_quoted { quoted(cell) } else { cell }
}

test "a name is read as what's between the white space at its ends" (
  first: Name,
  second: Name,
  paddings: (Padding, Padding),
) {
  list = "{header}{paddings.0.around(first.text)},0,10,5\n{paddings.1.around(second.text)},100,11,6"
  if first == second {
    expect read_night(list) == [frame(first.text, [10, 11], [5, 6])]
  } else {
    expect read_night(list) fails BadLine { line_number: 3, problem: :no_start }
  }
}

test "every kind of white space is dropped, and alone it isn't a name" (padding: Padding) {
  space = "{each(white_space)}"
  expect read_night("{header}{space}Vega{space},0,10,5") == [observation_of([10], [5])]
  expect read_night("{header}{padding.around(space)},0,10,5") fails BadLine {
    line_number: 2,
    problem: :no_target,
  }
}

test "an empty list is refused" { expect read_night(each("", header)) fails EmptyNight {} }
