import ../helpers { observation_of }
import ./samples { Place, Plain, error_from, header }

test "an error's line counts the header and blank lines" {
  expect error_from(header + "\n\r\nA,0,x,0").ends_with("on line 4")
  expect error_from(header + "\nA,0,0\n")
    == "a row has a different number of cells than the header, on line 3"
  expect read_night("\n\n" + header + "\nA,5,0,0") fails BadLine {
    line_number: 5,
    problem: :no_start,
  }

  expect read_night(header + "\nA,0,0,\"" + each("", "\n")) fails BadLine {
    line_number: 3,
    problem: :open_quote,
  }

  expect read_night(header + "\nA,0,0,0\r") fails BadLine {
    line_number: 3,
    problem: :carriage_return,
  }
}

test "only the byte-order mark that begins the file is dropped" {
  expect read_night("\u{feff}" + header + "Vega,0,1,5") == [observation_of([1], [5])]
  expect read_night(
    each("\u{feff}", "\n") + "\u{feff}" + header + "Vega,0,1,5"
  ) fails csv.RecordError { .. }
}

test "a line may be of any length" {
  expect read_night("note,{header}{"x".repeat(2_000_000)},Vega,0,1,5") == [observation_of([1], [5])]
}

// What a person might leave in a column of notes, or call that column.
type Note = plain(Plain) | broken(Broken)

table Broken | cell: Str {
  ditto      | `"`
  line_feed  | "\"a\nb\""
  both       | "\"\r\n\""
  carriage   | "\"a\rb\""
  unquoted   | "a\rb"
}

table Ending | text: Str {
  unix       | "\n"
  windows    | "\r\n"
  blank      | "\n\n"
  blanks     | "\r\n\r\n\n"
}

data NotedLine { note: Note, ending: Ending }

test "each line is one row, or the first that has a line break in a cell is refused" (
  place: Place,
  heading: NotedLine,
  rows: List<NotedLine>,
) {
  var list: Text = each("", "\n", "\u{feff}\r\n"), first_broken: Int? = none
  for i, line in [heading] + rows + [NotedLine { note: :plain(:word), ending: :unix }] {
    if line.note is :broken(_) and first_broken is none { first_broken = list.count("\n") + 1 }
    row: Text = if i == 0 { header.trim() } else { "Vega,{(i - 1) * 100},10,5" }
    var cells = row.split(',').list()
    cells.insert(place, match line.note {
      :plain(note) => note.cell
      :broken(note) => note.cell
    })

    list.add(cells.join(",") + line.ending.text)
  }

  night = read_night(list) catch e {
    line_number = first_broken else panic("a good list was refused: {e}")
    expect "{e}".starts_with("line {line_number}: a cell holds a line break")
    return
  }

  expect first_broken is none
  expect night == [observation_of(List.filled(rows.size + 1, 10), List.filled(rows.size + 1, 5))]
}

// Pieces of a damaged list.
table Scrap | text: Str {
  row       | "Vega,0,10,5"
  names     | "target,seconds,azimuth,rotator"
  word      | "x"
  comma     | ","
  quote     | `"`
  hash      | "#"
  line_feed | "\n"
  carriage  | "\r"
  mark      | "\u{feff}"
}

test "an error only names a line that's in the list, and isn't blank" (scraps: List<Scrap>) {
  list = each("", header) + scraps.map(scrap => scrap.text).join("")
  reason = error_from(list)
  if reason == "no error" or reason == "there are no observations" { return }
  digits = reason.cut_text("line ").1 else panic("no line is named: {reason}")
  line_number =
    digits.split_in(ascii_set(": ")).first()?.to_int() else panic("that's no line: {reason}")
  expect list.lines().get(line_number - 1) is some(line) and not line.is_empty()
}

test "an empty list is refused" { expect read_night(each("", header)) fails EmptyNight {} }
