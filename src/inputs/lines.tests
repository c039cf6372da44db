import ../helpers { observation_of }
import ./lists { read_night }
import ./samples { Place, Plain, Space, error_from, header, quoted, spaces }

test "columns are found by name, and spaces around cells are dropped" {
  expect read_night("rotator, altitude, azimuth, seconds, target\r\n5, 60, 1.5, 0, Vega\r\n")
    == [observation_of([1.5], [5])]
}

test "other columns are ignored, even if two have the same name or are blank" {
  names =
    each("target,seconds,azimuth,error,rotator,error", "target, seconds, azimuth, , rotator, ")
  expect read_night("{names}\nVega,0,1.5,0.1,5,0.2\n") == [observation_of([1.5], [5])]
}

// What another column's name or cell might look like. There are few, so that they often repeat.
table Filler | cell: Str {
  empty      | ""
  blank      | " "
  word       | "error"
  padded     | " error"
  number     | "7"
  capital    | "Azimuth"
  comma      | `"error, ""rms"""`
  long       | "parallactic angle of the camera on its rotator (deg)"
}

data OtherColumn { place: Place, name: Filler, value: Filler }

// Adds a line with the other columns among its four cells. The first line is the header.
fn add_line(edit list: Text, cells: Str, others: [OtherColumn]) {
  var line = cells.split(',').list()
  for other in others {
    line.insert(other.place, if list.is_blank() { other.name.cell } else { other.value.cell })
  }

  list.add("{line.join(",")}\n")
}

test "other columns never change what's read" (others: List<OtherColumn>) {
  var list: Text = each("", "\n")
  for cells in ["target, seconds, azimuth, rotator", "Vega,0,350,5", "Vega,100,10,6"] {
    add_line(edit list, cells, others)
  }

  expect read_night(list) == [observation_of([350, 10], [5, 6])]

  // A bad row is still found on its own line.
  line_number = list.count("\n") + 1
  add_line(edit list, "Vega,100,11,7", others)
  expect read_night(list) fails BadLine { line_number, problem: :not_later }
}

test "a column that's needed can't be given twice" (others: List<OtherColumn>) {
  repeated = each("target", "seconds", "azimuth", "rotator", " azimuth")
  var list = ""
  add_line(edit list, "target,seconds,azimuth,rotator,{repeated}", others)
  add_line(edit list, "Vega,0,350,5,0", others)
  _ = read_night(list) catch e {
    expect "{e}".contains("the same name") or "{e}".contains("appears twice")
    return
  }

  panic("the list was accepted")
}

test "a missing column's error lists the first three other names, each once and in full" (
  others: List<OtherColumn>,
) {
  needed: List<Str> = ["target", "seconds", "azimuth", "rotator"]
  missing = each(needed)
  var list = "\n"
  add_line(
    edit list,
    needed.map(name => if name == missing { "rot" } else { name }).join(","),
    others,
  )
  add_line(edit list, "Vega,0,350,5", others)
  names = Set.of(csv.rows(list, ',')[0]).keys().filter(name => not needed.has(name))

  reason = error_from(list)
  listed = reason.split('\'').list()[2..].chunks(2).map(pair => "{pair[0]}")
  expect reason.starts_with("{missing}: there's no column") and reason.ends_with("on line 3")
  expect listed == names.first_items(3)
  expect reason.contains("or some more") == (names.size > 3)
}

test "a number is never rounded or clamped" {
  expect error_from(header + "A,0,1.1234567,0")
    == "azimuth: must be a number with at most 6 decimal places, on line 2"
  expect error_from(header + "A,0,1.9218e+02,0")
    == "azimuth: must be a number with at most 6 decimal places, on line 2"
  expect error_from(header + "A,0,0,nan")
    == "rotator: must be a number with at most 6 decimal places, on line 2"
  expect error_from(header + "A,0,4000,0") == "azimuth: must be -3600 to 3600, on line 2"
  expect error_from(header + "A,-1,0,0") == "seconds: must be 0 to 1000000, on line 2"
}

table Column | cell: Str {
  note       | "clear"
  target     | "Vega"
  seconds    | "0"
  azimuth    | "10"
  rotator    | "5"
}

test "a row is a comment just when its first cell begins with #, whichever column that is" (
  first: Column,
  marked: Column,
  indent: List<Space>,
  prefix: Plain,
  is_quoted: Bool,
) {
  columns = [first] + Column.all.filter(column => column != first)
  before = if prefix is :empty { "" } else if is_quoted { prefix.cell } else { "x" }
  mark = "{spaces(indent)}{before}#{marked.cell}"
  cell = if is_quoted { quoted(mark) } else { mark }
  reason = error_from(
    [
      columns.map(column => column.name).join(","),
      columns.map(column => column.cell).join(","),
      "",
      columns.map(column => if column == marked { cell[..] } else { column.cell }).join(","),
    ].join("\n")
  )

  if marked == first and prefix is :empty {
    expect reason.starts_with("line 4: a list can't have comments")
  } else if marked is :note | :target {
    expect reason == "no error"
  } else {
    expect reason.starts_with("{marked.name}: must be a number")
  }
}

test "a comment is called one, even if it isn't valid CSV" (indent: List<Space>, rest: Text) {
  comment = each(rest, " after midnight", `"M31, core",0,10,5`, ` 5" off`)
  expect error_from(header + "{spaces(indent)}#{comment}")
    .starts_with("line 2: a list can't have comments")
}
