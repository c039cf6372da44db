// Reads one line of a list as CSV: the header, or a row below it.
import csv
import system
import unicode
import ./problems { BadLine, other_columns_hint }
import ./rows { Row }

const needed_columns: List<Text> = csv.column_names<Row>()

// Has the reader split one line into cells. They have to end on that line, since two ditto marks
// can't be told from a quoted cell that holds all the rows between them.
pub fn split_line(edit reader: csv.LineReader, line: Str, line_number: Size) -> csv.LineResult {
  if line.has('\r') { fail BadLine { line_number, problem: :carriage_return } }
  outcome = reader.add_line(line)
  if outcome is :invalid(kind) { fail csv.ParseError { line: line_number, kind } }
  if reader.is_mid_row() { fail BadLine { line_number, problem: :open_quote } }
  outcome
}

// A column's name, as the CSV reader matches it.
fn column_key(name: Str) -> Str { name.trim_chars(ascii_set(" \t")) }

fn is_needed(name: Str) -> Bool { needed_columns.has(column_key(name)) }

pub fn repeats_a_needed_column(reader: csv.LineReader) -> Bool {
  for i, name in reader.names {
    if reader.overridden[i] and is_needed(name) { return true }
  }

  false
}

// Returns a reader for the rows below this header, whose other columns may repeat a name.
pub fn read_header(line: Str, line_number: Size) -> csv.LineReader {
  var reader = csv.named_line_reader_with(csv.Options {
    header_rules: csv.HeaderRules { duplicate_names: :first },
    max_row_bytes: system.no_limit,
  })

  // `Str.lines` dropped the file's byte-order mark when `read_night` split the list, so one that's
  // still here is part of a column's name. The reader would drop it from the first line that it's
  // given, so that has to be an empty one.
  _ = reader.add_line("")
  _ = split_line(edit reader, line, line_number)
  if repeats_a_needed_column(reader) {
    fail csv.ParseError { line: line_number, kind: :duplicate_column }
  }

  reader
}

// Whether the first cell begins with #. This looks at the line itself, since a comment may not be
// valid CSV.
pub fn is_comment(line: Str) -> Bool {
  unicode.trim(unicode.trim(line).trim_prefix(`"`)).starts_with("#")
}

pub fn read_row(edit reader: csv.LineReader, line: Str, line_number: Size) -> Row {
  if is_comment(line) { fail BadLine { line_number, problem: :comment } }
  if split_line(edit reader, line, line_number) is not :row {
    panic("only a blank line isn't a row")
  }

  reader.decode<Row>(csv.RecordOptions { trim_cells: true }) catch e {
    is_missing = not reader.names.any(name => column_key(name) == column_key(e.column))
    hint = if is_missing {
      other_columns_hint(reader.names.filter(name => not is_needed(name)))
    } else {
      e.hint
    }

    fail csv.RecordError { ..e, line: line_number, hint }
  }
}
