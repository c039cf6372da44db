// Reads one line of a list as CSV: the header, or a row below it.
import csv
import system
import unicode
import ./problems { BadLine }
import ./rows { Row }

const needed_columns: List<Text> = csv.column_names<Row>()

// Has the reader split one line into cells. They have to end on that line, since two ditto marks
// can't be told from a quoted cell that holds all the rows between them.
pub fn split_line(edit reader: csv.LineReader, text: Str, line: Size) -> csv.LineResult {
  if text.has('\r') { fail BadLine { line, flaw: :carriage_return } }
  outcome = reader.add_line(text)
  if outcome is :invalid(kind) { fail csv.ParseError { line, kind } }
  if reader.is_mid_row() { fail BadLine { line, flaw: :open_quote } }
  outcome
}

// A column's name, as the CSV reader matches it.
fn column_key(name: Str) -> Str { name.trim_chars(ascii_set(" \t")) }

fn is_needed(name: Str) -> Bool { needed_columns.has(column_key(name)) }

pub fn repeats_a_needed_column(reader: csv.LineReader) -> Bool {
  for i, name in reader.names {
    if reader.overridden[i] and is_needed(name) { return true }
  }

  false
}

// Returns a reader for the rows below this header, whose other columns may repeat a name.
pub fn read_header(text: Str, line: Size) -> csv.LineReader {
  var reader = csv.named_line_reader_with(csv.Options {
    header_rules: csv.HeaderRules { duplicate_names: :first },
    max_row_bytes: system.no_limit,
  })

  // The reader would drop a byte-order mark from its first line, but the file's is already gone.
  _ = reader.add_line("")
  _ = split_line(edit reader, text, line)
  if repeats_a_needed_column(reader) { fail csv.ParseError { line, kind: :duplicate_column } }
  reader
}

// Lists the columns that may have been meant for a missing one. The CSV reader's own list would
// have a repeated name twice, and a long one cut short.
fn other_columns_hint(names: [Text]) -> Text {
  others = Set.of(names.filter(name => not is_needed(name))).keys()
  if others.is_empty() { return "" }
  listed = others.first_items(3).map(name => "'{name}'").join(" or ")
  "no field matches {listed}{if others.size > 3 { " or some more" } else { "" }}"
}

// Whether the first cell begins with #. This looks at the line itself, since a comment may not be
// valid CSV.
pub fn is_comment(text: Str) -> Bool {
  unicode.trim(unicode.trim(text).trim_prefix(`"`)).starts_with("#")
}

pub fn read_row(edit reader: csv.LineReader, text: Str, line: Size) -> Row {
  if is_comment(text) { fail BadLine { line, flaw: :comment } }
  if split_line(edit reader, text, line) is not :row { panic("only a blank line isn't a row") }
  reader.decode<Row>(csv.RecordOptions { trim_cells: true }) catch e {
    is_missing = not reader.names.any(name => column_key(name) == column_key(e.column))
    hint = if is_missing { other_columns_hint(reader.names) } else { e.hint }
    fail csv.RecordError { ..e, line, hint }
  }
}
