// Reads the night's list, a line at a time.
import csv
import ../observations { Observation }
import ./lines { is_comment, read_header, read_row, repeats_a_needed_column, split_line }
import ./problems { BadLine, EmptyNight }
import ./rows { Row, add_row, are_acceptable, is_listed_by }

// How many lines aren't blank. The first of them is the header.
spec fn filled_count(lines: [Str]) -> Int { lines.count(line => not line.is_empty()) }

// Whether a line has a CR inside it, or is a comment below the header.
spec fn has_flawed_line(lines: [Str]) -> Bool {
  any i, line in lines {
    line.has('\r') or (filled_count(lines[..i]) > 0 and is_comment(line))
  }
}

// The rows that the CSV reader has decoded so far, in order.
spec fn decoded_rows() -> [Row] {
  csv.LineReader.decode<Row>.calls.filter_map(call => call.result)
}

// Whether the CSV reader has refused a line or one of its cells, or found a quote left open.
spec fn has_reader_failed() -> Bool {
  csv.LineReader.add_line returned :invalid(_)
    or csv.LineReader.is_mid_row returned true
    or csv.LineReader.decode<Row> failed
}

pub fn read_night(list: Str) -> List<Observation> {
  claim if succeeds { is_listed_by(result, decoded_rows()) }

  spec is_row_refused = fails BadLine {
    problem: :no_target | :no_start | :not_later | :half_turn,
    ..,
  }

  claim is_row_refused == not are_acceptable(decoded_rows())

  // No line is swallowed by another, or read twice. Each is split in its turn, under its own
  // number.
  claim if succeeds { decoded_rows().size == filled_count(list.lines()) - 1 }
  claim before split_line(_, line, line_number) {
    not line.is_empty()
      and list.lines().get(line_number - 1) == line
      and filled_count(list.lines()[..line_number - 1]) == split_line.calls.size
  }

  // A good list is never turned away.
  claim if fails {
    is_row_refused
      or has_reader_failed()
      or repeats_a_needed_column returned true
      or filled_count(list.lines()) <= 1
      or has_flawed_line(list.lines())
  }

  lines = list.lines()  // This also drops a byte-order mark from the start of the list.
  header_at = lines.find_where(line => not line.is_empty()) else fail EmptyNight {}
  var night = List<Observation>(), reader = read_header(lines[header_at], header_at + 1)
  spec var rows: List<Row> = []
  for i in header_at + 1..lines.size {
    invariant rows == decoded_rows() and is_listed_by(night, rows)
    invariant are_acceptable(rows)
    invariant rows.size == filled_count(lines[..i]) - 1
    invariant split_line.calls.size == rows.size + 1

    if lines[i].is_empty() { continue }
    row = read_row(edit reader, lines[i], i + 1)
    add_row(edit night, row, proof_only(rows)) catch problem {
      fail BadLine { line_number: i + 1, problem }
    }

    spec rows = rows + [row]
  }

  if night.is_empty() { fail EmptyNight {} }
  night
}
