import ../helpers { frame, observation_of }
import ./lists { read_night }
import ./problems { BadLine }
import ./samples { Space, header, quoted, spaces, white_space }

test "a row at 0 seconds begins an observation, even of the same target" {
  expect read_night(header + "Vega,0,350,5\nVega,100,10,6\nVega,0,11,7\n")
    == [observation_of([350, 10], [5, 6]), observation_of([11], [7])]
}

test "a row that doesn't belong to a track is refused, with its line" {
  expect read_night(header + " ,0,0,0") fails BadLine { line_number: 2, problem: :no_target }
  expect read_night(header + "A,5,0,0") fails BadLine { line_number: 2, problem: :no_start }
  expect read_night(header + "A,0,0,0\nB,5,0,0") fails BadLine {
    line_number: 3,
    problem: :no_start,
  }

  expect read_night(header + "A,0,0,0\nA,5,0,0\nA,5,0,0") fails BadLine {
    line_number: 4,
    problem: :not_later,
  }

  expect read_night(header + "A,0,0,0\n" + each("A,5,180,0", "A,5,0,-180")) fails BadLine {
    line_number: 3,
    problem: :half_turn,
  }
}

// These only look alike, or hold something invisible that isn't white space at an end.
table Name   | text: Str {
  plain      | "ι Boötis"
  lower      | "ι boötis"
  no_break   | "ι\u{a0}Boötis"
  decomposed | "ι Boo\u{308}tis"
  zero_width | "ι Boötis\u{200b}"
  marked     | "\u{feff}ι Boötis"
}

data Padding { before: List<Space>, after: List<Space>, is_quoted: Bool }

fn Padding.around(self, name: Str) -> Text {
  cell = "{spaces(@before)}{name}{spaces(@after)}"
  if @is_quoted { quoted(cell) } else { cell }
}

test "a name is read as what's between the white space at its ends" (
  first: Name,
  second: Name,
  paddings: (Padding, Padding),
) {
  list = "{header}{paddings.0.around(first.text)},0,10,5\n{paddings.1.around(second.text)},100,11,6"
  if first == second {
    expect read_night(list) == [frame(first.text, [10, 11], [5, 6])]
  } else {
    expect read_night(list) fails BadLine { line_number: 3, problem: :no_start }
  }
}

test "every kind of white space is dropped, and alone it isn't a name" (padding: Padding) {
  space = "{each(white_space)}"
  expect read_night("{header}{space}Vega{space},0,10,5") == [observation_of([10], [5])]
  expect read_night("{header}{padding.around(space)},0,10,5") fails BadLine {
    line_number: 2,
    problem: :no_target,
  }
}
