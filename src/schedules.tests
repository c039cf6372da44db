import ./angles { Angle }
import ./attempts { attempt }
import ./helpers { frame, telescope }
import ./sequences { Standing }
import ./telescopes { Pose }
import ./tracks { Track }

// Returns the whole seconds for an exposure that starts at its first sample's two positions.
fn seconds_for(samples: [(Elapsed, Angle, Angle)]) -> Int {
  start = Pose { mount: samples[0].1, rotator: samples[0].2 }
  var observation = Observation {
    target: "Vega",
    mount: Track.new(start.mount),
    rotator: Track.new(start.rotator),
  }

  for (time, mount, rotator) in samples[1..] {
    observation = observation.extended(time, mount, rotator)
  }

  made = attempt(telescope, observation, Standing { pose: start }, start)
  tracking_seconds(telescope, observation, made)
}

test "a finished exposure is rounded to the nearest second, with a half going up" {
  expect seconds_for([(0, 10, 0)]) == 0
  expect seconds_for([(0, 10, 0), (0.5, 10.5, 0)]) == 1
  expect seconds_for([(0, 10, 0), (30.499, 11, 0)]) == 30
  expect seconds_for([(0, 10, 0), (30.5, 11, 0)]) == 31
  expect seconds_for([(0, -270, 0), (999_999.5, -269, 0)]) == 1_000_000
}

test "an exposure that stops is never rounded up" {
  expect seconds_for([(0, 250, 0), (100, 280, 0)]) == 66
  expect seconds_for([(0, 0, -190), (100, 0, -200.000001)]) == 99
  expect seconds_for([(0, 269.999, 0), (1, 270.001, 0)]) == 0
  expect seconds_for([(0, 100, 0), (590.5, 110, 0), (600, 200, 0)]) == 590
  expect seconds_for([(0, 100, 0), (590.5, 110, 0), (590.6, 111, 0)]) == 590
  expect seconds_for([(0, 260, 0), (100, 280, 0)]) == 50
}

test "a finished exposure isn't rounded up past a limit, though it may touch one" {
  expect seconds_for([(0, 259.5, 0), (10.5, 270, 0)]) == 10
  expect seconds_for([(0, 259, 0), (10.5, 269.5, 0)]) == 11
  expect seconds_for([(0, 259.000001, 0), (10.5, 269.500001, 0)]) == 10
  expect seconds_for([(0, 0, -189), (10.5, 0, -199.5)]) == 11
  expect seconds_for([(0, 0, -189.000001), (10.5, 0, -199.500001)]) == 10
}

test "only the last step says where an axis goes after the exposure" {
  expect seconds_for([(0, 260, 0), (10, 270, 0), (10.5, 270, 0)]) == 11
  expect seconds_for([(0, 260, 0), (10, 270, 0), (10.5, 269.999, 0)]) == 11
  expect seconds_for([(0, 269, 0), (10, 269, 0), (10.5, 269.6, 0)]) == 10
}

const header = "number,target,mount,rotator,turning,tracking,outcome\n"

// Returns the CSV for pointing at these targets in turn, each from 5° away.
fn pointings(names: [Text]) -> Text {
  night = names.map(name => frame(name, [5], [0]))
  from = Standing { pose: Pose { mount: 0, rotator: 0 } }
  start = Pose { mount: 5, rotator: 0 }
  outcomes = night.map(observation => some(attempt(telescope, observation, from, start)))
  schedule(telescope, night, outcomes)
}

test "a name is quoted if it holds a comma, a double quote or a line break" {
  (name, cell) = each(
    ("M31, core", `"M31, core"`),
    (`The "Eyes"`, `"The ""Eyes"""`),
    ("\u{feff}M31, core", "\"\u{feff}M31, core\""),
    ("a\nb", "\"a\nb\""),
    ("a\rb", "\"a\rb\""),
    ("a\r\nb", "\"a\r\nb\""),
  )
  expect pointings([name]) == "{header}1,{cell},5,0,3,0,finishes\n"
}

test "no other name is quoted or changed" {
  name = each(
    "η Car",
    "=1+1",
    "-5",
    "007",
    "a;b\tc",
    "a\x1b[2J",
    `\.`,
    "\u{feff}M42",
    "\u{feff}\u{feff}",
  )
  expect pointings([name]) == "{header}1,{name},5,0,3,0,finishes\n"
}

// There are few of these, so that they often meet.
table Piece | text: Str {
  letter    | "a"
  space     | " "
  comma     | ","
  quote     | `"`
  line_feed | "\n"
  carriage  | "\r"
  mark      | "\u{feff}"
}

test "a reader gets every name back" (spellings: List<(List<Piece>, Text)>) {
  names = spellings.map(((pieces, rest)) => pieces.map(piece => piece.text).join("") + rest)
  rows = csv.rows(pointings(names), ',')
  expect rows.size == names.size + 1
  for i, name in names {
    expect rows[i + 1] == ["{i + 1}", name, "5", "0", "3", "0", "finishes"]
  }
}

test "a target that's out of reach has no starts or times" {
  expect schedule(telescope, [frame("Far, far", [0], [0])], [none])
    == "{header}1,\"Far, far\",,,,,out of reach\n"
}
