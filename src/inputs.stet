// Reads the telescope's description, which is JSON, and the night's list, which is CSV.
import csv
import json { Json }
import ./angles { Angle }
import ./axes { Axis, Speed }
import ./telescopes { Observation, Pose, Telescope }
import ./tracks { Elapsed, Track }

data AxisEntry { low: Angle, high: Angle, speed: Speed, parked: Angle }
  where low < high, "needs low to be below high",
    low <= parked <= high, "needs parked to be from low to high"

data TelescopeFile { mount: AxisEntry, rotator: AxisEntry }
TelescopeFile is Json

fn AxisEntry.axis(self) -> Axis { Axis { low: @low, high: @high, speed: @speed } }

// Returns the telescope, and where it stands at the start of the night.
pub fn read_telescope(text: Str) -> (Telescope, Pose) {
  claim if succeeds { result.0.allows(result.1) }

  TelescopeFile { mount, rotator } = json.decode_strict<TelescopeFile>(text)
  telescope = Telescope { mount: mount.axis(), rotator: rotator.axis() }
  (telescope, Pose { mount: mount.parked, rotator: rotator.parked })
}

data Row { target: Text, seconds: Elapsed, azimuth: Angle, rotator: Angle }
Row is csv.Csv

pub table Problem | message: Str {
  no_target       | "the target has no name"
  no_start        | "an observation has to begin with a row at 0 seconds"
  not_later       | "the time isn't later than the row before"
  half_turn       | "a direction is opposite the one before, so add a row between them to say which way"
}

pub data BadRow { line: Int, problem: Problem }

BadRow is Shown {
  fn text(self) -> Text { "line {@line}: {@problem.message}" }
}

// An empty list most likely means that whatever wrote it failed.
pub data EmptyNight {}

EmptyNight is Shown {
  fn text(self) -> Text { "there are no observations" }
}

// A row at 0 seconds begins an observation, and the rows after it are the rest of its track.
pub fn read_night(text: Str) -> List<Observation> {
  var night = List<Observation>(), reader = csv.named_reader(text, ',')
  while reader.next() {
    row = reader.decode<Row>(csv.RecordOptions { trim_cells: true })
    add_row(edit night, row) catch problem { fail BadRow { line: reader.line, problem } }
  }

  if night.is_empty() { fail EmptyNight {} }
  night
}

fn add_row(edit night: List<Observation>, row: Row) {
  if row.target.is_empty() { fail Problem.no_target }
  if row.seconds == 0 {
    return night.push(Observation {
      target: row.target,
      mount: Track.new(row.azimuth),
      rotator: Track.new(row.rotator),
    })
  }

  latest = night.pop() else fail Problem.no_start
  if latest.target != row.target { fail Problem.no_start }
  night.push(latest.extended(row.seconds, row.azimuth, row.rotator) catch e {
    fail match e {
      :not_later => Problem.not_later
      :half_turn => Problem.half_turn
    }
  })
}
