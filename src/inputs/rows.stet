// Builds observations from the rows of a list. A row at 0 seconds begins an observation, and the
// rows after it are the rest of its track.
import csv
import unicode
import ../angles { Angle, is_same_direction }
import ../observations { Observation }
import ../tracks { Elapsed, Track }
import ./problems { Problem }

pub data Row { target: Text, seconds: Elapsed, azimuth: Angle, rotator: Angle }
pub Row is csv.Csv

// The CSV reader only drops spaces and tabs, but a pasted name can bring any kind of space.
fn Row.name(self) -> Str { unicode.trim(@target) }

// Whether an observation's two tracks have a point for each row and no others, at the row's time,
// with the mount facing its azimuth and the rotator facing its angle. The last row ends the
// exposure.
spec fn is_made_of(observation: Observation, rows: [Row]) -> Bool {
  Observation { target, mount, rotator } = observation
  if mount.points.size != rows.size or rotator.points.size != rows.size { return false }
  observation.exposure() == rows.last()?.seconds and every i, row in rows {
    target == row.name()
      and mount.has_sample(i, row.seconds, row.azimuth)
      and rotator.has_sample(i, row.seconds, row.rotator)
  }
}

// Whether the rows are those of each observation in turn, with none left over.
pub spec fn is_listed_by(night: [Observation], rows: [Row]) -> Bool {
  latest = night.last() else return rows.is_empty()
  first_row = rows.size - latest.mount.points.size
  first_row >= 0
    and is_made_of(latest, rows[first_row..])
    and is_listed_by(night[..night.size - 1], rows[..first_row])
}

// A row names its target. Unless it begins an observation, it continues the row before: it has the
// same target and a later time, and neither direction could mean either way round.
spec fn Row.can_follow(self, earlier: [Row]) -> Bool {
  if @name().is_empty() { return false }
  if @seconds == 0 { return true }
  previous = earlier.last() else return false
  @name() == previous.name()
    and @seconds > previous.seconds
    and not is_same_direction(@azimuth, previous.azimuth + 180)
    and not is_same_direction(@rotator, previous.rotator + 180)
}

pub spec fn are_acceptable(rows: [Row]) -> Bool {
  every i, row in rows { row.can_follow(rows[..i]) }
}

pub fn add_row(edit night: List<Observation>, row: Row, earlier: ProofOnly<List<Row>>) {
  proved require is_listed_by(night, earlier)
  claim succeeds == row.can_follow(earlier)
  claim if succeeds { is_listed_by(night, earlier + [row]) }

  target = row.name()
  if target.is_empty() { fail Problem.no_target }
  if row.seconds == 0 {
    return night.push(Observation {
      target,
      mount: Track.new(row.azimuth),
      rotator: Track.new(row.rotator),
    })
  }

  latest = night.pop() else fail Problem.no_start
  if latest.target != target { fail Problem.no_start }
  night.push(latest.extended(row.seconds, row.azimuth, row.rotator) catch e {
    fail match e {
      :not_later => Problem.not_later
      :half_turn => Problem.half_turn
    }
  })
}
