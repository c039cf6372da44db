// One exposure of a target, with the track that each axis has to follow. A night is a list of
// these.
import ./angles { Angle }
import ./tracks { Elapsed, Track }

pub data Observation { target: Text, mount: Track, rotator: Track }
  where mount.duration() == rotator.duration()

pub fn Observation.exposure(self) -> Elapsed { @mount.duration() }

// Returns the observation with one more sample on both tracks.
pub fn Observation.extended(
  take self,
  time: Elapsed,
  azimuth: Angle,
  rotation: Angle,
) -> Observation {
  Observation { target, mount, rotator } = take self
  var longer_mount = mount, longer_rotator = rotator
  longer_mount.add(time, azimuth)
  longer_rotator.add(time, rotation)
  Observation { target, mount: longer_mount, rotator: longer_rotator }
}
