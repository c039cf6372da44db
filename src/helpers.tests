import ./angles { Angle }
import ./axes { Axis }
import ./observations { Observation }
import ./telescopes { Telescope }
import ./tracks { Track }

// This is the same as the demo's.
pub const telescope = Telescope {
  mount: Axis { low: -270, high: 270, speed: 2 },
  rotator: Axis { low: -200, high: 200, speed: 4 },
}

// Each of these has an axis that turns less than a full circle, so some targets are out of reach.
pub const narrow_mount = Telescope { ..telescope, mount: Axis { low: 0, high: 300, speed: 2 } }
pub const narrow_rotator = Telescope { ..telescope, rotator: Axis { low: -90, high: 90, speed: 4 } }

// Makes a track with a sample every 100 seconds.
pub fn track_through(directions: [Angle]) -> Track {
  var track = Track.new(directions[0])
  for direction in directions[1..] { track.add(track.duration() + 100, direction) }
  track
}

pub fn observation_of(mount: [Angle], rotator: [Angle]) -> Observation {
  Observation { target: "Vega", mount: track_through(mount), rotator: track_through(rotator) }
}

pub fn frame(target: Str, mount: [Angle], rotator: [Angle]) -> Observation {
  Observation { ..observation_of(mount, rotator), target }
}
