import ./angles { Angle }
import ./axes { Axis }
import ./telescopes { Observation, Telescope }
import ./tracks { Track }

pub const telescope = Telescope {
  mount: Axis { low: -270, high: 270, speed: 2 },
  rotator: Axis { low: -200, high: 200, speed: 4 },
}

// Makes a track with a sample every 100 seconds.
pub fn track_through(directions: [Angle]) -> Track {
  var track = Track.new(directions[0])
  for direction in directions[1..] { track.add(track.duration() + 100, direction) }
  track
}

pub fn observation_of(mount: [Angle], rotator: [Angle]) -> Observation {
  Observation { target: "Vega", mount: track_through(mount), rotator: track_through(rotator) }
}

pub fn frame(target: Str, mount: [Angle], rotator: [Angle]) -> Observation {
  Observation { ..observation_of(mount, rotator), target }
}
