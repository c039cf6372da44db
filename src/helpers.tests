import ./angles { Angle }
import ./tracks { Track }

// Makes a track with a sample every 100 seconds.
pub fn track_through(directions: [Angle]) -> Track {
  var track = Track.new(directions[0])
  for direction in directions[1..] { track.add(track.duration() + 100, direction) }
  track
}
