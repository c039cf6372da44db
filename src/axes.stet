// One axis, which is the mount or the rotator, and how long it can follow a track.
import ./angles { Angle, Degrees }
import ./tracks { Elapsed, Point, Seconds, Track, is_smooth }

// In degrees a second.
pub type Speed = Degrees where 0.001 <= it <= 360

// The axis may stand at a limit, but not go past it.
pub data Axis { low: Angle, high: Angle, speed: Speed }
  where low < high, "needs `low` to be below `high`"

pub fn Axis.allows(self, position: Degrees) -> Bool { @low <= position <= @high }

// Whether the axis is within its limits at a time between two points. The position is multiplied
// by the time between them, so that nothing is rounded.
spec fn Axis.is_within_at(self, start: Angle, from: Point, to: Point, time: Elapsed) -> Bool {
  span = to.time.units - from.time.units
  position = (start.units + from.offset.units) * span
    + (to.offset.units - from.offset.units) * (time.units - from.time.units)
  @low.units * span <= position <= @high.units * span
}

// Whether the axis is within its limits at every millisecond up to `end`.
pub spec fn Axis.is_safe_until(self, track: Track, start: Angle, end: Elapsed) -> Bool {
  @allows(start) and every i in 1..track.points.size {
    every time: Elapsed {
      if track.points[i - 1].time <= time <= track.points[i].time and time <= end {
        @is_within_at(start, track.points[i - 1], track.points[i], time)
      }
    }
  }
}

// Whether every sample of the track is within the limits.
pub spec fn Axis.can_finish(self, track: Track, start: Angle) -> Bool {
  every point in track.points { @low <= start + point.offset <= @high }
}

// Returns how long the axis can follow the track from `start`, up to the whole exposure.
pub fn Axis.tracking_time(self, track: Track, start: Angle) -> Elapsed {
  require @allows(start)
  claim result <= track.duration()
  claim (result == track.duration()) == @can_finish(track, start)
  claim @is_safe_until(track, start, result)
  claim every end: Elapsed {
    if result < end <= track.duration() { not @is_safe_until(track, start, end) }
  }

  for i in 1..track.points.size {
    from = track.points[i - 1]
    to = track.points[i]
    if not @allows(start + to.offset) { return @time_at_limit(start, from, to) }
  }

  track.duration()
}

// Returns the last millisecond within the limits, on the way to a point that's past one.
fn Axis.time_at_limit(self, start: Angle, from: Point, to: Point) -> Elapsed {
  proved require is_smooth(from, to)
  proved require @allows(start + from.offset) and not @allows(start + to.offset)
  claim from.time <= result < to.time
  claim every time: Elapsed {
    if from.time <= time <= to.time { @is_within_at(start, from, to, time) == (time <= result) }
  }

  position = start + from.offset
  step = to.offset - from.offset
  room = if step > 0 { @high - position } else { position - @low }
  from.time + Seconds.units((to.time - from.time).units * room.units / step.abs().units)
}
