// One axis, which is the mount or the rotator, and how long it can follow a track.
import ./angles { Angle, Degrees, full_turn, is_same_direction, turn_up }
import ./tracks { Elapsed, Point, Seconds, Track, is_smooth }

// In degrees a second.
pub type Speed = Degrees where 0.001 <= it <= 360

// The axis may stand at a limit, but not go past it.
pub data Axis { low: Angle, high: Angle, speed: Speed } where low < high

pub fn Axis.allows(self, position: Degrees) -> Bool { @low <= position <= @high }

pub spec fn Axis.can_start_at(self, track: Track, position: Angle) -> Bool {
  @low <= position <= @high and is_same_direction(position, track.first_direction)
}

// Returns every position within the limits that faces the start of the track, lowest first.
pub fn Axis.starts(self, track: Track) -> List<Angle> {
  claim every position: Angle { result.has(position) == @can_start_at(track, position) }
  claim result.is_sorted()

  var starts = List<Angle>()
  var next = @low + turn_up(@low, track.first_direction)
  while next <= @high {
    invariant next >= @low and is_same_direction(next, track.first_direction)

    // Every start below `next` has been listed, and nothing else.
    invariant every position: Angle {
      starts.has(position) == (@can_start_at(track, position) and position < next)
    }

    starts.push(next)
    next += full_turn
  }

  starts
}

// Where an axis is at a time between two points. The position is multiplied by the time between
// them, so that nothing is rounded.
spec fn scaled_position(start: Angle, from: Point, to: Point, time: Elapsed) -> Int {
  (start.units + from.offset.units) * (to.time.units - from.time.units)
    + (to.offset.units - from.offset.units) * (time.units - from.time.units)
}

// Whether the axis is within its limits at a time between two points.
spec fn Axis.is_within_at(self, start: Angle, from: Point, to: Point, time: Elapsed) -> Bool {
  span = to.time.units - from.time.units
  @low.units * span <= scaled_position(start, from, to, time) <= @high.units * span
}

// Whether the axis is within its limits at every millisecond up to `end`.
pub spec fn Axis.is_within_until(self, track: Track, start: Angle, end: Elapsed) -> Bool {
  @allows(start) and every i in 1..track.points.size {
    every time: Elapsed {
      if track.points[i - 1].time <= time <= track.points[i].time and time <= end {
        @is_within_at(start, track.points[i - 1], track.points[i], time)
      }
    }
  }
}

// Whether the axis can turn as far as it has to in the millisecond after `time`, between two
// points.
spec fn Axis.keeps_up_at(self, from: Point, to: Point, time: Elapsed) -> Bool {
  turned = scaled_position(0, from, to, time + 0.001) - scaled_position(0, from, to, time)
  turned.abs() * 1000 <= @speed.units * (to.time.units - from.time.units)
}

// Whether the axis never has to turn faster than its speed, in any millisecond before `end`.
pub spec fn Axis.keeps_up_until(self, track: Track, end: Elapsed) -> Bool {
  every i in 1..track.points.size {
    every time: Elapsed {
      if track.points[i - 1].time <= time < track.points[i].time and time < end {
        @keeps_up_at(track.points[i - 1], track.points[i], time)
      }
    }
  }
}

// What an operator relies on, when told that tracking can last until `end`.
pub spec fn Axis.is_safe_until(self, track: Track, start: Angle, end: Elapsed) -> Bool {
  @is_within_until(track, start, end) and @keeps_up_until(track, end)
}

spec fn Axis.allows_every_point(self, track: Track, start: Angle) -> Bool {
  every point in track.points { @low <= start + point.offset <= @high }
}

pub spec fn Axis.can_finish(self, track: Track, start: Angle) -> Bool {
  @allows_every_point(track, start) and @keeps_up_until(track, track.duration())
}

// Returns the time of the point that begins the first step that's too fast, or else the whole
// exposure.
pub fn Axis.time_within_speed(self, track: Track) -> Elapsed {
  claim any point in track.points { point.time == result }
  claim every end: Elapsed {
    if end <= track.duration() { @keeps_up_until(track, end) == (end <= result) }
  }

  for i in 1..track.points.size {
    from = track.points[i - 1]
    to = track.points[i]

    // Both are in billionths of a degree, so that nothing is rounded.
    step = (to.offset - from.offset).abs().units * 1000
    reach = @speed.units * (to.time - from.time).units
    if step > reach { return from.time }
  }

  track.duration()
}

// Returns how long the track stays within the limits from `start`, up to the whole exposure.
pub fn Axis.time_within_limits(self, track: Track, start: Angle) -> Elapsed {
  require @allows(start)
  claim result <= track.duration()
  claim (result == track.duration()) == @allows_every_point(track, start)
  claim @is_within_until(track, start, result)
  claim every point in track.points {
    if point.time <= result { @low <= start + point.offset <= @high }
  }

  claim every end: Elapsed {
    if result < end <= track.duration() { not @is_within_until(track, start, end) }
  }

  for i in 1..track.points.size {
    from = track.points[i - 1]
    to = track.points[i]
    if not @allows(start + to.offset) { return @time_at_limit(start, from, to) }
  }

  track.duration()
}

// Returns the last millisecond within the limits, on the way to a point that's past one.
fn Axis.time_at_limit(self, start: Angle, from: Point, to: Point) -> Elapsed {
  proved require is_smooth(from, to)
  proved require @allows(start + from.offset) and not @allows(start + to.offset)
  claim from.time <= result < to.time
  claim every time: Elapsed {
    if from.time <= time <= to.time { @is_within_at(start, from, to, time) == (time <= result) }
  }

  position = start + from.offset
  step = to.offset - from.offset
  room = if step > 0 { @high - position } else { position - @low }
  from.time + Seconds.units((to.time - from.time).units * room.units / step.abs().units)
}

// Whether the axis is within its limits at every millisecond past a track's end, up to `end`, if it
// keeps turning as in the last step.
pub spec fn Axis.is_within_beyond(self, track: Track, start: Angle, end: Elapsed) -> Bool {
  [.., from, to] = track.points else return true
  every time: Elapsed {
    if to.time < time <= end { @is_within_at(start, from, to, time) }
  }
}

// Whether the axis could keep turning until a time past the end of a track that it finishes.
pub fn Axis.can_carry_on(self, track: Track, start: Angle, time: Elapsed) -> Bool {
  require track.duration() < time and @allows(start + track.last().offset)
  claim result == @is_within_beyond(track, start, time)

  [.., from, to] = track.points else return true
  position = start + to.offset
  step = to.offset - from.offset
  room = if step > 0 { @high - position } else { position - @low }
  step.abs().units * (time - to.time).units <= room.units * (to.time - from.time).units
}

// Returns the longest that any start stays within the limits, or none if there's no start.
pub fn Axis.longest_within_limits(self, track: Track) -> Elapsed? {
  claim every start: Angle {
    if @can_start_at(track, start) {
      result is some(longest) and @time_within_limits(track, start) <= longest
    }
  }

  claim if result is some(longest) {
    any start: Angle {
      @can_start_at(track, start) and @time_within_limits(track, start) == longest
    }
  }

  @starts(track).map(start => @time_within_limits(track, start)).max()
}

pub spec fn Axis.lasts_from(self, track: Track, start: Angle, needed: Elapsed) -> Bool {
  @can_start_at(track, start) and @time_within_limits(track, start) >= needed
}

// Returns the starts that are within the limits for the `needed` time, lowest first.
pub fn Axis.lasting_starts(self, track: Track, needed: Elapsed) -> List<Angle> {
  claim every start: Angle { result.has(start) == @lasts_from(track, start, needed) }

  @starts(track).filter(start => @time_within_limits(track, start) >= needed)
}

// Whether `start` is nearer to `current` than `other` is, or is as near and no higher.
pub spec fn is_preferred(start: Angle, other: Angle, current: Angle) -> Bool {
  ((start - current).abs(), start) <= ((other - current).abs(), other)
}

// Of the starts that are within the limits for the `needed` time, returns the nearest to `current`.
pub fn Axis.nearest_start(self, track: Track, current: Angle, needed: Elapsed) -> Angle? {
  claim if result is some(nearest) { @lasts_from(track, nearest, needed) }
  claim every start: Angle {
    if @lasts_from(track, start, needed) {
      result is some(nearest) and is_preferred(nearest, start, current)
    }
  }

  @lasting_starts(track, needed).min_by(start => (start - current).abs())
}

// Whether `position` is less than a millionth of a degree from where the axis should be at a time
// between two points, and isn't ahead of it.
spec fn is_at(start: Angle, from: Point, to: Point, time: Elapsed, position: Angle) -> Bool {
  span = to.time.units - from.time.units
  ahead = position.units * span - scaled_position(start, from, to, time)
  if to.offset > from.offset { -span < ahead <= 0 } else { 0 <= ahead < span }
}

// Whether `position` is where the track leads from `start`, at a time during the exposure.
pub spec fn is_on_track(track: Track, start: Angle, time: Elapsed, position: Angle) -> Bool {
  time <= track.duration()
    and (if time == track.duration() { position == start + track.last().offset })
    and every i in 1..track.points.size {
      if track.points[i - 1].time <= time < track.points[i].time {
        is_at(start, track.points[i - 1], track.points[i], time, position)
      }
    }
}

// Returns where the axis is after following the track for a time. Between two samples, that's
// rounded toward the earlier one.
pub fn Axis.position_after(self, track: Track, start: Angle, time: Elapsed) -> Angle {
  require @allows(start) and time <= @time_within_limits(track, start)
  claim never panics
  claim @allows(result)
  claim is_on_track(track, start, time, result)
  claim every other: Angle {
    if is_on_track(track, start, time, other) { other == result }
  }

  claim if @keeps_up_until(track, time) { @can_turn_in(start, result, time.units) }

  for i in 1..track.points.size {
    invariant track.points[i - 1].time <= time

    // If the axis keeps up, it has turned no further so far than its speed allows.
    invariant if @keeps_up_until(track, time) {
      track.points[i - 1].offset.units.abs() * 1000 <= @speed.units * track.points[i - 1].time.units
    }

    from = track.points[i - 1]
    to = track.points[i]
    prove if @keeps_up_until(track, time) and from.time < time { @keeps_up_at(from, to, from.time) }
    if time < to.time {
      prove is_smooth(from, to) and @low <= start + from.offset <= @high
      turned =
        (to.offset - from.offset).units * (time - from.time).units / (to.time - from.time).units

      // The exact position is within the limits, and rounding only moves it toward a sample that
      // is.
      prove @is_within_at(start, from, to, time)
      prove @low <= start + from.offset + Degrees.units(turned) <= @high
      proof part_of_step(
        @speed.units,
        (to.offset - from.offset).units,
        (to.time - from.time).units,
        (time - from.time).units,
      )
      return start + from.offset + Degrees.units(turned)
    }
  }

  start + track.last().offset
}

// If a step is within a speed, so is any part of it.
proof fn part_of_step(speed: Int, step: Int, span: Int, time: Int) {
  require span > 0 and time >= 0
  claim if step.abs() * 1000 <= speed * span { (step * time / span).abs() * 1000 <= speed * time }

  prove (step * time / span).abs() * span <= step.abs() * time
}

// Whether the axis can get from one position to another in a number of milliseconds.
pub spec fn Axis.can_turn_in(self, from: Angle, to: Angle, milliseconds: Int) -> Bool {
  (to.units - from.units).abs() * 1000 <= @speed.units * milliseconds
}

// Returns the time to turn from one position to another, rounded up to a millisecond.
pub fn Axis.turning_time(self, from: Angle, to: Angle) -> Seconds {
  claim every milliseconds: Int {
    @can_turn_in(from, to, milliseconds) == (milliseconds >= result.units)
  }

  Seconds.units(((to - from).abs().units * 1000).ceil_div(@speed.units))
}
