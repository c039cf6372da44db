// The path that one axis has to follow during an exposure, with the jumps at 0° and 360° taken out.
import ./angles { Angle, Degrees, is_same_direction, step_between }

pub type Seconds = Decimal(3)

// A time since the start of an exposure. A million seconds is over eleven days.
pub type Elapsed = Seconds where 0 <= it <= 1_000_000

// `offset` is how far the axis has turned since the start of the exposure.
pub data Point { time: Elapsed, offset: Degrees }

// Between two points, the axis turns at a steady rate.
pub type Track {
  pub readonly first_direction: Angle,
  pub readonly points: List<Point>,
  last_direction: Angle,
}
  claim @points.size > 0 and @points[0] == Point { time: 0, offset: 0 }
  claim every i in 1..@points.size { is_smooth(@points[i - 1], @points[i]) }
  claim every j in 0..@points.size {
    every i in 0..j { @points[i].time < @points[j].time }
  }
  claim is_same_direction(@first_direction + @points[@points.size - 1].offset, @last_direction)

pub spec fn is_smooth(from: Point, to: Point) -> Bool {
  from.time < to.time and -180 < to.offset - from.offset < 180
}

pub type BadSample = not_later | half_turn

pub fn Track.new(direction: Angle) -> Track {
  claim result.first_direction == direction and result.points.size == 1

  Track {
    first_direction: direction,
    points: [Point { time: 0, offset: 0 }],
    last_direction: direction,
  }
}

pub fn Track.last(self) -> Point { @points[@points.size - 1] }

pub fn Track.duration(self) -> Elapsed { @last().time }

// Whether the point at `index` is at this time, and faces this direction.
pub spec fn Track.has_sample(self, index: Int, time: Elapsed, direction: Angle) -> Bool {
  0 <= index < @points.size
    and @points[index].time == time
    and is_same_direction(@first_direction + @points[index].offset, direction)
}

// Adds the next sample, which the axis reaches by the shorter way from the one before.
pub fn Track.add(edit self, time: Elapsed, direction: Angle) {
  claim fails
    == old (time <= @duration()
      or is_same_direction(@first_direction + @last().offset + 180, direction))
  claim if fails { self == old self }
  claim if succeeds {
    @first_direction == old @first_direction and @points == old @points + [@last()]
  }

  claim if succeeds {
    @last().time == time and is_same_direction(@first_direction + @last().offset, direction)
  }

  if time <= @duration() { fail BadSample.not_later }
  step = step_between(@last_direction, direction) else fail BadSample.half_turn
  @points.push(Point { time, offset: @last().offset + step })
  @last_direction = direction
}
