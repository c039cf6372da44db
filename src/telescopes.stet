// The new rule, which chooses a start for both axes by looking at the whole exposure. This also
// lists the starts that last just as long, for the plan to choose among.
import ./angles { Angle }
import ./axes { Axis, is_preferred }
import ./tracks { Elapsed, Seconds, Track }

pub data Telescope { mount: Axis, rotator: Axis }

// Where both axes stand.
pub data Pose { mount: Angle, rotator: Angle }

pub data Observation { target: Text, mount: Track, rotator: Track }
  where mount.duration() == rotator.duration()

pub fn Observation.exposure(self) -> Elapsed { @mount.duration() }

// Returns the observation with one more sample on both tracks.
pub fn Observation.extended(
  take self,
  time: Elapsed,
  azimuth: Angle,
  rotation: Angle,
) -> Observation {
  Observation { target, mount, rotator } = take self
  var longer_mount = mount, longer_rotator = rotator
  longer_mount.add(time, azimuth)
  longer_rotator.add(time, rotation)
  Observation { target, mount: longer_mount, rotator: longer_rotator }
}

pub fn Telescope.allows(self, pose: Pose) -> Bool {
  @mount.allows(pose.mount) and @rotator.allows(pose.rotator)
}

// Whether both axes are within their limits, at the requested directions plus whole turns.
pub spec fn Telescope.can_start_at(self, observation: Observation, start: Pose) -> Bool {
  @mount.can_start_at(observation.mount, start.mount)
    and @rotator.can_start_at(observation.rotator, start.rotator)
}

pub spec fn Telescope.can_finish(self, observation: Observation, start: Pose) -> Bool {
  @mount.can_finish(observation.mount, start.mount)
    and @rotator.can_finish(observation.rotator, start.rotator)
}

pub spec fn Telescope.is_safe_until(
  self,
  observation: Observation,
  start: Pose,
  end: Elapsed,
) -> Bool {
  @mount.is_safe_until(observation.mount, start.mount, end)
    and @rotator.is_safe_until(observation.rotator, start.rotator, end)
}

pub spec fn Telescope.can_turn_in(self, from: Pose, to: Pose, milliseconds: Int) -> Bool {
  @mount.can_turn_in(from.mount, to.mount, milliseconds)
    and @rotator.can_turn_in(from.rotator, to.rotator, milliseconds)
}

// The two axes turn at the same time.
pub fn Telescope.turning_time(self, from: Pose, to: Pose) -> Seconds {
  max(@mount.turning_time(from.mount, to.mount), @rotator.turning_time(from.rotator, to.rotator))
}

// Returns how long both axes can keep up with their tracks, which is the same from every start.
fn Telescope.time_within_speeds(self, observation: Observation) -> Elapsed {
  min(@mount.time_within_speed(observation.mount), @rotator.time_within_speed(observation.rotator))
}

// Returns how long it is until either axis has to stop, or the whole exposure if neither does.
pub fn Telescope.tracking_time(self, observation: Observation, start: Pose) -> Elapsed {
  require @allows(start)
  claim result <= observation.exposure()
  claim (result == observation.exposure()) == @can_finish(observation, start)
  claim @is_safe_until(observation, start, result)
  claim every end: Elapsed {
    if result < end <= observation.exposure() { not @is_safe_until(observation, start, end) }
  }

  within_limits = min(
    @mount.time_within_limits(observation.mount, start.mount),
    @rotator.time_within_limits(observation.rotator, start.rotator),
  )
  min(within_limits, @time_within_speeds(observation))
}

// Returns the longest that any start lasts, or none if the target is out of either axis's reach.
fn Telescope.longest_tracking_time(self, observation: Observation) -> Elapsed? {
  claim every start: Pose {
    if @can_start_at(observation, start) {
      result is some(longest) and @tracking_time(observation, start) <= longest
    }
  }

  claim if result is some(longest) {
    any start: Pose {
      @can_start_at(observation, start) and @tracking_time(observation, start) == longest
    }
  }

  within_limits = min(
    try @mount.longest_within_limits(observation.mount),
    try @rotator.longest_within_limits(observation.rotator),
  )

  // The start that lasts that long is made of each axis's longest.
  prove every mount: Angle {
    every rotator: Angle {
      if @mount.lasts_from(observation.mount, mount, within_limits)
          and @rotator.lasts_from(observation.rotator, rotator, within_limits) {
        @can_start_at(observation, Pose { mount, rotator })
          and @tracking_time(observation, Pose { mount, rotator })
            == min(within_limits, @time_within_speeds(observation))
      }
    }
  }

  min(within_limits, @time_within_speeds(observation))
}

// Returns where to start an observation, or none if the target is out of either axis's reach.
pub fn Telescope.choose(self, observation: Observation, current: Pose) -> Pose? {
  claim never panics
  claim if result is some(chosen) { @can_start_at(observation, chosen) }

  // If any start can finish the exposure, the chosen one does.
  claim every other: Pose {
    if @can_start_at(observation, other) and @can_finish(observation, other) {
      result is some(chosen) and @can_finish(observation, chosen)
    }
  }

  // No other start lasts longer.
  claim every other: Pose {
    if @can_start_at(observation, other) {
      result is some(chosen)
        and @tracking_time(observation, other) <= @tracking_time(observation, chosen)
    }
  }

  // No start that lasts as long is nearer, or as near and lower, on either axis.
  claim every other: Pose {
    if result is some(chosen)
        and @can_start_at(observation, other)
        and @tracking_time(observation, other) == @tracking_time(observation, chosen) {
      is_preferred(chosen.mount, other.mount, current.mount)
        and is_preferred(chosen.rotator, other.rotator, current.rotator)
    }
  }

  // Tracking ends when either axis meets a limit or can't keep up, so neither need go the long way
  // to last longer than that.
  needed = try @longest_tracking_time(observation)
  mount = @mount.nearest_start(observation.mount, current.mount, needed)
    else panic("the mount's longest start lasts long enough")
  rotator = @rotator.nearest_start(observation.rotator, current.rotator, needed)
    else panic("the rotator's longest start lasts long enough")
  Pose { mount, rotator }
}

// Where tracking starts, and where it leaves the telescope.
pub data Course { start: Pose, end: Pose }

// Whether this start lasts as long as any can.
pub spec fn Telescope.lasts_longest(self, observation: Observation, start: Pose) -> Bool {
  @can_start_at(observation, start) and every other: Pose {
    if @can_start_at(observation, other) {
      @tracking_time(observation, other) <= @tracking_time(observation, start)
    }
  }
}

// Where tracking from a start within the limits leaves the telescope.
pub spec fn Telescope.end_from(self, observation: Observation, start: Pose) -> Pose {
  if not @allows(start) { return start }
  time = @tracking_time(observation, start)
  Pose {
    mount: @mount.position_after(observation.mount, start.mount, time),
    rotator: @rotator.position_after(observation.rotator, start.rotator, time),
  }
}

// Returns the course from each start that lasts as long as any can. There's none if the target is
// out of reach.
pub fn Telescope.longest_courses(self, observation: Observation) -> List<Course> {
  claim every course in result {
    @lasts_longest(observation, course.start) and course.end == @end_from(observation, course.start)
  }

  claim every start: Pose {
    if @lasts_longest(observation, start) {
      any course in result { course.start == start }
    }
  }

  claim result.is_empty() == every start: Pose { not @can_start_at(observation, start) }

  needed = @longest_tracking_time(observation) else return []

  // A track may be long, so it's followed once for each start of an axis, and not for each pair.
  mounts = starts_and_ends(@mount, observation.mount, needed)
  rotators = starts_and_ends(@rotator, observation.rotator, needed)
  prove every start: Pose {
    if @lasts_longest(observation, start) {
      @mount.lasts_from(observation.mount, start.mount, needed)
        and @rotator.lasts_from(observation.rotator, start.rotator, needed)
    }
  }

  pairings(mounts, rotators)
}

fn pairings(mounts: [(Angle, Angle)], rotators: [(Angle, Angle)]) -> List<Course> {
  claim every course in result {
    mounts.has((course.start.mount, course.end.mount))
      and rotators.has((course.start.rotator, course.end.rotator))
  }

  claim every mount in mounts {
    every rotator in rotators {
      any course in result { course.start == Pose { mount: mount.0, rotator: rotator.0 } }
    }
  }

  mounts.flat_map(mount => rotators.map(rotator => Course {
    start: Pose { mount: mount.0, rotator: rotator.0 },
    end: Pose { mount: mount.1, rotator: rotator.1 },
  }))
}

fn starts_and_ends(axis: Axis, track: Track, time: Elapsed) -> List<(Angle, Angle)> {
  claim every way in result {
    axis.lasts_from(track, way.0, time) and way.1 == axis.position_after(track, way.0, time)
  }

  claim every start: Angle {
    if axis.lasts_from(track, start, time) {
      any way in result { way.0 == start }
    }
  }

  axis.lasting_starts(track, time).map(start => (start, axis.position_after(track, start, time)))
}
