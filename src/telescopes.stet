// The mount and the rotator together: where they can start an observation, how long they can track
// it from there, and how long they take to turn.
import ./angles { Angle }
import ./axes { Axis }
import ./observations { Observation }
import ./tracks { Elapsed, Seconds }

pub data Telescope { mount: Axis, rotator: Axis }

// Where both axes stand.
pub data Pose { mount: Angle, rotator: Angle }

pub fn Telescope.allows(self, pose: Pose) -> Bool {
  @mount.allows(pose.mount) and @rotator.allows(pose.rotator)
}

// Whether both axes are within their limits, at the requested directions plus whole turns.
pub spec fn Telescope.can_start_at(self, observation: Observation, start: Pose) -> Bool {
  @mount.can_start_at(observation.mount, start.mount)
    and @rotator.can_start_at(observation.rotator, start.rotator)
}

pub spec fn Telescope.can_finish(self, observation: Observation, start: Pose) -> Bool {
  @mount.can_finish(observation.mount, start.mount)
    and @rotator.can_finish(observation.rotator, start.rotator)
}

pub spec fn Telescope.is_safe_until(
  self,
  observation: Observation,
  start: Pose,
  end: Elapsed,
) -> Bool {
  @mount.is_safe_until(observation.mount, start.mount, end)
    and @rotator.is_safe_until(observation.rotator, start.rotator, end)
}

pub spec fn Telescope.can_turn_in(self, from: Pose, to: Pose, milliseconds: Int) -> Bool {
  @mount.can_turn_in(from.mount, to.mount, milliseconds)
    and @rotator.can_turn_in(from.rotator, to.rotator, milliseconds)
}

// The two axes turn at the same time.
pub fn Telescope.turning_time(self, from: Pose, to: Pose) -> Seconds {
  max(@mount.turning_time(from.mount, to.mount), @rotator.turning_time(from.rotator, to.rotator))
}

// Returns how long both axes can keep up with their tracks, which is the same from every start.
fn Telescope.time_within_speeds(self, observation: Observation) -> Elapsed {
  min(@mount.time_within_speed(observation.mount), @rotator.time_within_speed(observation.rotator))
}

// Returns how long it is until either axis has to stop, or the whole exposure if neither does.
pub fn Telescope.tracking_time(self, observation: Observation, start: Pose) -> Elapsed {
  require @allows(start)
  claim result <= observation.exposure()
  claim (result == observation.exposure()) == @can_finish(observation, start)
  claim @is_safe_until(observation, start, result)
  claim every end: Elapsed {
    if result < end <= observation.exposure() { not @is_safe_until(observation, start, end) }
  }

  within_limits = min(
    @mount.time_within_limits(observation.mount, start.mount),
    @rotator.time_within_limits(observation.rotator, start.rotator),
  )
  min(within_limits, @time_within_speeds(observation))
}

// Returns the longest that any start lasts, or none if the target is out of either axis's reach.
pub fn Telescope.longest_tracking_time(self, observation: Observation) -> Elapsed? {
  claim every start: Pose {
    if @can_start_at(observation, start) {
      result is some(longest) and @tracking_time(observation, start) <= longest
    }
  }

  claim if result is some(longest) {
    any start: Pose {
      @can_start_at(observation, start) and @tracking_time(observation, start) == longest
    }
  }

  within_limits = min(
    try @mount.longest_within_limits(observation.mount),
    try @rotator.longest_within_limits(observation.rotator),
  )

  // The start that lasts that long is made of each axis's longest.
  prove every mount: Angle {
    every rotator: Angle {
      if @mount.lasts_from(observation.mount, mount, within_limits)
          and @rotator.lasts_from(observation.rotator, rotator, within_limits) {
        @can_start_at(observation, Pose { mount, rotator })
          and @tracking_time(observation, Pose { mount, rotator })
            == min(within_limits, @time_within_speeds(observation))
      }
    }
  }

  min(within_limits, @time_within_speeds(observation))
}

// Whether this start lasts as long as any can.
pub spec fn Telescope.is_longest_start(self, observation: Observation, start: Pose) -> Bool {
  @can_start_at(observation, start) and every other: Pose {
    if @can_start_at(observation, other) {
      @tracking_time(observation, other) <= @tracking_time(observation, start)
    }
  }
}
