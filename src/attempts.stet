// What comes of starting an observation from a given pose. Both rules are judged by this.
import ./axes { is_on_track }
import ./telescopes { Observation, Pose, Telescope }
import ./tracks { Elapsed, Seconds }

// Whose limit ends an exposure early.
pub table Stop | limit: Str {
  mount        | "the mount's limit"
  rotator      | "the rotator's limit"
  both         | "both limits"
}

pub data Attempt {
  start: Pose,
  turning: Seconds,  // the time to get to `start`
  tracked: Elapsed,
  stop: Stop?,
  end: Pose,
}

// The turning time is enough for both axes, and a millisecond less wouldn't be.
spec fn Attempt.has_true_turning(self, telescope: Telescope, from: Pose) -> Bool {
  telescope.can_turn_in(from, @start, @turning.units)
    and not telescope.can_turn_in(from, @start, @turning.units - 1)
}

// The tracking time is safe, and no longer one would be, from this start.
spec fn Attempt.has_true_tracking(self, telescope: Telescope, observation: Observation) -> Bool {
  @tracked <= observation.exposure()
    and telescope.is_safe_until(observation, @start, @tracked)
    and every end: Elapsed {
      if @tracked < end <= observation.exposure() {
        not telescope.is_safe_until(observation, @start, end)
      }
    }
}

// An exposure that ends early names just the axes that would be past a limit a millisecond later.
spec fn Attempt.has_true_stop(self, telescope: Telescope, observation: Observation) -> Bool {
  stop = @stop else return @tracked == observation.exposure()
  Telescope { mount, rotator } = telescope
  @tracked < observation.exposure()
    and mount.is_safe_until(observation.mount, @start.mount, @tracked + 0.001) == (stop == :rotator)
    and rotator.is_safe_until(observation.rotator, @start.rotator, @tracked + 0.001)
      == (stop == :mount)
}

// Both axes are left within their limits, where their tracks had got to when tracking ended.
spec fn Attempt.has_true_end(self, telescope: Telescope, observation: Observation) -> Bool {
  telescope.allows(@end)
    and is_on_track(observation.mount, @start.mount, @tracked, @end.mount)
    and is_on_track(observation.rotator, @start.rotator, @tracked, @end.rotator)
}

// Whether this is what really comes of turning from `from` to the start, and tracking from there.
pub spec fn Attempt.is_accurate(
  self,
  telescope: Telescope,
  observation: Observation,
  from: Pose,
) -> Bool {
  @has_true_turning(telescope, from)
    and @has_true_tracking(telescope, observation)
    and @has_true_stop(telescope, observation)
    and @has_true_end(telescope, observation)
}

pub fn attempt(telescope: Telescope, observation: Observation, from: Pose, start: Pose) -> Attempt {
  require telescope.allows(start)
  claim never panics
  claim result.start == start and telescope.allows(result.end)
  claim result.tracked == telescope.tracking_time(observation, start)
  claim (result.stop is none) == telescope.can_finish(observation, start)
  claim result.is_accurate(telescope, observation, from)

  Telescope { mount, rotator } = telescope
  tracked = telescope.tracking_time(observation, start)
  Attempt {
    start,
    // The two axes turn at the same time.
    turning: max(
      mount.turning_time(from.mount, start.mount),
      rotator.turning_time(from.rotator, start.rotator),
    ),
    tracked,
    stop: if tracked < observation.exposure() {
      first_stop(telescope, observation, start)
    } else {
      none
    },
    end: Pose {
      mount: mount.position_after(observation.mount, start.mount, tracked),
      rotator: rotator.position_after(observation.rotator, start.rotator, tracked),
    },
  }
}

fn first_stop(telescope: Telescope, observation: Observation, start: Pose) -> Stop {
  require telescope.allows(start)

  mount = telescope.mount.tracking_time(observation.mount, start.mount)
  rotator = telescope.rotator.tracking_time(observation.rotator, start.rotator)
  if mount < rotator { :mount } else if rotator < mount { :rotator } else { :both }
}
