// What comes of starting an observation with a given pose. Every rule uses this.
import ./axes { is_on_track }
import ./observations { Observation }
import ./sequences { Standing, is_long_turn }
import ./telescopes { Pose, Telescope }
import ./tracks { Elapsed, Seconds }

// What ends an exposure early.
pub table Stop  | reason: Str {
  mount_limit   | "at the mount's limit"
  rotator_limit | "at the rotator's limit"
  both_limits   | "at both limits"
  mount_speed   | "too fast for the mount"
  rotator_speed | "too fast for the rotator"
  both_speeds   | "too fast for both axes"
}

pub data Attempt {
  start: Pose,
  turning: Seconds,  // the time to get to `start`
  is_break: Bool,    // whether that turn breaks a sequence
  tracked: Elapsed,
  stop: Stop?,
  end: Pose,
}

// The turning time is enough for both axes, and a millisecond less wouldn't be.
spec fn Attempt.has_true_turning(self, telescope: Telescope, from: Pose) -> Bool {
  telescope.can_turn_in(from, @start, @turning.units)
    and not telescope.can_turn_in(from, @start, @turning.units - 1)
}

// The tracking time is safe, and no longer one would be, from this start.
spec fn Attempt.has_true_tracking(self, telescope: Telescope, observation: Observation) -> Bool {
  @tracked <= observation.exposure()
    and telescope.is_safe_until(observation, @start, @tracked)
    and every end: Elapsed {
      if @tracked < end <= observation.exposure() {
        not telescope.is_safe_until(observation, @start, end)
      }
    }
}

// An exposure that ends early names just the axes that couldn't keep up for a millisecond more. If
// both could, it names just those that would then be past a limit.
spec fn Attempt.has_true_stop(self, telescope: Telescope, observation: Observation) -> Bool {
  stop = @stop else return @tracked == observation.exposure()
  if @tracked >= observation.exposure() { return false }
  Telescope { mount, rotator } = telescope
  later: Elapsed = @tracked + 0.001
  mount.keeps_up_until(observation.mount, later) == (stop is not :mount_speed | :both_speeds)
    and rotator.keeps_up_until(observation.rotator, later)
      == (stop is not :rotator_speed | :both_speeds)
    and if stop is :mount_limit | :rotator_limit | :both_limits {
      mount.is_within_until(observation.mount, @start.mount, later) == (stop == :rotator_limit)
        and rotator.is_within_until(observation.rotator, @start.rotator, later)
          == (stop == :mount_limit)
    }
}

// Both axes are left within their limits, where their tracks had got to when tracking ended. That's
// somewhere that they could have turned to in the time.
spec fn Attempt.has_true_end(self, telescope: Telescope, observation: Observation) -> Bool {
  telescope.allows(@end)
    and telescope.can_turn_in(@start, @end, @tracked.units)
    and is_on_track(observation.mount, @start.mount, @tracked, @end.mount)
    and is_on_track(observation.rotator, @start.rotator, @tracked, @end.rotator)
}

// Whether this is what really comes of turning from `from` to the start, and tracking from there.
pub spec fn Attempt.is_accurate(
  self,
  telescope: Telescope,
  observation: Observation,
  from: Standing,
) -> Bool {
  @has_true_turning(telescope, from.pose)
    and @is_break == from.is_broken_by(observation.target, @start)
    and @has_true_tracking(telescope, observation)
    and @has_true_stop(telescope, observation)
    and @has_true_end(telescope, observation)
}

pub fn attempt(
  telescope: Telescope,
  observation: Observation,
  from: Standing,
  start: Pose,
) -> Attempt {
  require telescope.allows(start)
  claim never panics
  claim result.start == start and telescope.allows(result.end)
  claim result.tracked == telescope.tracking_time(observation, start)
  claim (result.stop is none) == telescope.can_finish(observation, start)
  claim result.is_accurate(telescope, observation, from)

  Telescope { mount, rotator } = telescope
  tracked = telescope.tracking_time(observation, start)
  Attempt {
    start,
    turning: telescope.turning_time(from.pose, start),
    is_break: from.target == observation.target and is_long_turn(from.pose, start),
    tracked,
    stop: if tracked < observation.exposure() {
      stop_at(telescope, observation, start, tracked)
    } else {
      none
    },
    end: Pose {
      mount: mount.position_after(observation.mount, start.mount, tracked),
      rotator: rotator.position_after(observation.rotator, start.rotator, tracked),
    },
  }
}

// Returns why an exposure from `start` was cut short after the `tracked` time.
fn stop_at(telescope: Telescope, observation: Observation, start: Pose, tracked: Elapsed) -> Stop {
  require telescope.allows(start)

  // Speed comes before a limit that's met at the same time, since unwinding wouldn't help.
  mount_lags = telescope.mount.time_within_speed(observation.mount) == tracked
  rotator_lags = telescope.rotator.time_within_speed(observation.rotator) == tracked
  if mount_lags and rotator_lags { return :both_speeds }
  if mount_lags { return :mount_speed }
  if rotator_lags { return :rotator_speed }

  mount = telescope.mount.time_within_limits(observation.mount, start.mount)
  rotator = telescope.rotator.time_within_limits(observation.rotator, start.rotator)
  if mount < rotator { return :mount_limit }
  if rotator < mount { return :rotator_limit }
  :both_limits
}
