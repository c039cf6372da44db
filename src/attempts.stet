// What comes of starting an observation from a given pose. Both rules are judged by this.
import ./telescopes { Observation, Pose, Telescope }
import ./tracks { Elapsed, Seconds }

// Whose limit ends an exposure early.
pub table Stop | limit: Str {
  mount        | "the mount's limit"
  rotator      | "the rotator's limit"
  both         | "both limits"
}

pub data Attempt {
  start: Pose,
  turning: Seconds,  // the time to get to `start`
  tracked: Elapsed,
  stop: Stop?,
  end: Pose,
}

pub fn attempt(telescope: Telescope, observation: Observation, from: Pose, start: Pose) -> Attempt {
  require telescope.allows(start)
  claim result.start == start and telescope.allows(result.end)
  claim result.tracked == telescope.tracking_time(observation, start)
  claim (result.stop is none) == telescope.can_finish(observation, start)

  Telescope { mount, rotator } = telescope
  tracked = telescope.tracking_time(observation, start)
  Attempt {
    start,
    // The two axes turn at the same time.
    turning: max(
      mount.turning_time(from.mount, start.mount),
      rotator.turning_time(from.rotator, start.rotator),
    ),
    tracked,
    stop: if tracked < observation.exposure() {
      first_stop(telescope, observation, start)
    } else {
      none
    },
    end: Pose {
      mount: mount.position_after(observation.mount, start.mount, tracked),
      rotator: rotator.position_after(observation.rotator, start.rotator, tracked),
    },
  }
}

fn first_stop(telescope: Telescope, observation: Observation, start: Pose) -> Stop {
  require telescope.allows(start)

  mount = telescope.mount.tracking_time(observation.mount, start.mount)
  rotator = telescope.rotator.tracking_time(observation.rotator, start.rotator)
  if mount < rotator { :mount } else if rotator < mount { :rotator } else { :both }
}
