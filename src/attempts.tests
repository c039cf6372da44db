import ./angles { Angle }
import ./helpers { observation_of, telescope }

// Starts from a parked telescope, at the first directions as they're written.
fn attempt_along(mount: [Angle], rotator: [Angle]) -> Attempt {
  start = Pose { mount: mount[0], rotator: rotator[0] }
  from = Standing { pose: Pose { mount: 0, rotator: 0 } }
  attempt(telescope, observation_of(mount, rotator), from, start)
}

test "a finished exposure leaves both axes at the ends of their tracks" {
  expect attempt_along([-10, 10], [40, 350]) == Attempt {
    start: Pose { mount: -10, rotator: 40 },
    turning: 10,
    is_break: false,
    tracked: 100,
    stop: none,
    end: Pose { mount: 10, rotator: -10 },
  }
}

test "when one axis reaches its limit, the other stops too" {
  expect attempt_along([260, 300], [40, 80]) == Attempt {
    start: Pose { mount: 260, rotator: 40 },
    turning: 130,
    is_break: false,
    tracked: 25,
    stop: :mount_limit,
    end: Pose { mount: 270, rotator: 50 },
  }
}

test "the limit that's reached first is the one that's named" {
  expect attempt_along([260, 280], [195, 215]).stop == :rotator_limit
  expect attempt_along([260, 280], [190, 210]).stop == :both_limits
}

// Starts at 270°, the mount's limit, less `room`. The steps take 1 s each.
fn attempt_near_limit(room: Angle, steps: [(Angle, Angle)]) -> Attempt {
  start = Pose { mount: 270 - room, rotator: 0 }
  var observation = observation_of([start.mount], [start.rotator]), pose = start
  for (mount, rotator) in steps {
    pose = Pose { mount: pose.mount + mount, rotator: pose.rotator + rotator }
    observation = observation.extended(observation.exposure() + 1, pose.mount, pose.rotator)
  }

  attempt(telescope, observation, Standing { pose: start }, start)
}

test "a limit is named only if it ends tracking at least a millisecond before speed does" {
  sooner = attempt_near_limit(0.999999, [(1, 0), (0, 5)])
  expect sooner.tracked == 0.999 and sooner.stop == :mount_limit

  // The limit is touched at the row, met within a millisecond of it, or met later in its step.
  tied = attempt_near_limit(each(1, 1.0005, 1.5), [(1, 0), (1, 5)])
  expect tied.tracked == 1 and tied.stop == :rotator_speed
}

test "a step that's too fast isn't begun, even if it leads past that axis's limit" {
  Attempt { tracked, stop, end, .. } = attempt_near_limit(3, [(1, 4), (3, 1)])
  expect tracked == 1 and stop == :mount_speed and end == Pose { mount: 268, rotator: 4 }
}
