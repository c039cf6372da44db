import ./angles { Angle }
import ./helpers { observation_of, telescope }

// Starts from a parked telescope, at the first directions as they're written.
fn attempt_along(mount: [Angle], rotator: [Angle]) -> Attempt {
  start = Pose { mount: mount[0], rotator: rotator[0] }
  attempt(telescope, observation_of(mount, rotator), Pose { mount: 0, rotator: 0 }, start)
}

test "a finished exposure leaves both axes at the ends of their tracks" {
  expect attempt_along([-10, 10], [40, 350]) == Attempt {
    start: Pose { mount: -10, rotator: 40 },
    turning: 10,
    tracked: 100,
    stop: none,
    end: Pose { mount: 10, rotator: -10 },
  }
}

test "when one axis reaches its limit, the other stops too" {
  expect attempt_along([260, 300], [40, 80]) == Attempt {
    start: Pose { mount: 260, rotator: 40 },
    turning: 130,
    tracked: 25,
    stop: :mount_limit,
    end: Pose { mount: 270, rotator: 50 },
  }
}

test "the limit that's reached first is the one that's named" {
  expect attempt_along([260, 280], [195, 215]).stop == :rotator_limit
  expect attempt_along([260, 280], [190, 210]).stop == :both_limits
}
