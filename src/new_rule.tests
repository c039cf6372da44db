import ./angles { Angle }
import ./helpers { narrow_rotator, observation_of, telescope }
import ./tracks { Elapsed }

const current = Pose { mount: 240, rotator: 170 }

fn choice(mount: [Angle], rotator: [Angle]) -> (Pose, Elapsed)? {
  observation = observation_of(mount, rotator)
  start = try choose(telescope, observation, current)
  (start, telescope.tracking_time(observation, start))
}

test "the shorter turns are taken if they can finish" {
  expect choice([250, 270], [180, 200]) == (Pose { mount: 250, rotator: 180 }, 100)
}

test "only an axis that would hit its limit goes the long way" {
  expect choice([250, 280], [180, 190]) == (Pose { mount: -110, rotator: 180 }, 100)
  expect choice([250, 260], [180, 210]) == (Pose { mount: 250, rotator: -180 }, 100)
  expect choice([250, 280], [180, 210]) == (Pose { mount: -110, rotator: -180 }, 100)
}

test "if no start can finish, the one that lasts longest is chosen" {
  expect choice([0, 0, 0, 0], [180, 330, 120, 280]) == (Pose { mount: 0, rotator: -180 }, 250)
}

test "the mount doesn't go the long way if the rotator stops first anyway" {
  expect choice([250, 280], [100, 260]) == (Pose { mount: 250, rotator: 100 }, 62.5)
  expect choice([250, 290], [100, 260]) == (Pose { mount: -110, rotator: 100 }, 62.5)
}

test "there's no choice if the target is out of one axis's reach" {
  expect choose(narrow_rotator, observation_of([0], [91]), Pose { mount: 0, rotator: 0 }) is none

  // Coming within reach later doesn't help.
  expect choose(narrow_rotator, observation_of([0, 0], [91, 60]), Pose { mount: 0, rotator: 0 })
    is none
}
