import ./helpers { narrow_rotator, observation_of, telescope }

const current = Pose { mount: 240, rotator: 170 }

fn choice(mount: [Angle], rotator: [Angle]) -> (Pose, Elapsed)? {
  observation = observation_of(mount, rotator)
  start = try telescope.choose(observation, current)
  (start, telescope.tracking_time(observation, start))
}

test "the shorter turns are taken if they can finish" {
  expect choice([250, 270], [180, 200]) == (Pose { mount: 250, rotator: 180 }, 100)
}

test "only an axis that would hit its limit goes the long way" {
  expect choice([250, 280], [180, 190]) == (Pose { mount: -110, rotator: 180 }, 100)
  expect choice([250, 260], [180, 210]) == (Pose { mount: 250, rotator: -180 }, 100)
  expect choice([250, 280], [180, 210]) == (Pose { mount: -110, rotator: -180 }, 100)
}

test "if no start can finish, the one that lasts longest is chosen" {
  expect choice([0, 0, 0, 0], [180, 330, 120, 280]) == (Pose { mount: 0, rotator: -180 }, 250)
}

test "the mount doesn't go the long way if the rotator stops first anyway" {
  expect choice([250, 280], [100, 260]) == (Pose { mount: 250, rotator: 100 }, 62.5)
  expect choice([250, 290], [100, 260]) == (Pose { mount: -110, rotator: 100 }, 62.5)
}

test "there's no choice if the target is out of one axis's reach" {
  expect narrow_rotator.choose(observation_of([0], [91]), Pose { mount: 0, rotator: 0 }) is none

  // Coming within reach later doesn't help.
  expect narrow_rotator.choose(observation_of([0, 0], [91, 60]), Pose { mount: 0, rotator: 0 })
    is none
}

fn courses(mount: [Angle], rotator: [Angle]) -> List<(Angle, Angle, Angle, Angle)> {
  telescope.longest_courses(observation_of(mount, rotator))
    .map(way => (way.start.mount, way.start.rotator, way.end.mount, way.end.rotator))
}

test "every pair of starts that can finish has a course, and no other does" {
  expect courses([250, 270], [180, 190]) == [
    (-110, -180, -90, -170),
    (-110, 180, -90, 190),
    (250, -180, 270, -170),
    (250, 180, 270, 190),
  ]
  expect courses([250, 280], [180, 210]) == [(-110, -180, -80, -150)]
}

test "if the rotator stops first, each start of the mount that lasts until then has a course" {
  expect courses([250, 280], [100, 260]) == [(-110, 100, -91.25, 200), (250, 100, 268.75, 200)]
  expect courses([250, 290], [100, 260]) == [(-110, 100, -85, 200)]
}

test "a target that's out of reach has no course" {
  expect narrow_rotator.longest_courses(observation_of([0], [91])).is_empty()
}
