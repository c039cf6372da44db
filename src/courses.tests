import ./helpers { narrow_rotator, observation_of, telescope }

fn courses(mount: [Angle], rotator: [Angle]) -> List<(Angle, Angle, Angle, Angle)> {
  longest_courses(telescope, observation_of(mount, rotator))
    .map(course => (course.start.mount, course.start.rotator, course.end.mount, course.end.rotator))
}

test "every pair of starts that can finish has a course, and no other does" {
  expect courses([250, 270], [180, 190]) == [
    (-110, -180, -90, -170),
    (-110, 180, -90, 190),
    (250, -180, 270, -170),
    (250, 180, 270, 190),
  ]
  expect courses([250, 280], [180, 210]) == [(-110, -180, -80, -150)]
}

test "if the rotator stops first, each start of the mount that lasts until then has a course" {
  expect courses([250, 280], [100, 260]) == [(-110, 100, -91.25, 200), (250, 100, 268.75, 200)]
  expect courses([250, 290], [100, 260]) == [(-110, 100, -85, 200)]
}

test "a target that's out of reach has no course" {
  expect longest_courses(narrow_rotator, observation_of([0], [91])).is_empty()
}
