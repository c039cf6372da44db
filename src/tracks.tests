import ./helpers { track_through }

fn offsets(directions: [Angle]) -> List<Degrees> {
  track_through(directions).points.map(point => point.offset)
}

test "a track is followed through north, either way" {
  expect offsets([350, 359.5, 0, 10]) == [0, 9.5, 10, 20]
  expect offsets([10, 360, 350]) == [0, -10, -20]
}

test "a direction can be written with any number of turns" {
  expect offsets([170, -170, 200, 570]) == [0, 20, 30, 40]
}

test "a track can wind more than once" {
  expect offsets([0, 120, 240, 0, 120]) == [0, 120, 240, 360, 480]
}

test "only a step of exactly half a turn is refused" {
  expect offsets([10, 189.999999]) == [0, 179.999999]
  expect offsets([10, 190.000001]) == [0, -179.999999]
  expect offsets([10, each(190, -170, 550)]) fails BadSample.half_turn
}

test "each sample has to be later than the one before" {
  var track = track_through([0, 1])
  expect track.add(each(100, 99.999, 0), 2) fails BadSample.not_later
  track.add(100.001, 2)
  expect track.duration() == 100.001
}
