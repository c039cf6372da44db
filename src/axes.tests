import ./helpers { track_through }

const mount = Axis { low: -270, high: 270, speed: 2 }

test "a track within the limits lasts for the whole exposure" {
  expect mount.time_within_limits(track_through([250, 260, 280]), -110) == 200
  expect mount.time_within_limits(track_through([250]), 250) == 0
}

test "tracking stops between two samples, at either limit" {
  expect mount.time_within_limits(track_through([250, 260, 280]), 250) == 150
  expect mount.time_within_limits(track_through([100, 60]), -260) == 25
}

test "the time is rounded down" {
  expect mount.time_within_limits(track_through([250, 280]), 250) == 66.666
  expect mount.time_within_limits(track_through([260, 270.000001]), 260) == 99.999
}

test "an axis may touch a limit, and stand there" {
  expect mount.time_within_limits(track_through([260, 270, 270, 260]), 260) == 300
  expect mount.time_within_limits(track_through([260, 270, 270, 271]), 260) == 200
  expect mount.time_within_limits(track_through([270, 271]), 270) == 0
}

test "a track that passes a limit and comes back is stopped" {
  expect mount.time_within_limits(track_through([260, 280, 260]), 260) == 50
}

test "the longest exposure and the widest step don't overflow" {
  var track = Track.new(0)
  track.add(1_000_000, 179.999999)
  expect Axis { low: -3600, high: 179.999998, speed: 1 }.time_within_limits(track, 0) == 999_999.994
}

test "speed is compared exactly, at the extremes of speed and time" {
  way = each(1, -1)
  var slow = Track.new(0), quick = Track.new(0)
  slow.add(0.001, Angle.units(way))
  slow.add(0.002, Angle.units(3 * way))
  expect Axis { ..mount, speed: 0.001 }.time_within_speed(slow) == 0.001
  expect Axis { ..mount, speed: 0.001999 }.time_within_speed(slow) == 0.001
  expect Axis { ..mount, speed: 0.002 }.time_within_speed(slow) == 0.002

  quick.add(999_999.5, Angle.units(179_999_999 * way))
  quick.add(1_000_000, 0)
  expect Axis { ..mount, speed: 360 }.time_within_speed(quick) == 1_000_000
  expect Axis { ..mount, speed: 359.999997 }.time_within_speed(quick) == 999_999.5
}

test "a direction may be reached in no way, one way or several" {
  expect mount.starts(Track.new(0)) == [0]
  expect mount.starts(Track.new(each(90, -270, 3330))) == [-270, 90]
  expect Axis { low: -360, high: 360, speed: 1 }.starts(Track.new(0)) == [-360, 0, 360]
  expect Axis { low: -135, high: 135, speed: 1 }.starts(Track.new(180)) == []
}

test "the nearest start is taken only if it lasts long enough" {
  track = track_through([250, 260, 280])
  expect mount.longest_within_limits(track) == 200
  expect mount.nearest_start(track, 240, 150) == 250
  expect mount.nearest_start(track, 240, 150.001) == -110
  expect mount.nearest_start(track, 240, 200.001) is none
}

test "the lower of two equally near starts is taken" {
  expect mount.nearest_start(Track.new(180), 0, 0) == -180
}

test "the position is found at a sample, or between two" {
  track = track_through([350, 10, 0])
  expect mount.position_after(track, -10, 0) == -10
  expect mount.position_after(track, -10, 100) == 10
  expect mount.position_after(track, -10, 125) == 7.5
  expect mount.position_after(track, -10, 200) == 0
}

test "a position between two samples is rounded toward the earlier one" {
  expect mount.position_after(track_through([10, 10.000003]), 10, 99.999) == 10.000002
  expect mount.position_after(track_through([10, 9.999997]), 10, 99.999) == 9.999998
  expect mount.position_after(track_through([-10, -9.999997]), -10, 99.999) == -9.999998
}

test "turning takes the distance over the speed, rounded up" {
  expect mount.turning_time(250, -110) == 180
  expect mount.turning_time(0, 0.000001) == 0.001
  expect mount.turning_time(5, 5) == 0
}
