// These tests call the real C code, in its sandbox.
import ./angles { Degrees }

test "it takes the shorter of two turns" {
  expect OldRule.shortest_turn(100, 250, -270, 270) == 250
  expect OldRule.shortest_turn(0, 250, -270, 270) == -110
}

test "it takes the lower of two equal turns" {
  expect OldRule.shortest_turn(0, 180, -270, 270) == -180
  expect OldRule.shortest_turn(0.000001, 180, -270, 270) == 180
}

test "it goes up to a limit, but not past it" {
  expect OldRule.shortest_turn(260, 270, -270, 270) == 270
  expect OldRule.shortest_turn(260, 270.000001, -270, 270) == -89.999999
}

test "it has no answer for a direction that's out of reach" {
  expect OldRule.shortest_turn(0, 180, -135, 135) is none
}

test "it agrees with a search of every turn" (a: Angle, b: Angle, c: Angle, direction: Angle) {
  [low, current, high] = [a, b, c].sorted() else panic("there are three")
  var nearest: Degrees? = none
  for turns in -20..=20 {
    position = direction + Degrees(360 * turns)
    if position < low or position > high { continue }
    if nearest is some(best) and (best - current).abs() <= (position - current).abs() { continue }
    nearest = position
  }

  expect OldRule.shortest_turn(current, direction, low, high) == nearest
}
