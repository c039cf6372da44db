import ../helpers { telescope }

fn description(mount: Str) -> Text {
  `{"mount": {` + mount + `}, "rotator": {"low": -200, "high": 200, "speed": 4, "parked": 0}}`
}

test "a telescope is read" {
  expect read_telescope(description(`"low": -270, "high": 270, "speed": 2.0, "parked": 12.5`))
    == (telescope, Pose { mount: 12.5, rotator: 0 })
}

fn mount_error(mount: Str) -> Text {
  _ = read_telescope(description(mount)) catch e { return "{e}" }
  "no error"
}

test "an impossible telescope is refused" {
  expect mount_error(`"low": 10, "high": 10, "speed": 2, "parked": 10`)
    == `"mount": needs low to be below high`
  expect mount_error(`"low": 0, "high": 10, "speed": 2, "parked": 11`)
    == `"mount": needs parked to be from low to high`
  expect mount_error(`"low": 0, "high": 10, "speed": 0, "parked": 0`)
    == `"mount.speed": must be 0.001 to 360`
  expect mount_error(`"low": 0, "high": 3601, "speed": 2, "parked": 0`)
    == `"mount.high": must be -3600 to 3600`
}
