// The tests in this folder run the whole command, through main.tests.
import server/scenarios { CommandResult, run_command, write_file }
import ../angles { Angle }
import ../axes { Axis }
import ../helpers { telescope }
import ../main { with_tool }
import ../telescopes { Pose, Telescope }

fn axis_entry(axis: Axis, parked: Angle) -> Text {
  "\{\"low\": {axis.low}, \"high\": {axis.high}, \"speed\": {axis.speed}, \"parked\": {parked}}"
}

pub fn description_of(on: Telescope, parked: Pose) -> Text {
  mount = axis_entry(on.mount, parked.mount)
  "\{\"mount\": {mount}, \"rotator\": {axis_entry(on.rotator, parked.rotator)}}"
}

// Expects the command to print just this, and to exit with 0. `parked` is where the mount begins.
pub fn expect_output(
  options: Str,
  list: Str,
  stdout: Str,
  on: Telescope = telescope,
  parked: Angle = 180,
) {
  with_tool(() => {
    write_file("described", description_of(on, Pose { mount: parked, rotator: 0 }))
    expect run_command("described {options}", input: list) == CommandResult { stdout }
  })
}
