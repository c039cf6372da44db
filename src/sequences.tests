import ./angles { Angle }
import ./attempts { attempt }
import ./helpers { frame, telescope }
import ./judging { carry_on }
import ./observations { Observation }

const parked = Pose { mount: -200, rotator: 0 }

// Starts each observation at its first directions as they're written, or skips it if they're past
// a limit.
fn breaks_in(night: [Observation]) -> List<Bool> {
  var breaks = List<Bool>(), standing = Standing { pose: parked }
  for observation in night {
    Observation { mount, rotator, .. } = observation
    start = Pose { mount: mount.first_direction, rotator: rotator.first_direction }
    outcome = if telescope.allows(start) {
      attempt(telescope, observation, standing, start)
    } else {
      none
    }

    breaks.push(outcome?.is_break else false)
    standing = carry_on(standing, observation, outcome)
  }

  breaks
}

test "a turn of more than 180° on either axis, or on both, breaks a sequence" {
  way = each(1, -1)
  (mount, rotator) = each<(Angle, Angle)>((180.000001, 0), (0, 180.000001), (190, 190))
  night = [frame("A", [0], [0]), frame("A", [mount * way], [rotator * way])]
  expect breaks_in(night) == [false, true]
}

test "a turn of exactly 180° doesn't" {
  turned = each<Angle>(180, -180)
  expect breaks_in([frame("A", [0], [0]), frame("A", [turned], [turned])]) == [false, false]
}

test "only the same name as the observation just before makes a sequence" {
  night = [frame("A", [100], [0]), frame("a", [-100], [0]), frame("A", [100], [0])]
  expect breaks_in(night) == [false, false, false]
}

test "an observation that's out of reach is passed over, whatever its name" {
  skipped = frame(each("A", "B"), [300], [0])
  expect breaks_in([frame("A", [100], [0]), skipped, frame("A", [-100], [0])])
    == [false, false, true]
  expect breaks_in([frame("C", [100], [0]), skipped, frame("A", [-100], [0])])
    == [false, false, false]
  expect breaks_in([skipped, frame("A", [100], [0])]) == [false, false]
}

test "the turn is measured from where tracking ended, even if it was interrupted" {
  interrupted = frame("A", [260, 300], [0, 0])
  expect breaks_in([interrupted, frame("A", [90], [0])]) == [false, false]
  expect breaks_in([interrupted, frame("A", [89], [0])]) == [false, true]
}
