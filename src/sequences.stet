// Sequence breaks, which are long turns between two frames of one target. Every rule is judged by
// this.
import ./attempts { Attempt }
import ./telescopes { Observation, Pose }

// Where a rule has left the telescope, and the last target that it observed.
pub data Standing { pose: Pose, target: Text? = none }

pub fn is_long_turn(from: Pose, to: Pose) -> Bool {
  (to.mount - from.mount).abs() > 180 or (to.rotator - from.rotator).abs() > 180
}

// Returns whether each observation has a sequence break, given what came of each under one rule.
pub fn find_breaks(parked: Pose, night: [Observation], outcomes: [Attempt?]) -> List<Bool> {
  require outcomes.size == night.size

  var breaks = List<Bool>(), standing = Standing { pose: parked }
  for i, observation in night {
    if outcomes[i] is some(made) {
      breaks.push(standing.target == observation.target and is_long_turn(standing.pose, made.start))
      standing = Standing { pose: made.end, target: observation.target }
    } else {
      breaks.push(false)
    }
  }

  breaks
}
