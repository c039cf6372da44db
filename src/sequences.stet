// Sequence breaks, which are long turns between two frames of one target. Every rule is judged by
// this.
import ./attempts { Attempt }
import ./nights { standing_after }
import ./telescopes { Observation, Pose }

// Where a rule has left the telescope, and the last target that it observed.
pub data Standing { pose: Pose, target: Text? = none }

// Whether turning from here to this start of a target breaks a sequence.
pub spec fn Standing.is_broken_by(self, target: Text, start: Pose) -> Bool {
  @target == target
    and not (@pose.mount - 180 <= start.mount <= @pose.mount + 180
      and @pose.rotator - 180 <= start.rotator <= @pose.rotator + 180)
}

pub spec fn has_break(parked: Pose, night: [Observation], outcomes: [Attempt?], i: Int) -> Bool {
  0 <= i < min(night.size, outcomes.size)
    and outcomes[i] is some(made)
    and standing_after(parked, night, outcomes[..i]).is_broken_by(night[i].target, made.start)
}

pub spec fn are_breaks_of(
  parked: Pose,
  night: [Observation],
  outcomes: [Attempt?],
  breaks: [Bool],
) -> Bool {
  breaks.size == night.size
    and every i in 0..night.size { breaks[i] == has_break(parked, night, outcomes, i) }
}

pub fn is_long_turn(from: Pose, to: Pose) -> Bool {
  (to.mount - from.mount).abs() > 180 or (to.rotator - from.rotator).abs() > 180
}

// Returns whether each observation has a sequence break, given what came of each under one rule.
pub fn find_breaks(parked: Pose, night: [Observation], outcomes: [Attempt?]) -> List<Bool> {
  require outcomes.size == night.size
  claim are_breaks_of(parked, night, outcomes, result)

  var breaks = List<Bool>(), standing = Standing { pose: parked }
  for i, observation in night {
    invariant standing == standing_after(parked, night, outcomes[..i])

    if outcomes[i] is some(made) {
      breaks.push(standing.target == observation.target and is_long_turn(standing.pose, made.start))
      standing = Standing { pose: made.end, target: observation.target }
    } else {
      breaks.push(false)
    }
  }

  breaks
}
