// The observatory's older rule. old_rule.c answers the port by calling legacy/shortest_turn.c.
import ./angles { Angle, is_same_direction }
import ./attempts { Attempt, attempt }
import ./axes { Axis }
import ./judging { are_fair_all_night, carry_on, is_fair, standing_after }
import ./observations { Observation }
import ./sequences { Standing }
import ./telescopes { Pose, Telescope }
import ./tracks { Track }

pub port OldRule {
  // Returns the position from `low` to `high` that faces `direction` and is nearest to `current`.
  shortest_turn(current: Angle, direction: Angle, low: Angle, high: Angle) readonly -> Angle?
}

// The C function's answer was past a limit or faced another way, or it had none and should have.
pub data WrongAnswer { target: Text }

// Whether the C function gave `start` when it was asked about this axis, standing at `current`.
spec fn was_answered(axis: Axis, track: Track, current: Angle, start: Angle) -> Bool {
  any OldRule.shortest_turn(from, direction, low, high) returned answer {
    (from, direction, low, high) == (current, track.first_direction, axis.low, axis.high)
      and answer == start
  }
}

// Whether each start is the C function's, asked from where these outcomes left the telescope.
pub spec fn takes_old_answers(
  telescope: Telescope,
  parked: Pose,
  night: [Observation],
  outcomes: [Attempt?],
) -> Bool {
  outcomes.size == night.size and every i in 0..night.size {
    is_from_old_rule(
      telescope,
      night[i],
      standing_after(parked, night, outcomes[..i]).pose,
      outcomes[i],
    )
  }
}

spec fn is_from_old_rule(
  telescope: Telescope,
  observation: Observation,
  from: Pose,
  outcome: Attempt?,
) -> Bool {
  if outcome is some(made) {
    was_answered(telescope.mount, observation.mount, from.mount, made.start.mount)
      and was_answered(telescope.rotator, observation.rotator, from.rotator, made.start.rotator)
  }
}

// Whether the C function's answer faces the direction from within the limits, or is rightly none.
spec fn is_possible_answer(direction: Angle, low: Angle, high: Angle, answer: Angle?) -> Bool {
  start = answer else return every other: Angle {
    not (low <= other <= high and is_same_direction(other, direction))
  }

  low <= start <= high and is_same_direction(start, direction)
}

pub spec fn are_answers_possible() -> Bool {
  every OldRule.shortest_turn(_, direction, low, high) returned answer {
    is_possible_answer(direction, low, high, answer)
  }
}

// Returns what comes of each observation under the old rule.
pub fn follow(telescope: Telescope, parked: Pose, night: [Observation]) -> List<Attempt?> {
  require telescope.allows(parked)
  claim if succeeds { are_fair_all_night(telescope, parked, night, result) }
  claim if succeeds { takes_old_answers(telescope, parked, night, result) }
  claim succeeds == are_answers_possible()

  var outcomes = List<Attempt?>(), standing = Standing { pose: parked }
  for observation in night {
    invariant standing == standing_after(parked, night, outcomes)

    outcome = observe(telescope, observation, standing)
    standing = carry_on(standing, observation, outcome)
    outcomes.push(outcome)
  }

  outcomes
}

fn observe(telescope: Telescope, observation: Observation, from: Standing) -> Attempt? {
  proved require telescope.allows(from.pose)
  claim if succeeds { is_fair(telescope, observation, from, result) }
  claim if succeeds { is_from_old_rule(telescope, observation, from.pose, result) }
  claim succeeds == are_answers_possible()

  Observation { target, mount, rotator } = observation
  start = Pose {
    mount: try old_start(telescope.mount, mount, from.pose.mount, target),
    rotator: try old_start(telescope.rotator, rotator, from.pose.rotator, target),
  }

  attempt(telescope, observation, from, start)
}

// Nothing is proved about the C, so its answer is checked here.
fn old_start(axis: Axis, track: Track, current: Angle, target: Str) -> Angle? {
  answer = OldRule.shortest_turn(current, track.first_direction, axis.low, axis.high)
  starts = axis.starts(track)
  is_possible = if answer is some(start) { starts.has(start) } else { starts.is_empty() }
  if not is_possible { fail WrongAnswer { target } }
  answer
}
