// Runs a night's list under both rules. Each rule carries on from where it left the telescope.
import ./angles { Angle, is_same_direction }
import ./attempts { Attempt, attempt }
import ./axes { Axis, is_preferred }
import ./old_rule { OldRule }
import ./telescopes { Observation, Pose, Telescope }
import ./tracks { Elapsed, Track }

pub type Comparison {
  pub readonly target: Text,
  pub readonly exposure: Elapsed,
  pub readonly by_old: Attempt?,  // none if the target is out of reach
  pub readonly by_new: Attempt?,
}
  // The new rule never skips a target that the old one reaches, or tracks it for less time.
  claim if @by_old is some(older) { @by_new is some(newer) and newer.tracked >= older.tracked }

  // Nor does the old rule skip one that the new one reaches.
  claim if @by_old is none { @by_new is none }
  claim fits_exposure(@by_old, @exposure) and fits_exposure(@by_new, @exposure)

// An attempt lasts for no more than its exposure, and has a stop just when it lasts for less.
spec fn fits_exposure(outcome: Attempt?, exposure: Elapsed) -> Bool {
  if outcome is some(made) {
    made.tracked <= exposure and (made.stop is none) == (made.tracked == exposure)
  }
}

// Whether the old choice runs into a limit, and the new one finishes.
pub fn Comparison.is_interruption_avoided(self) -> Bool {
  @by_old is some(older)
    and older.stop is not none
    and @by_new is some(newer)
    and newer.stop is none
}

// The C function's answer was past a limit or faced another way, or it had none and should have.
pub data WrongAnswer { target: Text }

// What the operator relies on: the start faces the target, it's safe for the time that's given, and
// no other start is safe for longer, or finishes when this one doesn't.
pub spec fn is_best(telescope: Telescope, observation: Observation, outcome: Attempt?) -> Bool {
  best = outcome else return every other: Pose { not telescope.can_start_at(observation, other) }
  telescope.can_start_at(observation, best.start)
    and telescope.is_safe_until(observation, best.start, best.tracked)
    and (best.stop is none) == (best.tracked == observation.exposure())
    and every other: Pose {
      if telescope.can_start_at(observation, other) {
        (if telescope.can_finish(observation, other) { best.stop is none }) and every end: Elapsed {
          if best.tracked < end <= observation.exposure() {
            not telescope.is_safe_until(observation, other, end)
          }
        }
      }
    }
}

// Whether no start that's safe for as long is nearer to `from`, or as near and lower, on either
// axis.
pub spec fn is_nearest(
  telescope: Telescope,
  observation: Observation,
  from: Pose,
  best: Attempt,
) -> Bool {
  every other: Pose {
    if telescope.can_start_at(observation, other)
        and telescope.is_safe_until(observation, other, best.tracked) {
      is_preferred(best.start.mount, other.mount, from.mount)
        and is_preferred(best.start.rotator, other.rotator, from.rotator)
    }
  }
}

// Every rule is held to this. A target is skipped only if it's out of reach. Otherwise the start
// faces it, and what's said to come of that start is accurate.
pub spec fn is_fair(
  telescope: Telescope,
  observation: Observation,
  from: Pose,
  outcome: Attempt?,
) -> Bool {
  made = outcome else return every other: Pose { not telescope.can_start_at(observation, other) }
  telescope.can_start_at(observation, made.start) and made.is_accurate(telescope, observation, from)
}

// Where each rule has left its telescope.
pub spec data Poses { by_old: Pose, by_new: Pose }

// Each rule is where its own latest attempt ended, or still parked if it has made none.
pub spec fn poses_after(parked: Pose, done: [Comparison]) -> Poses {
  latest = done.last() else return Poses { by_old: parked, by_new: parked }
  earlier = poses_after(parked, done[..done.size - 1])
  Poses {
    by_old: latest.by_old?.end else earlier.by_old,
    by_new: latest.by_new?.end else earlier.by_new,
  }
}

// All that has to be true of one observation's results, given where the two telescopes were.
spec fn Comparison.is_right(
  self,
  telescope: Telescope,
  observation: Observation,
  from: Poses,
) -> Bool {
  @target == observation.target
    and @exposure == observation.exposure()
    and is_fair(telescope, observation, from.by_old, @by_old)
    and is_fair(telescope, observation, from.by_new, @by_new)
    and is_best(telescope, observation, @by_new)
    and if @by_new is some(best) { is_nearest(telescope, observation, from.by_new, best) }
}

pub spec fn are_compared(
  telescope: Telescope,
  parked: Pose,
  night: [Observation],
  comparisons: [Comparison],
) -> Bool {
  comparisons.size == night.size and every i in 0..night.size {
    comparisons[i].is_right(telescope, night[i], poses_after(parked, comparisons[..i]))
  }
}

// Whether the C function gave `start` when it was asked about this axis, standing at `current`.
spec fn was_answered(axis: Axis, track: Track, current: Angle, start: Angle) -> Bool {
  any OldRule.shortest_turn(from, direction, low, high) returned answer {
    (from, direction, low, high) == (current, track.first_direction, axis.low, axis.high)
      and answer == start
  }
}

spec fn is_from_old_rule(
  telescope: Telescope,
  observation: Observation,
  from: Pose,
  outcome: Attempt?,
) -> Bool {
  if outcome is some(made) {
    was_answered(telescope.mount, observation.mount, from.mount, made.start.mount)
      and was_answered(telescope.rotator, observation.rotator, from.rotator, made.start.rotator)
  }
}

// Whether the C function's answer faces the direction from within the limits, or is rightly none.
spec fn is_possible_answer(direction: Angle, low: Angle, high: Angle, answer: Angle?) -> Bool {
  start = answer else return every other: Angle {
    not (low <= other <= high and is_same_direction(other, direction))
  }

  low <= start <= high and is_same_direction(start, direction)
}

spec fn are_answers_possible() -> Bool {
  every OldRule.shortest_turn(_, direction, low, high) returned answer {
    is_possible_answer(direction, low, high, answer)
  }
}

pub fn compare(telescope: Telescope, parked: Pose, night: [Observation]) -> List<Comparison> {
  require telescope.allows(parked)
  claim if succeeds { result.size == night.size }
  claim if succeeds {
    every i in 0..night.size {
      result[i].is_right(telescope, night[i], poses_after(parked, result[..i]))
    }
  }

  // The old choices are the C function's, asked from where the old rule left the telescope.
  claim if succeeds {
    every i in 0..night.size {
      is_from_old_rule(
        telescope,
        night[i],
        poses_after(parked, result[..i]).by_old,
        result[i].by_old,
      )
    }
  }

  // Nothing but an impossible answer from the C function stops the comparison.
  claim succeeds == are_answers_possible()

  var comparisons = List<Comparison>(), old_pose = parked, new_pose = parked
  for observation in night {
    // The two poses are where the results so far say that each rule left its telescope.
    invariant poses_after(parked, comparisons) == Poses { by_old: old_pose, by_new: new_pose }

    comparison = compare_one(telescope, observation, old_pose, new_pose)
    if comparison.by_old is some(older) { old_pose = older.end }
    if comparison.by_new is some(newer) { new_pose = newer.end }
    comparisons.push(comparison)
  }

  comparisons
}

fn compare_one(
  telescope: Telescope,
  observation: Observation,
  old_pose: Pose,
  new_pose: Pose,
) -> Comparison {
  proved require telescope.allows(old_pose)
  claim if succeeds {
    result.is_right(telescope, observation, Poses { by_old: old_pose, by_new: new_pose })
  }

  claim if succeeds {
    result.by_new?.start == telescope.choose(observation, new_pose)
  }

  claim if succeeds {
    is_from_old_rule(telescope, observation, old_pose, result.by_old)
  }

  claim succeeds == are_answers_possible()

  old_choice = choose_by_old_rule(telescope, observation, old_pose)
  new_choice = telescope.choose(observation, new_pose)
  Comparison {
    target: observation.target,
    exposure: observation.exposure(),
    by_old: old_choice.map(start => attempt(telescope, observation, old_pose, start)),
    by_new: new_choice.map(start => attempt(telescope, observation, new_pose, start)),
  }
}

fn choose_by_old_rule(telescope: Telescope, observation: Observation, current: Pose) -> Pose? {
  Observation { target, mount, rotator } = observation
  Pose {
    mount: try old_start(telescope.mount, mount, current.mount, target),
    rotator: try old_start(telescope.rotator, rotator, current.rotator, target),
  }
}

// Nothing is proved about the C, so its answer is checked here.
fn old_start(axis: Axis, track: Track, current: Angle, target: Str) -> Angle? {
  answer = OldRule.shortest_turn(current, track.first_direction, axis.low, axis.high)
  starts = axis.starts(track)
  is_possible = if answer is some(start) { starts.has(start) } else { starts.is_empty() }
  if not is_possible { fail WrongAnswer { target } }
  answer
}
