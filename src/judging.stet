// What all three rules are judged by. Each turns a night into a list of outcomes, with one for each
// observation: the attempt that it made, or none if the target is out of reach.
import ./attempts { Attempt }
import ./axes { is_preferred }
import ./observations { Observation }
import ./sequences { Standing }
import ./telescopes { Pose, Telescope }
import ./tracks { Elapsed }

// A rule stands where its latest attempt ended, or is still parked if it has made none.
pub spec fn standing_after(parked: Pose, night: [Observation], done: [Attempt?]) -> Standing {
  latest = done.last() else return Standing { pose: parked }
  made = latest else return standing_after(parked, night, done[..done.size - 1])
  Standing { pose: made.end, target: night.get(done.size - 1)?.target }
}

// Returns where a rule stands after an observation. One that's out of reach is passed over.
pub fn carry_on(from: Standing, observation: Observation, outcome: Attempt?) -> Standing {
  made = outcome else return from
  Standing { pose: made.end, target: observation.target }
}

// What the operator relies on: the start faces the target, it's safe for the time that's given, and
// no other start is safe for longer, or finishes when this one doesn't.
pub spec fn is_longest_outcome(
  telescope: Telescope,
  observation: Observation,
  outcome: Attempt?,
) -> Bool {
  best = outcome else return every other: Pose { not telescope.can_start_at(observation, other) }
  telescope.can_start_at(observation, best.start)
    and telescope.is_safe_until(observation, best.start, best.tracked)
    and (best.stop is none) == (best.tracked == observation.exposure())
    and every other: Pose {
      if telescope.can_start_at(observation, other) {
        (if telescope.can_finish(observation, other) { best.stop is none }) and every end: Elapsed {
          if best.tracked < end <= observation.exposure() {
            not telescope.is_safe_until(observation, other, end)
          }
        }
      }
    }
}

// Whether no start that's safe for as long is nearer to `from`, or as near and lower, on either
// axis.
pub spec fn is_nearest(
  telescope: Telescope,
  observation: Observation,
  from: Pose,
  best: Attempt,
) -> Bool {
  every other: Pose {
    if telescope.can_start_at(observation, other)
        and telescope.is_safe_until(observation, other, best.tracked) {
      is_preferred(best.start.mount, other.mount, from.mount)
        and is_preferred(best.start.rotator, other.rotator, from.rotator)
    }
  }
}

// Every rule is held to this. A target is skipped only if it's out of reach. Otherwise the start
// faces it, and what's said to come of that start is accurate.
pub spec fn is_fair(
  telescope: Telescope,
  observation: Observation,
  from: Standing,
  outcome: Attempt?,
) -> Bool {
  made = outcome else return every other: Pose { not telescope.can_start_at(observation, other) }
  telescope.can_start_at(observation, made.start) and made.is_accurate(telescope, observation, from)
}

// Whether each outcome is fair, from where those before it left the telescope.
pub spec fn are_fair_all_night(
  telescope: Telescope,
  parked: Pose,
  night: [Observation],
  outcomes: [Attempt?],
) -> Bool {
  outcomes.size == night.size and every i in 0..night.size {
    is_fair(telescope, night[i], standing_after(parked, night, outcomes[..i]), outcomes[i])
  }
}

// Whether each outcome is fair, and also lasts as long as any can, as the new rule's and the plan's
// do.
pub spec fn are_longest_all_night(
  telescope: Telescope,
  parked: Pose,
  night: [Observation],
  outcomes: [Attempt?],
) -> Bool {
  outcomes.size == night.size and every i in 0..night.size {
    is_fair(telescope, night[i], standing_after(parked, night, outcomes[..i]), outcomes[i])
      and is_longest_outcome(telescope, night[i], outcomes[i])
  }
}

// Whether each start is the nearest that lasts as long, as the new rule's are.
pub spec fn are_nearest_all_night(
  telescope: Telescope,
  parked: Pose,
  night: [Observation],
  outcomes: [Attempt?],
) -> Bool {
  outcomes.size == night.size and every i in 0..night.size {
    if outcomes[i] is some(made) {
      is_nearest(telescope, night[i], standing_after(parked, night, outcomes[..i]).pose, made)
    }
  }
}
