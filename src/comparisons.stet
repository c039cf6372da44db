// Runs a night's list under each rule, and keeps what came of it side by side.
import ./attempts { Attempt }
import ./judging { are_fair_all_night, are_longest_all_night, are_nearest_all_night }
import ./new_rule
import ./observations { Observation }
import ./old_rule { are_answers_possible, takes_old_answers }
import ./plans { agree_until, cost_of, nearest_wins_ties }
import ./telescopes { Pose, Telescope }
import ./tracks { Elapsed }

// An observation without its tracks, which are large and which the report doesn't need.
pub data Request { target: Text, exposure: Elapsed }

// Each rule has an outcome for each request, which is none if the target is out of reach.
pub type Comparison {
  pub readonly requests: List<Request>,
  pub readonly by_old: List<Attempt?>,
  pub readonly by_new: List<Attempt?>,
  pub readonly by_plan: List<Attempt?>? = none,  // none unless a plan was asked for
}
  claim fits_requests(@by_old, @requests) and fits_requests(@by_new, @requests)
  claim if @by_plan is some(by_plan) { fits_requests(by_plan, @requests) }

  // The new rule never skips a target that the old one reaches, or tracks it for less time.
  claim every i in 0..@requests.size {
    if @by_old[i] is some(older) { @by_new[i] is some(newer) and newer.tracked >= older.tracked }
  }

  // Nor does the old rule skip one that the new one reaches.
  claim every i in 0..@requests.size {
    if @by_old[i] is none { @by_new[i] is none }
  }

  // The plan tracks each target for just as long as the new rule, and its night is never worse.
  claim if @by_plan is some(by_plan) {
    cost_of(by_plan) <= cost_of(@by_new)
      and every i in 0..@requests.size { by_plan[i]?.tracked == @by_new[i]?.tracked }
  }

  // It never goes the long way round for nothing.
  claim if @by_plan is some(by_plan) and cost_of(by_plan) == cost_of(@by_new) {
    agree_until(by_plan, @by_new, @requests.size)
  }

// Each attempt lasts for no more than its exposure, and has a stop just when it lasts for less.
pub spec fn fits_requests(outcomes: [Attempt?], requests: [Request]) -> Bool {
  outcomes.size == requests.size and every i, request in requests {
    if outcomes[i] is some(made) {
      made.tracked <= request.exposure and (made.stop is none) == (made.tracked == request.exposure)
    }
  }
}

// Whether the old choice for an observation runs into a limit, and the new one finishes.
pub fn Comparison.is_interruption_avoided(self, index: Size) -> Bool {
  @by_old[index] is some(older)
    and older.stop is not none
    and @by_new[index] is some(newer)
    and newer.stop is none
}

// All that has to be true of each rule's outcomes for this night.
spec fn are_compared(
  telescope: Telescope,
  parked: Pose,
  night: [Observation],
  comparison: Comparison,
) -> Bool {
  comparison.requests.size == night.size
    and (every i, request in comparison.requests {
      request.target == night[i].target and request.exposure == night[i].exposure()
    })
    and are_fair_all_night(telescope, parked, night, comparison.by_old)
    and are_longest_all_night(telescope, parked, night, comparison.by_new)
    and are_nearest_all_night(telescope, parked, night, comparison.by_new)
    and if comparison.by_plan is some(by_plan) {
      are_longest_all_night(telescope, parked, night, by_plan)
    }
}

pub fn compare(
  telescope: Telescope,
  parked: Pose,
  night: [Observation],
  has_plan: Bool = false,
) -> Comparison {
  require telescope.allows(parked)
  claim if succeeds { are_compared(telescope, parked, night, result) }
  claim if succeeds { takes_old_answers(telescope, parked, night, result.by_old) }
  claim if succeeds { (result.by_plan is not none) == has_plan }

  // Nothing but an impossible answer from the C function stops the comparison.
  claim succeeds == are_answers_possible()

  requests = night.map(each => Request { target: each.target, exposure: each.exposure() })
  by_old = old_rule.follow(telescope, parked, night)
  by_new = new_rule.follow(telescope, parked, night)
  if not has_plan { return Comparison { requests, by_old, by_new } }

  by_plan = plans.plan(telescope, parked, night)
  prove if cost_of(by_new) == cost_of(by_plan) { agree_until(by_plan, by_new, night.size) } by {
    nearest_wins_ties(telescope, parked, night, by_plan, by_new, night.size)
  }

  Comparison { requests, by_old, by_new, by_plan }
}
