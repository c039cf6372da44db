// Why the plan is the best. At any point in any night, take its cost so far, and add the least cost
// that the outlook gives for the rest. Call that its prospect. Every night begins with the same
// prospect, and ends with its own cost. No start lowers the prospect, and the plan's never raise
// it.
part of plans

spec fn plus(a: (Int, Int), b: (Int, Int)) -> (Int, Int) { (a.0 + b.0, a.1 + b.1) }

spec fn least_of(costs: [(Int, Int)]) -> (Int, Int) {
  claim every cost in costs { result <= cost }
  claim if costs.is_empty() {
    result == (0, 0)
  } else {
    any cost in costs { result == cost }
  }

  latest = costs.last() else return (0, 0)
  earlier = least_of(costs[..costs.size - 1])
  if costs.size == 1 or latest < earlier { latest } else { earlier }
}

spec fn Cost.exact(self) -> (Int, Int) { (@breaks, @turning.units) }

spec fn turn_cost(telescope: Telescope, from: Standing, target: Text, start: Pose) -> (Int, Int) {
  (
    if from.is_broken_by(target, start) { 1 } else { 0 },
    telescope.turning_time(from.pose, start).units,
  )
}

spec fn Outlook.cost_by(self, telescope: Telescope, from: Standing, choice: Choice) -> (Int, Int) {
  plus(turn_cost(telescope, from, @target, choice.start), choice.cost.exact())
}

spec fn Outlook.least_cost(self, telescope: Telescope, from: Standing) -> (Int, Int) {
  claim every choice in @choices { result <= @cost_by(telescope, from, choice) }
  claim if @choices.is_empty() {
    result == (0, 0)
  } else {
    any choice in @choices { result == @cost_by(telescope, from, choice) }
  }

  least_of(@choices.map(choice => @cost_by(telescope, from, choice)))
}

// Whether a start is among the choices that cost least, and is the one that settles a tie.
spec fn Outlook.is_cheapest_start(self, telescope: Telescope, from: Standing, start: Pose) -> Bool {
  least = @least_cost(telescope, from)
  (any choice in @choices {
    choice.start == start and @cost_by(telescope, from, choice) == least
  })
    and every choice in @choices {
      if @cost_by(telescope, from, choice) == least { settles_tie(start, choice.start, from.pose) }
    }
}

// Whether this is the outlook just before an observation, given the one just after it.
spec fn Outlook.precedes(
  self,
  later: Outlook,
  telescope: Telescope,
  observation: Observation,
  index: Int,
) -> Bool {
  if every start: Pose { not telescope.can_start_at(observation, start) } { return self == later }
  @index == index
    and @target == observation.target
    and not @choices.is_empty()
    and (every start: Pose {
      if telescope.is_longest_start(observation, start) {
        any choice in @choices { choice.start == start }
      }
    })
    and every choice in @choices {
      telescope.is_longest_start(observation, choice.start)
        and choice.cost.exact() == later.least_cost(telescope, Standing {
          pose: end_from(telescope, observation, choice.start),
          target: @target,
        })
    }
}

spec fn are_outlooks_of(telescope: Telescope, night: [Observation], outlooks: [Outlook]) -> Bool {
  outlooks.size == night.size + 1
    and outlooks[night.size].choices.is_empty()
    and (every i in 0..=night.size { outlooks[i].index >= i })
    and every i in 0..night.size {
      outlooks[i].precedes(outlooks[i + 1], telescope, night[i], i)
    }
}

// Whether each start is the best that its outlook has.
spec fn follows(
  telescope: Telescope,
  parked: Pose,
  night: [Observation],
  outlooks: [Outlook],
  outcomes: [Attempt?],
) -> Bool {
  outlooks.size >= outcomes.size and every i in 0..outcomes.size {
    if outcomes[i] is some(made) {
      outlooks[i].is_cheapest_start(
        telescope,
        standing_after(parked, night, outcomes[..i]),
        made.start,
      )
    }
  }
}

spec fn prospect(
  telescope: Telescope,
  parked: Pose,
  night: [Observation],
  outlooks: [Outlook],
  outcomes: [Attempt?],
  i: Int,
) -> (Int, Int) {
  if not (0 <= i <= outcomes.size and i < outlooks.size) { return (0, 0) }
  plus(
    cost_until(outcomes, i),
    outlooks[i].least_cost(telescope, standing_after(parked, night, outcomes[..i])),
  )
}

// An attempt's figures follow from its start, and from where the telescope was.
proof fn start_decides(
  telescope: Telescope,
  observation: Observation,
  from: Standing,
  made: Attempt,
) {
  require is_fair(telescope, observation, from, made)
    and is_longest_outcome(telescope, observation, made)
  claim made.tracked == telescope.tracking_time(observation, made.start)
  claim telescope.is_longest_start(observation, made.start)
  claim made.turning == telescope.turning_time(from.pose, made.start)
  claim made.is_break == from.is_broken_by(observation.target, made.start)
  claim made.end == end_from(telescope, observation, made.start)
}

// A start adds to the prospect as much as its choice costs more than the least.
proof fn one_step(
  telescope: Telescope,
  parked: Pose,
  night: [Observation],
  outlooks: [Outlook],
  outcomes: [Attempt?],
  i: Int,
) {
  require are_outlooks_of(telescope, night, outlooks)
  require are_longest_all_night(telescope, parked, night, outcomes) and 0 <= i < night.size

  spec from = standing_after(parked, night, outcomes[..i])
  spec next = prospect(telescope, parked, night, outlooks, outcomes, i + 1)
  claim if outcomes[i] is some(made) {
    (any choice in outlooks[i].choices { choice.start == made.start })
      and every choice in outlooks[i].choices {
        if choice.start == made.start {
          next == plus(cost_until(outcomes, i), outlooks[i].cost_by(telescope, from, choice))
        }
      }
  } else {
    next == prospect(telescope, parked, night, outlooks, outcomes, i)
  }

  if outcomes[i] is some(made) { start_decides(telescope, night[i], from, made) }
}

proof fn never_falls(
  telescope: Telescope,
  parked: Pose,
  night: [Observation],
  outlooks: [Outlook],
  outcomes: [Attempt?],
  i: Int,
) {
  require are_outlooks_of(telescope, night, outlooks)
  require are_longest_all_night(telescope, parked, night, outcomes) and 0 <= i <= night.size
  decreases night.size - i
  claim prospect(telescope, parked, night, outlooks, outcomes, i) <= cost_of(outcomes)

  if i < night.size {
    one_step(telescope, parked, night, outlooks, outcomes, i)
    never_falls(telescope, parked, night, outlooks, outcomes, i + 1)
  }
}

proof fn never_rises(
  telescope: Telescope,
  parked: Pose,
  night: [Observation],
  outlooks: [Outlook],
  outcomes: [Attempt?],
  i: Int,
) {
  require are_outlooks_of(telescope, night, outlooks)
  require are_longest_all_night(telescope, parked, night, outcomes) and 0 <= i <= night.size
  require follows(telescope, parked, night, outlooks, outcomes)
  decreases night.size - i
  claim prospect(telescope, parked, night, outlooks, outcomes, i) == cost_of(outcomes)

  if i < night.size {
    one_step(telescope, parked, night, outlooks, outcomes, i)
    never_rises(telescope, parked, night, outlooks, outcomes, i + 1)
  }
}

// Two nights with the same starts so far stand in the same place, and have cost the same.
proof fn same_so_far(
  telescope: Telescope,
  parked: Pose,
  night: [Observation],
  outcomes: [Attempt?],
  other: [Attempt?],
  i: Int,
) {
  require are_longest_all_night(telescope, parked, night, outcomes)
  require are_longest_all_night(telescope, parked, night, other)
  require 0 <= i <= night.size and agree_until(outcomes, other, i)
  decreases i
  claim standing_after(parked, night, outcomes[..i]) == standing_after(parked, night, other[..i])
  claim cost_until(outcomes, i) == cost_until(other, i)

  if i > 0 {
    same_so_far(telescope, parked, night, outcomes, other, i - 1)
    from = standing_after(parked, night, outcomes[..i - 1])
    prove start_at(outcomes, i - 1) == start_at(other, i - 1)
    if outcomes[i - 1] is some(made) { start_decides(telescope, night[i - 1], from, made) }
    if other[i - 1] is some(made) { start_decides(telescope, night[i - 1], from, made) }
  }
}

// Where a night that's as good first differs, its start must also be among the least costly.
proof fn wins_at(
  telescope: Telescope,
  parked: Pose,
  night: [Observation],
  outlooks: [Outlook],
  outcomes: [Attempt?],
  other: [Attempt?],
  i: Int,
) {
  require are_outlooks_of(telescope, night, outlooks)
  require are_longest_all_night(telescope, parked, night, outcomes)
  require are_longest_all_night(telescope, parked, night, other)
  require follows(telescope, parked, night, outlooks, outcomes)
  require cost_of(other) == cost_of(outcomes)
  require 0 <= i < night.size and agree_until(outcomes, other, i)
  claim if start_at(outcomes, i) is some(start) and start_at(other, i) is some(rival) {
    settles_tie(start, rival, standing_after(parked, night, outcomes[..i]).pose)
  }

  same_so_far(telescope, parked, night, outcomes, other, i)
  never_rises(telescope, parked, night, outlooks, outcomes, i)
  one_step(telescope, parked, night, outlooks, other, i)
  never_falls(telescope, parked, night, outlooks, other, i + 1)
}

proof fn is_least(
  telescope: Telescope,
  parked: Pose,
  night: [Observation],
  outlooks: [Outlook],
  outcomes: [Attempt?],
  other: [Attempt?],
) {
  require are_outlooks_of(telescope, night, outlooks)
  require are_longest_all_night(telescope, parked, night, outcomes)
  require are_longest_all_night(telescope, parked, night, other)
  require follows(telescope, parked, night, outlooks, outcomes)
  claim cost_of(outcomes) <= cost_of(other)
  claim if cost_of(other) == cost_of(outcomes) { wins_tie(parked, night, outcomes, other) }

  never_rises(telescope, parked, night, outlooks, outcomes, 0)
  never_falls(telescope, parked, night, outlooks, other, 0)
  if cost_of(other) == cost_of(outcomes) {
    prove every i in 0..night.size {
      if agree_until(outcomes, other, i)
          and start_at(outcomes, i) is some(start)
          and start_at(other, i) is some(rival) {
        settles_tie(start, rival, standing_after(parked, night, outcomes[..i]).pose)
      }
    } by {
      wins_at(telescope, parked, night, outlooks, outcomes, other, i)
    }
  }
}

// Only a night with the same starts can win a tie against one that always takes the nearest.
pub proof fn nearest_wins_ties(
  telescope: Telescope,
  parked: Pose,
  night: [Observation],
  outcomes: [Attempt?],
  nearest: [Attempt?],
  i: Int,
) {
  require are_longest_all_night(telescope, parked, night, outcomes)
  require are_longest_all_night(telescope, parked, night, nearest)
  require are_nearest_all_night(telescope, parked, night, nearest)
  require wins_tie(parked, night, outcomes, nearest) and 0 <= i <= night.size
  decreases i
  claim agree_until(outcomes, nearest, i)

  if i > 0 {
    nearest_wins_ties(telescope, parked, night, outcomes, nearest, i - 1)
    same_so_far(telescope, parked, night, outcomes, nearest, i - 1)
    prove start_at(outcomes, i - 1) == start_at(nearest, i - 1)
  }
}
