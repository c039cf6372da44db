// The plan, which knows the whole list. It works back from the end of the night, to find the least
// that the rest of it can cost after each start. Then it goes forward, and takes the best in turn.
part proofs/plans

import ./angles { Angle, Degrees }
import ./attempts { Attempt, attempt }
import ./axes { is_preferred }
import ./courses { end_from, longest_courses }
import ./judging {
  are_longest_all_night, are_nearest_all_night, carry_on, is_fair, is_longest_outcome,
  standing_after,
}
import ./observations { Observation }
import ./sequences { Standing, is_long_turn }
import ./telescopes { Pose, Telescope }
import ./tracks { Seconds }

// Fewer sequence breaks come first, and then less turning.
data Cost { breaks: Int = 0, turning: Seconds = 0 }
Cost is Ordered

// A start, and the least that the rest of the night can cost after it. An outlook's choices leave
// out the turn to the start, since that depends on where the telescope is. `with_turn` adds it.
data Choice { start: Pose, cost: Cost }

// The next observation that's within reach, at some point in the night, with each start that tracks
// it longest. If no such observation is left, there are no choices.
data Outlook { index: Size, target: Text = "", choices: List<Choice> = [] }

// Returns the choice that costs least once the turn to it is added. Of those that tie, it's the
// nearest and then the lowest, on the mount and then on the rotator.
fn Outlook.best(self, telescope: Telescope, from: Standing) -> Choice? {
  claim (result is none) == @choices.is_empty()
  claim if result is some(best) {
    best.cost.exact() == @least_cost(telescope, from)
      and @is_cheapest_start(telescope, from, best.start)
  }

  is_sequence = from.target == @target
  @choices
    .map(choice => choice.with_turn(telescope, from.pose, is_sequence))
    .min_by(choice => (choice.cost, nearness(choice.start, from.pose)))
}

fn Choice.with_turn(self, telescope: Telescope, from: Pose, is_sequence: Bool) -> Choice {
  var cost = @cost
  if is_sequence and is_long_turn(from, @start) { cost.breaks += 1 }
  cost.turning += telescope.turning_time(from, @start)
  Choice { start: @start, cost }
}

fn nearness(start: Pose, from: Pose) -> (Degrees, Angle, Degrees, Angle) {
  (
    (start.mount - from.mount).abs(),
    start.mount,
    (start.rotator - from.rotator).abs(),
    start.rotator,
  )
}

// Returns the outlook just before an observation, given the one just after it.
fn Outlook.before(self, telescope: Telescope, observation: Observation, index: Size) -> Outlook {
  claim result.precedes(self, telescope, observation, index)

  courses = longest_courses(telescope, observation)
  if courses.is_empty() { return self }  // It's out of reach, and so is passed over.
  target = observation.target
  choices = courses.map(course => Choice {
    start: course.start,
    cost: @best(telescope, Standing { pose: course.end, target })?.cost else Cost {},
  })

  Outlook { index, target, choices }
}

// Returns the outlook before each observation, and after the last.
fn look_ahead(telescope: Telescope, night: [Observation]) -> List<Outlook> {
  claim are_outlooks_of(telescope, night, result)

  var outlooks = List.filled(night.size + 1, Outlook { index: night.size })
  for i in reverse 0..night.size { outlooks[i] = outlooks[i + 1].before(telescope, night[i], i) }
  outlooks
}

// Takes the best choice for an observation, unless this outlook passes over it.
fn Outlook.observe(
  self,
  telescope: Telescope,
  observation: Observation,
  index: Size,
  from: Standing,
  later: ProofOnly<Outlook>,
) -> Attempt? {
  proved require @precedes(later, telescope, observation, index) and later.index > index
  claim is_fair(telescope, observation, from, result)
    and is_longest_outcome(telescope, observation, result)
  claim if result is some(made) { @is_cheapest_start(telescope, from, made.start) }

  if @index != index { return none }
  chosen = @best(telescope, from) else panic("an observation that's within reach has a choice")
  attempt(telescope, observation, from, chosen.start)
}

// The sequence breaks in a night's first observations, and then their milliseconds of turning.
spec fn cost_until(outcomes: [Attempt?], count: Int) -> (Int, Int) {
  (
    range_list(0, count).count(i => outcomes.get(i) is some(some(made)) and made.is_break),
    range_list(0, count)
      .sum(i => if outcomes.get(i) is some(some(made)) { made.turning.units } else { 0 }),
  )
}

pub spec fn cost_of(outcomes: [Attempt?]) -> (Int, Int) { cost_until(outcomes, outcomes.size) }

// Whether `start` is nearer to `from` than `other` is, or as near and no higher. The rotator only
// counts if the mount's starts are the same.
spec fn settles_tie(start: Pose, other: Pose, from: Pose) -> Bool {
  if start.mount != other.mount { return is_preferred(start.mount, other.mount, from.mount) }
  is_preferred(start.rotator, other.rotator, from.rotator)
}

spec fn start_at(outcomes: [Attempt?], i: Int) -> Pose? {
  if outcomes.get(i) is some(some(made)) { made.start } else { none }
}

pub spec fn agree_until(outcomes: [Attempt?], other: [Attempt?], count: Int) -> Bool {
  every i in 0..count { start_at(outcomes, i) == start_at(other, i) }
}

// Whether `outcomes` has the start that settles a tie, where the two nights first differ.
pub spec fn wins_tie(
  parked: Pose,
  night: [Observation],
  outcomes: [Attempt?],
  other: [Attempt?],
) -> Bool {
  every i in 0..outcomes.size {
    if agree_until(outcomes, other, i)
        and start_at(outcomes, i) is some(start)
        and start_at(other, i) is some(rival) {
      settles_tie(start, rival, standing_after(parked, night, outcomes[..i]).pose)
    }
  }
}

// Returns what comes of each observation under the plan, which is none if it's out of reach.
pub fn plan(telescope: Telescope, parked: Pose, night: [Observation]) -> List<Attempt?> {
  claim are_longest_all_night(telescope, parked, night, result)

  // No night that tracks as long has fewer sequence breaks, or as few and less turning.
  claim every other: List<Attempt?> {
    if are_longest_all_night(telescope, parked, night, other) { cost_of(result) <= cost_of(other) }
  }

  // If another night is as good, the plan wins the tie.
  claim every other: List<Attempt?> {
    if are_longest_all_night(telescope, parked, night, other)
        and cost_of(other) == cost_of(result) {
      wins_tie(parked, night, result, other)
    }
  }

  outlooks = look_ahead(telescope, night)
  var outcomes = List<Attempt?>(), standing = Standing { pose: parked }
  for i, observation in night {
    invariant outcomes.size == i and standing == standing_after(parked, night, outcomes)

    outcome = outlooks[i].observe(telescope, observation, i, standing, proof_only(outlooks[i + 1]))
    standing = carry_on(standing, observation, outcome)
    outcomes.push(outcome)
  }

  prove every other: List<Attempt?> {
    if are_longest_all_night(telescope, parked, night, other) {
      cost_of(outcomes) <= cost_of(other)
        and if cost_of(other) == cost_of(outcomes) { wins_tie(parked, night, outcomes, other) }
    }
  } by {
    is_least(telescope, parked, night, outlooks, outcomes, other)
  }

  outcomes
}
