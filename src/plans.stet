// The plan, which knows the whole list. It works back from the end of the night, to find the least
// that the rest of it can cost after each start. Then it goes forward, and takes the best in turn.
import ./angles { Angle, Degrees }
import ./attempts { Attempt, attempt }
import ./nights { Comparison }
import ./sequences { Standing, are_breaks_of, find_breaks, is_long_turn }
import ./telescopes { Observation, Pose, Telescope }
import ./tracks { Seconds }

// Fewer sequence breaks come first, and then less turning.
data Cost { breaks: Int = 0, turning: Seconds = 0 }
Cost is Ordered

// `cost` is the least that the night can cost after this start, or from the turn to it on.
data Choice { start: Pose, cost: Cost }

// The next observation that's within reach, at some point in the night, with each start that tracks
// it longest. If no such observation is left, there are no choices.
data Outlook { index: Size, target: Text = "", choices: List<Choice> = [] }

// Returns the choice that costs least once the turn to it is added. Of those that tie, it's the
// nearest and then the lowest, on the mount and then on the rotator.
fn Outlook.best(self, telescope: Telescope, from: Standing) -> Choice? {
  is_sequence = from.target == @target
  @choices
    .map(choice => choice.with_turn(telescope, from.pose, is_sequence))
    .min_by(choice => (choice.cost, nearness(choice.start, from.pose)))
}

fn Choice.with_turn(self, telescope: Telescope, from: Pose, is_sequence: Bool) -> Choice {
  var cost = @cost
  if is_sequence and is_long_turn(from, @start) { cost.breaks += 1 }
  cost.turning += telescope.turning_time(from, @start)
  Choice { start: @start, cost }
}

fn nearness(start: Pose, from: Pose) -> (Degrees, Angle, Degrees, Angle) {
  (
    (start.mount - from.mount).abs(),
    start.mount,
    (start.rotator - from.rotator).abs(),
    start.rotator,
  )
}

// Returns the outlook just before an observation, given the one just after it.
fn Outlook.before(self, telescope: Telescope, observation: Observation, index: Size) -> Outlook {
  courses = telescope.longest_courses(observation)
  if courses.is_empty() { return self }
  target = observation.target
  choices = courses.map(course => Choice {
    start: course.start,
    cost: @best(telescope, Standing { pose: course.end, target })?.cost else Cost {},
  })

  Outlook { index, target, choices }
}

// Returns the outlook before each observation, and after the last.
fn look_ahead(telescope: Telescope, night: [Observation]) -> List<Outlook> {
  var outlooks = List.filled(night.size + 1, Outlook { index: night.size })
  for i in reverse 0..night.size { outlooks[i] = outlooks[i + 1].before(telescope, night[i], i) }
  outlooks
}

// Returns what comes of each observation under the plan, which is none if it's out of reach.
pub fn plan(telescope: Telescope, parked: Pose, night: [Observation]) -> List<Attempt?> {
  outlooks = look_ahead(telescope, night)
  var outcomes = List<Attempt?>(), standing = Standing { pose: parked }
  for i, observation in night {
    chosen = if outlooks[i].index == i { outlooks[i].best(telescope, standing) } else { none }
    outcome = chosen.map(choice => attempt(telescope, observation, standing.pose, choice.start))
    if outcome is some(made) {
      standing = Standing { pose: made.end, target: observation.target }
    }

    outcomes.push(outcome)
  }

  outcomes
}

// What the plan adds to a night's comparison. Each list has an item for each observation.
pub data Planned {
  by_plan: List<Attempt?>,
  old_breaks: List<Bool>,
  new_breaks: List<Bool>,
  plan_breaks: List<Bool>,
}

// Plans a night that the other two rules were compared on, and finds each rule's sequence breaks.
pub fn compare_plan(
  telescope: Telescope,
  parked: Pose,
  night: [Observation],
  comparisons: [Comparison],
) -> Planned {
  claim are_breaks_of(parked, night, comparisons.map(both => both.by_old), result.old_breaks)
  claim are_breaks_of(parked, night, comparisons.map(both => both.by_new), result.new_breaks)
  claim are_breaks_of(parked, night, result.by_plan, result.plan_breaks)

  by_plan = plan(telescope, parked, night)
  Planned {
    old_breaks: find_breaks(parked, night, comparisons.map(both => both.by_old)),
    new_breaks: find_breaks(parked, night, comparisons.map(both => both.by_new)),
    plan_breaks: find_breaks(parked, night, by_plan),
    by_plan,
  }
}
