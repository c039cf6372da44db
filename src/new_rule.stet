// The new rule, which chooses a start for both axes by looking at the whole exposure.
import ./attempts { Attempt, attempt }
import ./nights {
  carry_on, is_best, is_fair, is_nearest, standing_after, takes_nearest, tracks_longest,
}
import ./sequences { Standing }
import ./telescopes { Observation, Pose, Telescope }

// Returns what comes of each observation under the new rule.
pub fn follow(telescope: Telescope, parked: Pose, night: [Observation]) -> List<Attempt?> {
  claim tracks_longest(telescope, parked, night, result)
  claim takes_nearest(telescope, parked, night, result)

  var outcomes = List<Attempt?>(), standing = Standing { pose: parked }
  for observation in night {
    invariant standing == standing_after(parked, night, outcomes)

    outcome = observe(telescope, observation, standing)
    standing = carry_on(standing, observation, outcome)
    outcomes.push(outcome)
  }

  outcomes
}

fn observe(telescope: Telescope, observation: Observation, from: Standing) -> Attempt? {
  claim result?.start == telescope.choose(observation, from.pose)
  claim is_fair(telescope, observation, from, result) and is_best(telescope, observation, result)
  claim if result is some(made) { is_nearest(telescope, observation, from.pose, made) }

  attempt(telescope, observation, from, try telescope.choose(observation, from.pose))
}
