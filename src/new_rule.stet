// The new rule, which chooses a start for both axes by looking at the whole exposure.
import ./attempts { Attempt, attempt }
import ./nights { is_best, is_fair, is_nearest, standing_after, takes_nearest, tracks_longest }
import ./telescopes { Observation, Pose, Telescope }

// Returns what comes of each observation under the new rule.
pub fn follow(telescope: Telescope, parked: Pose, night: [Observation]) -> List<Attempt?> {
  claim tracks_longest(telescope, parked, night, result)
  claim takes_nearest(telescope, parked, night, result)

  var outcomes = List<Attempt?>(), pose = parked
  for observation in night {
    invariant pose == standing_after(parked, night, outcomes).pose

    outcome = observe(telescope, observation, pose)
    if outcome is some(made) { pose = made.end }
    outcomes.push(outcome)
  }

  outcomes
}

fn observe(telescope: Telescope, observation: Observation, from: Pose) -> Attempt? {
  claim result?.start == telescope.choose(observation, from)
  claim is_fair(telescope, observation, from, result) and is_best(telescope, observation, result)
  claim if result is some(made) { is_nearest(telescope, observation, from, made) }

  attempt(telescope, observation, from, try telescope.choose(observation, from))
}
