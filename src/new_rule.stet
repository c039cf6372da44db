// The new rule, which chooses a start for both axes by looking at the whole exposure.
import ./attempts { Attempt, attempt }
import ./axes { is_preferred }
import ./judging {
  are_longest_all_night, are_nearest_all_night, carry_on, is_fair, is_longest_outcome, is_nearest,
  standing_after,
}
import ./observations { Observation }
import ./sequences { Standing }
import ./telescopes { Pose, Telescope }

// Returns what comes of each observation under the new rule.
pub fn follow(telescope: Telescope, parked: Pose, night: [Observation]) -> List<Attempt?> {
  claim are_longest_all_night(telescope, parked, night, result)
  claim are_nearest_all_night(telescope, parked, night, result)

  var outcomes = List<Attempt?>(), standing = Standing { pose: parked }
  for observation in night {
    invariant standing == standing_after(parked, night, outcomes)

    outcome = observe(telescope, observation, standing)
    standing = carry_on(standing, observation, outcome)
    outcomes.push(outcome)
  }

  outcomes
}

fn observe(telescope: Telescope, observation: Observation, from: Standing) -> Attempt? {
  claim result?.start == choose(telescope, observation, from.pose)
  claim is_fair(telescope, observation, from, result)
    and is_longest_outcome(telescope, observation, result)
  claim if result is some(made) { is_nearest(telescope, observation, from.pose, made) }

  attempt(telescope, observation, from, try choose(telescope, observation, from.pose))
}

// Returns where to start an observation, or none if the target is out of either axis's reach.
fn choose(telescope: Telescope, observation: Observation, current: Pose) -> Pose? {
  claim never panics
  claim if result is some(chosen) { telescope.can_start_at(observation, chosen) }

  // If any start can finish the exposure, the chosen one does.
  claim every other: Pose {
    if telescope.can_start_at(observation, other) and telescope.can_finish(observation, other) {
      result is some(chosen) and telescope.can_finish(observation, chosen)
    }
  }

  // No other start lasts longer.
  claim every other: Pose {
    if telescope.can_start_at(observation, other) {
      result is some(chosen)
        and telescope.tracking_time(observation, other)
          <= telescope.tracking_time(observation, chosen)
    }
  }

  // No start that lasts as long is nearer, or as near and lower, on either axis.
  claim every other: Pose {
    if result is some(chosen)
        and telescope.can_start_at(observation, other)
        and telescope.tracking_time(observation, other)
          == telescope.tracking_time(observation, chosen) {
      is_preferred(chosen.mount, other.mount, current.mount)
        and is_preferred(chosen.rotator, other.rotator, current.rotator)
    }
  }

  // Tracking ends when either axis meets a limit or can't keep up, so neither need go the long way
  // to last longer than that.
  needed = try telescope.longest_tracking_time(observation)
  mount = telescope.mount.nearest_start(observation.mount, current.mount, needed)
    else panic("the mount's longest start lasts long enough")
  rotator = telescope.rotator.nearest_start(observation.rotator, current.rotator, needed)
    else panic("the rotator's longest start lasts long enough")
  Pose { mount, rotator }
}
