// One rule's night as the control system loads it, in whole seconds.
import ./attempts { Attempt }
import ./telescopes { Observation, Telescope }
import ./tracks { Elapsed, Seconds }

// The control system tracks for as long as it's told, so this is the nearest second only if that's
// safe. Otherwise it's the second before.
fn tracking_seconds(telescope: Telescope, observation: Observation, made: Attempt) -> Int {
  nearest = made.tracked.to_int(:half_up)
  end: Elapsed = Seconds.units(nearest * 1000)
  if end <= made.tracked { return nearest }
  is_safe = made.stop is none
    and telescope.mount.can_carry_on(observation.mount, made.start.mount, end)
    and telescope.rotator.can_carry_on(observation.rotator, made.start.rotator, end)
  if is_safe { nearest } else { nearest - 1 }
}
