// Sequence breaks, which are long turns between two frames of one target.
import ./telescopes { Pose }

// Where a rule has left the telescope, and the last target that it observed.
pub data Standing { pose: Pose, target: Str? = none }

// Whether turning from here to this start of a target breaks a sequence.
pub spec fn Standing.is_broken_by(self, target: Str, start: Pose) -> Bool {
  @target == target
    and not (@pose.mount - 180 <= start.mount <= @pose.mount + 180
      and @pose.rotator - 180 <= start.rotator <= @pose.rotator + 180)
}

pub fn is_long_turn(from: Pose, to: Pose) -> Bool {
  (to.mount - from.mount).abs() > 180 or (to.rotator - from.rotator).abs() > 180
}
