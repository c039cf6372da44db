// The observatory's older rule. old_rule.c answers the port by calling legacy/shortest_turn.c.
import ./angles { Angle }

pub port OldRule {
  // Returns the position from `low` to `high` that faces `direction` and is nearest to `current`.
  shortest_turn(current: Angle, direction: Angle, low: Angle, high: Angle) readonly -> Angle?
}
