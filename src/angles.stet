// Angles are exact decimals, so that adding a turn never changes a direction.

pub type Degrees = Decimal(6)

// A direction, or a position of an axis. Ten turns each way is more than any cable allows.
pub type Angle = Degrees where -3600 <= it <= 3600

pub const full_turn: Degrees = 360

pub spec fn is_same_direction(a: Degrees, b: Degrees) -> Bool {
  (a.units - b.units) % 360_000_000 == 0
}

// Returns how far it is from one direction to another, going the way that angles increase.
pub fn turn_up(from: Angle, to: Angle) -> Degrees {
  Degrees.units((to - from).units.floor_mod(full_turn.units))
}

// Returns the turn of less than 180° from one direction to another, or none if they're opposite.
pub fn step_between(from: Angle, to: Angle) -> Degrees? {
  claim (result is none) == is_same_direction(from + 180, to)
  claim if result is some(step) { -180 < step < 180 and is_same_direction(from + step, to) }

  up = turn_up(from, to)
  if up < 180 { up } else if up > 180 { up - full_turn } else { none }
}
