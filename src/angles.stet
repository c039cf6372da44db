// Angles are exact decimals, so that adding a turn never changes a direction.

pub type Degrees = Decimal(6)

// A direction, or a position of an axis. Ten turns each way is more than any cable allows.
pub type Angle = Degrees where -3600 <= it <= 3600
