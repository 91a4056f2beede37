// The quantities that a report is made of. Each is exact, and the ranges are far beyond any
// aircraft's.

pub type Pounds = Decimal(1)
pub type Inches = Decimal(2)
pub type Degrees = Decimal(2)
pub type PoundInches = Decimal(3)

pub type Weight = Pounds where 0 <= it <= 1_000_000

// Measured aft from the datum, along the aircraft's own axis.
pub type Arm = Inches where -10_000 <= it <= 10_000

pub type Height = Inches where 0 <= it <= 1_000

// Nose up is positive.
pub type Pitch = Degrees where -45 <= it <= 45
