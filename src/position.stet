// Where a blind is.

// How much of the window is uncovered, in percent, so 0 is all the way down.
pub type Height = Int where 0 <= it <= 100

// How far the slats' outer edges tilt down, in degrees, so 0 is level and 90 is shut.
pub type SlatAngle = Int where 0 <= it <= 90

pub data Position { height: Height, slats: SlatAngle }

pub const open = Position { height: 100, slats: 0 }

// What a blind's position depends on at one moment, apart from its orders.
pub data Conditions {
  automatic: Position,  // where automatic control would have it
  lowest: Height,       // its window's, from the site file
}

// Staff can't have the blind below this.
pub fn Conditions.limit(self) -> Height { min(@lowest, @automatic.height) }
