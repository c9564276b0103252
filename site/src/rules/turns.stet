// Angles in whole steps, and their sines and cosines as whole numbers. With no floats in the rules,
// a hop lands in exactly the same place in every browser.

pub const degrees_per_turn = 5
pub const turns_per_circle = 72

// A count of steps counterclockwise.
pub type Turn = Int where 0 <= it < turns_per_circle

// A sine or a cosine of 1 is written as this.
pub const trig_unit = 10_000

// The sines from 0° to 90°. They're rounded down, so that turning never stretches anything.
const sines = [
  0, 871, 1736, 2588, 3420, 4226, 5000, 5735, 6427, 7071,
  7660, 8191, 8660, 9063, 9396, 9659, 9848, 9961, 10_000,
]

pub type Ratio = Int where -trig_unit <= it <= trig_unit
pub data Direction { cos: Ratio, sin: Ratio }

pub fn direction(turn: Turn) -> Direction {
  claim result.cos * result.cos + result.sin * result.sin <= trig_unit * trig_unit

  (sin, cos) = (sines[turn % 18], sines[18 - turn % 18])
  match turn / 18 {
    0 => Direction { cos, sin }
    1 => Direction { cos: -sin, sin: cos }
    2 => Direction { cos: -cos, sin: -sin }
    else => Direction { cos: sin, sin: -cos }
  }
}

// Any count of steps, less its whole circles.
pub fn wrapped(steps: Int) -> Turn { steps.floor_mod(turns_per_circle) }

// The angle the short way round, from -175° to 180°.
pub fn degrees(turn: Turn) -> Int {
  (if turn > turns_per_circle / 2 { turn - turns_per_circle } else { turn }) * degrees_per_turn
}
