// The puzzles that come with the page, from the easiest to the hardest.
import ./moves { Move, Offset, Radius }
import ./secrets { Secret }
import ./turns

// The picture's name is kept from the player until they've solved the act.
pub table Act | title: Str             | picture: Str {
  debut       | "The Debut"            | "Sierpiński's triangle"
  tumble      | "The Double Tumble"    | "a dragon"
  plunge      | "The Deep Plunge"      | "a breaking wave"
  whirl       | "The Midnight Whirl"   | "a spiral galaxy"
  stroll      | "The Woodland Stroll"  | "a fern"
  cartwheel   | "The Triple Cartwheel" | "a triskelion"
  fall        | "The Gentle Fall"      | "a maple leaf"
  finale      | "The Winter Finale"    | "a snowflake"
}

pub fn Act.secret(self) -> Secret { Secret.of(moves_of(self)) else panic("every act is fair") }
pub fn Act.move_count(self) -> Int { moves_of(self).size }

// Saved probes are hopped again from these, so an act's moves and their order must never change.
// To alter an act, give it a new name.
fn moves_of(act: Act) -> List<Move> {
  match act {
    :debut => [frame(0, 12, 12, 0), frame(-10, -6, 12, 0), frame(10, -6, 12, 0)]
    :tumble => [frame(-6, 1, 17, 45), frame(6, 1, 17, 135)]
    :plunge => [frame(2, 2, 20, -20), frame(-12, -12, 7, 60), frame(14, -9, 5, -90)]
    :whirl => [frame(0, 0, 21, 25), frame(18, 0, 6, 0), frame(-18, 0, 6, 180)]
    :stroll => [
      frame(0, 3, 20, -5), frame(-6, -12, 7, 50), frame(4, -14, 7, -55), frame(-1, -16, 4, 0),
    ]
    :cartwheel => [
      frame(0, 0, 17, 30), frame(0, 16, 7, 0), frame(-14, -8, 7, 120), frame(14, -8, 7, -120),
    ]
    :fall => [frame(0, 8, 15, 0), frame(-8, -2, 12, 45), frame(8, -2, 12, -45), frame(0, -10, 8, 0)]
    :finale => [
      frame(0, 0, 16, 0), frame(0, 16, 6, 0), frame(14, 8, 6, -60), frame(14, -8, 6, -120),
      frame(0, -16, 6, 180), frame(-14, -8, 6, 120), frame(-14, 8, 6, 60),
    ]
  }
}

fn frame(x: Offset, y: Offset, radius: Radius, degrees: Int) -> Move {
  require degrees % turns.degrees_per_turn == 0

  Move { x, y, radius, turn: turns.wrapped(degrees / turns.degrees_per_turn) }
}
