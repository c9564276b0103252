// The puzzles that come with the page, from the easiest to the hardest.
import ./moves { Move, Offset, Radius }
import ./secrets { Secret }
import ./turns

// The picture's name is kept from the player until they've solved the act. The Hall of Mirrors has
// the acts that are mirror puzzles.
pub table Act | title: Str             | picture: Str              | is_in_hall: Bool {
  debut       | "The Debut"            | "Sierpiński's triangle"   | false
  tumble      | "The Double Tumble"    | "a dragon"                | false
  plunge      | "The Deep Plunge"      | "a breaking wave"         | false
  whirl       | "The Midnight Whirl"   | "a spiral galaxy"         | false
  stroll      | "The Woodland Stroll"  | "a fern"                  | false
  cartwheel   | "The Triple Cartwheel" | "a triskelion"            | false
  fall        | "The Gentle Fall"      | "a maple leaf"            | false
  finale      | "The Winter Finale"    | "a snowflake"             | false
  glass       | "The Looking Glass"    | "Koch's curve"            | true
  climb       | "The Zigzag Climb"     | "a frond"                 | true
  dash        | "The Crooked Dash"     | "a bolt of lightning"     | true
  flutter     | "The Last Flutter"     | "a swallowtail butterfly" | true
}

pub fn Act.secret(self) -> Secret { Secret.of(moves_of(self)) else panic("every act is fair") }
pub fn Act.move_count(self) -> Int { moves_of(self).size }

// Saved probes are hopped again from these, so an act's moves and their order must never change.
// To alter an act, give it a new name.
fn moves_of(act: Act) -> List<Move> {
  match act {
    :debut => [frame(0, 12, 12, 0), frame(-10, -6, 12, 0), frame(10, -6, 12, 0)]
    :tumble => [frame(-6, 1, 17, 45), frame(6, 1, 17, 135)]
    :plunge => [frame(2, 2, 20, -20), frame(-12, -12, 7, 60), frame(14, -9, 5, -90)]
    :whirl => [frame(0, 0, 21, 25), frame(18, 0, 6, 0), frame(-18, 0, 6, 180)]
    :stroll => [
      frame(0, 3, 20, -5), frame(-6, -12, 7, 50), frame(4, -14, 7, -55), frame(-1, -16, 4, 0),
    ]
    :cartwheel => [
      frame(0, 0, 17, 30), frame(0, 16, 7, 0), frame(-14, -8, 7, 120), frame(14, -8, 7, -120),
    ]
    :fall => [frame(0, 8, 15, 0), frame(-8, -2, 12, 45), frame(8, -2, 12, -45), frame(0, -10, 8, 0)]
    :finale => [
      frame(0, 0, 16, 0), frame(0, 16, 6, 0), frame(14, 8, 6, -60), frame(14, -8, 6, -120),
      frame(0, -16, 6, 180), frame(-14, -8, 6, 120), frame(-14, 8, 6, 60),
    ]
    :glass => [flipped(-9, 3, 14, -150), flipped(9, 3, 14, 150)]
    :climb => [flipped(0, 3, 21, 0), frame(5, -13, 7, -50), frame(0, -19, 3, 0)]
    :dash => [
      frame(-2, 12, 10, -20), flipped(0, 1, 6, 55), frame(2, -11, 11, -10), flipped(-8, -3, 9, -35),
    ]
    :flutter => [
      flipped(-10, 6, 12, -15), frame(10, 6, 12, 15), flipped(-7, -7, 9, -120),
      frame(7, -7, 9, 120), flipped(0, 1, 7, 0),
    ]
  }
}

fn frame(x: Offset, y: Offset, radius: Radius, degrees: Int) -> Move {
  require degrees % turns.degrees_per_turn == 0

  Move { x, y, radius, turn: turns.wrapped(degrees / turns.degrees_per_turn) }
}

fn flipped(x: Offset, y: Offset, radius: Radius, degrees: Int) -> Move {
  Move { ..frame(x, y, radius, degrees), is_flipped: true }
}
