const top = Move { x: 0, y: 12, radius: 12, turn: 0 }
const left = Move { x: -10, y: -6, radius: 12, turn: 0 }
const right = Move { x: 10, y: -6, radius: 12, turn: 0 }

fn triangle() -> Secret {
  Secret.of([top, left, right]) else panic("the triangle is fair")
}

test "an answer may list the moves in any order" {
  frames = each([top, left, right], [right, top, left], [left, right, top], [top, right, left])
  expect triangle().is_answered_by(frames)
}

test "a move that's listed twice is only found once" {
  expect triangle().count_found([top, top, left]) == 2
  expect triangle().finders([top, top, left]) == [0, 2, none]
  expect not triangle().is_answered_by([top, top, left])
  expect not triangle().is_answered_by([top, left, right, top])
}

test "a frame that's one step out isn't found" {
  near = each(Move { ..top, x: 1 }, Move { ..top, radius: 11 }, Move { ..top, turn: 71 })
  expect triangle().count_found([near, left, right]) == 2
}

test "a secret needs two to seven different moves, all on the page" {
  expect Secret.of([top]) is none
  expect Secret.of([top, top]) is none
  expect Secret.of([left, Move { ..top, y: 13 }]) is none
  expect Secret.of(List.filled_by(7, i => Move { ..top, y: i })) is not none
  expect Secret.of(List.filled_by(8, i => Move { ..top, y: i })) is none
}

test "two moves that would make the same hop from one spot are refused" {
  // From 8 steps right of the middle, both of these land 4 steps right of it.
  large = Move { x: 0, y: 0, radius: 12, turn: 0 }
  small = Move { x: 2, y: 0, radius: 6, turn: 0 }
  expect large.land(Spot { x: 80 }) == small.land(Spot { x: 80 })
  expect Secret.of([large, small]) is none

  // These would only agree 28 steps out, which is off the page.
  expect Secret.of([large, Move { ..small, x: 7 }]) is not none
}

test "a frame that's wrong only in its flip isn't found" {
  expect triangle().count_found([Move { ..top, is_flipped: true }, left, right]) == 2
}

test "a flipped move and an unflipped one are refused just when they agree from some spot" {
  (a_x, (x, y, radius), is_fair) = each(
    (-4, (4, 0, 12), false),    // They agree from every spot 8 steps right of the middle,
    (-12, (12, 0, 12), false),  // from (24, 0) alone,
    (-4, (5, 0, 6), false),     // and from (12, 0).
    (-4, (4, 0, 6), true),      // These agree from 10⅔ steps right, which is between two spots.
    (-4, (4, 1, 12), true),
  )
  a = Move { x: a_x, y: 0, radius: 12, turn: 0 }
  b = Move { x, y, radius, turn: 0, is_flipped: true }
  expect (Secret.of([a, b]) is not none) == is_fair and (Secret.of([b, a]) is not none) == is_fair
}

test "a move and its flipped twin agree down the middle of the page" (move: Move) {
  expect can_agree(move, Move { ..move, is_flipped: not move.is_flipped })
}

// Moves chosen at random almost never agree. These often do, at a point or along a line.
type Near = Int where -3 <= it <= 3
data Plain { x: Near, y: Near, is_large: Bool, eighths: u8, is_flipped: Bool }

fn Plain.move(self) -> Move {
  (radius, turn) = (if @is_large { 12 } else { 6 }, 9 * Int(@eighths % 8))
  Move { x: 3 * @x, y: 3 * @y, radius, turn, is_flipped: @is_flipped }
}

fn agree_by_trying_every_spot(a: Move, b: Move) -> Bool {
  for x in -240..=240 {
    for y in -240..=240 {
      if Spot.at(x, y) is some(spot) and a.land(spot) == b.land(spot) { return true }
    }
  }

  false
}

test "two moves can agree just when trying every spot finds one" (a: Plain, b: Plain) {
  expect can_agree(a.move(), b.move()) == agree_by_trying_every_spot(a.move(), b.move())
}
