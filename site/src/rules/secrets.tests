const top = Move { x: 0, y: 12, radius: 12, turn: 0 }
const left = Move { x: -10, y: -6, radius: 12, turn: 0 }
const right = Move { x: 10, y: -6, radius: 12, turn: 0 }

fn triangle() -> Secret {
  Secret.of([top, left, right]) else panic("the triangle is fair")
}

test "an answer may list the moves in any order" {
  frames = each([top, left, right], [right, top, left], [left, right, top], [top, right, left])
  expect triangle().is_answered_by(frames)
}

test "a move that's listed twice is only found once" {
  expect triangle().count_found([top, top, left]) == 2
  expect triangle().finders([top, top, left]) == [0, 2, none]
  expect not triangle().is_answered_by([top, top, left])
  expect not triangle().is_answered_by([top, left, right, top])
}

test "a frame that's one step out isn't found" {
  near = each(Move { ..top, x: 1 }, Move { ..top, radius: 11 }, Move { ..top, turn: 71 })
  expect triangle().count_found([near, left, right]) == 2
}

test "a secret needs two to seven different moves, all on the page" {
  expect Secret.of([top]) is none
  expect Secret.of([top, top]) is none
  expect Secret.of([left, Move { ..top, y: 13 }]) is none
  expect Secret.of(List.filled_by(7, i => Move { ..top, y: i })) is not none
  expect Secret.of(List.filled_by(8, i => Move { ..top, y: i })) is none
}

test "two moves that would make the same hop from one spot are refused" {
  // From 8 steps right of the middle, both of these land 4 steps right of it.
  large = Move { x: 0, y: 0, radius: 12, turn: 0 }
  small = Move { x: 2, y: 0, radius: 6, turn: 0 }
  expect large.land(Spot { x: 80 }) == small.land(Spot { x: 80 })
  expect Secret.of([large, small]) is none

  // These would only agree 28 steps out, which is off the page.
  expect Secret.of([large, Move { ..small, x: 7 }]) is not none
}
