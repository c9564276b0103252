fn at_steps(x: Int, y: Int) -> Landing { Landing { x: x * 2_400_000, y: y * 2_400_000 } }

test "the middle of the page lands in the middle of the frame" (move: Move) {
  expect move.land(Spot {}) == at_steps(move.x, move.y)
}

test "a frame of half the size, turned a quarter, takes the right edge to its own top" {
  move = Move { x: 3, y: -5, radius: 12, turn: 18 }
  expect move.land(Spot { x: 240, y: 0 }) == at_steps(3, 7)
  expect move.land(Spot { x: 0, y: 120 }) == at_steps(-3, -5)
}

test "a frame may touch the page's edge, but not cross it" {
  expect Move { x: 0, y: 12, radius: 12, turn: 0 }.stays_on_page()
  expect not Move { x: 1, y: 12, radius: 12, turn: 0 }.stays_on_page()
}

test "a flipped move swaps left and right before it turns" {
  move = Move { x: 3, y: -5, radius: 12, turn: 18, is_flipped: true }
  expect move.land(Spot { x: 240, y: 0 }) == at_steps(3, -17)
  expect move.land(Spot { x: 0, y: 120 }) == at_steps(-3, -5)
}

test "a flipped move lands a spot where the unflipped one lands its mirror image" (
  move: Move,
  spot: Spot,
) {
  expect Move { ..move, is_flipped: true }.land(spot)
    == Move { ..move, is_flipped: false }.land(Spot { x: -spot.x, y: spot.y })
}
