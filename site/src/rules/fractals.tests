const top = Move { x: 0, y: 12, radius: 12, turn: 0 }
const left = Move { x: -10, y: -6, radius: 12, turn: 0 }
const right = Move { x: 10, y: -6, radius: 12, turn: 0 }

test "three half-size frames draw a triangle with a hole in its middle" {
  dots = scatter([top, left, right])
  expect dots.size == 50_000

  // The corners are (0, 24), (-20, -12) and (20, -12).
  crop = crop_of(dots)
  expect crop.middle.distance_to(Point { y: 6.0 }) < 0.2 and crop.reach.is_near(20.0, 0.2)
  expect dots.all(dot => dot.at.length() > 5.0)
  expect dots.all(dot => (dot.move == 0) == (dot.at.y >= 6.0))
}

test "the same moves draw the same dots in any order" (a: Move, b: Move, c: Move) {
  expect scatter([a, b, c], count: 50).map(dot => dot.at)
    == scatter([c, a, b], count: 50).map(dot => dot.at)
}

test "each dot is the one before it, moved by the move that it names" (a: Move, b: Move) {
  dots = scatter([a, b], count: 30)
  for i in 1..dots.size {
    expect dots[i].at == points.motion_of([a, b][dots[i].move]).apply(dots[i - 1].at)
  }
}

test "a frame with four times the area gets four times the dots" {
  chances = even_chances([0.5, 0.5, 0.5, 0.25, 0.25, 0.25, 0.25])
  expect chances[0].is_near(0.25, 0.001) and chances[3].is_near(0.0625, 0.001)
}

test "the dots are shared out by the frames' areas" {
  small = List.filled_by(4, i => Move { x: 4 * i, y: 0, radius: 6, turn: 0 })
  dots = scatter(small + [top, left, right])
  for move in 0..7 {
    share = F64(dots.count(dot => dot.move == move)) / 50_000.0
    expect share.is_near(if move < 4 { 0.0625 } else { 0.25 }, 0.01)
  }
}

test "a small move is drawn beside three large ones that overlap" {
  large = [(-3, 0), (3, 0), (0, 3)].map(((x, y)) => Move { x, y, radius: 21, turn: 0 })
  dots = scatter(large + [Move { x: 0, y: -20, radius: 4, turn: 0 }])

  // The large moves alone never go below the middle.
  expect dots.count(dot => dot.at.y < -19.0) >= 100
}

test "every move gets a share of the hops that can be seen" (moves: [Move; 7]) {
  list = moves[..each(2, 4, 7)]
  dots = scatter(list)
  expect every move in 0..list.size { dots.count(dot => dot.move == move) >= 100 }
}

test "two moves that differ only in their flip draw the same dots in either order" (move: Move) {
  twin = Move { ..move, is_flipped: not move.is_flipped }
  expect scatter([move, twin, top], count: 50).map(dot => dot.at)
    == scatter([twin, move, top], count: 50).map(dot => dot.at)
}
