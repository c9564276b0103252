import ./moves { Landing, Spot, grains_per_tick }

const small = Move { x: 2, y: 3, radius: 5, turn: 0 }

fn hop_by(move: Move, from: Spot) -> Hop { Hop { from, to: move.land(from) } }

test "the body follows the pointer, keeps its offset, and stops at the page's bounds" {
  grip = Grip.body(Point { x: 1.0, y: -1.0 })
  expect dragged(small, grip, Point { x: -6.2, y: 7.4 }, 1.0) == Move { ..small, x: -7, y: 8 }
  expect dragged(small, grip, Point { x: 90.0, y: -90.0 }, 1.0) == Move { ..small, x: 24, y: -24 }
}

test "the star sets the size and the turn, and a frame never grows as large as the page" {
  expect handle_at(small, [], Point { x: 2.0, y: 8.5 }, 1.0) == Grip.star
  expect dragged(small, :star, Point { x: -8.0, y: 3.0 }, 1.0)
    == Move { ..small, radius: 10, turn: 18 }
  expect dragged(small, :star, Point { x: 80.0, y: 3.0 }, 1.0)
    == Move { ..small, radius: 21, turn: 54 }
  expect dragged(small, :star, Point { x: 2.0, y: 3.0 }, 1.0).radius == 3
}

test "from any frame, a ring can be dragged onto any landing on the page" (
  start: Move,
  from: Spot,
  to: Spot,
) {
  hop = Hop { from, to: Landing { x: to.x * grains_per_tick, y: to.y * grains_per_tick } }
  frame = dragged(start, :ring(hop, none), points.of_spot(to), 1.0)
  expect is_pinned(frame, hop) and frame.radius == start.radius
}

test "two hops from different spots are enough to recover any move, given its flip" (
  secret: Move,
  start: Move,
  a: Spot,
  b: Spot,
) {
  if a == b { return }
  (first, second) = (hop_by(secret, a), hop_by(secret, b))
  frame = Move { ..start, is_flipped: secret.is_flipped }
  expect dragged(frame, :ring(second, first), points.of_landing(second.to), 1.0) == secret
}

test "no drag or nudge changes a frame's flip" (
  frame: Move,
  other: Move,
  spots: [Spot; 3],
  dial: Dial,
) {
  (hop, pivot) = (hop_by(other, spots[0]), hop_by(other, spots[1]))
  grip = each(Grip.body(Point {}), :star, :ring(hop, none), :ring(hop, pivot))
  if grip is :ring(_, some(_)) and hop.from == pivot.from { return }
  for pointer in [points.of_spot(spots[2]), points.of_landing(hop.to)] {
    expect dragged(frame, grip, pointer, 1.0).is_flipped == frame.is_flipped
  }

  if nudged(frame, dial, 1) is some(next) { expect next.is_flipped == frame.is_flipped }
}

test "a ring slides the frame until another is on its landing, and then swings it" {
  is_flipped = each(false, true)
  secret = Move { x: -7, y: 4, radius: 13, turn: 11, is_flipped }
  hops = [hop_by(secret, Spot { x: 100, y: 30 }), hop_by(secret, Spot { x: -80, y: -150 })]
  var frame = Move { ..small, is_flipped }
  for hop in hops {
    grip = handle_at(frame, hops, ring_of(frame, hop), 1.0) else panic("a ring is there")
    expect frame.radius == small.radius and frame.turn == small.turn
    frame = dragged(frame, grip, points.of_landing(hop.to) + Point { x: 0.6 }, 1.0)
  }

  expect frame == secret
}

test "a small frame can be picked by its rim from inside the chosen one" {
  frames = [Move { ..small, radius: 20 }, small]
  expect frame_at(frames, 0, Point { x: 2.0, y: 3.0 }, 1.0) == 0
  expect frame_at(frames, 0, Point { x: 7.0, y: 3.0 }, 1.0) == 1
  expect frame_at(frames, 1, Point { x: 2.0, y: 3.0 }, 1.0) == 1
  expect frame_at(frames, 1, Point { x: 30.0, y: 3.0 }, 1.0) is none
}

test "a nudge and its opposite cancel out" (frame: Move, dial: Dial) {
  if nudged(frame, dial, 1) is some(next) {
    expect next != frame and nudged(next, dial, -1) == frame
  }
}
