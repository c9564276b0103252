import ./moves { Move }

// From the middle of the page, move i of this secret lands i steps up.
fn ladder(count: Int) -> Secret {
  rungs = List.filled_by(count, i => Move { x: 0, y: i, radius: 12, turn: 0 })
  Secret.of(rungs) else panic("the ladder is fair")
}

fn choices_for(count: Int, rolls: [Roll]) -> List<Int> {
  var flea = Flea(ladder(count))
  for roll in rolls { flea.probe(Spot {}, roll) }
  flea.hops.map(hop => hop.to.y / moves.grains_per_step)
}

test "the roll picks the move while none is due" {
  expect choices_for(3, [2, 0, 4, 4, 419]) == [2, 0, 1, 1, 2]
}

test "a die that's stuck can't keep a move waiting for more than twice the count of moves" {
  expect choices_for(2, List.filled(14, 0)) == [0, 0, 0, 1, 0, 0, 0, 0, 1, 0, 0, 0, 0, 1]
}

test "no move rests too long, whatever is rolled" (rolls: List<Roll>) {
  count = each(2..=7)
  var rests = List.filled(count, 0)
  for choice in choices_for(count, rolls + List.filled(30, 0)) {
    for edit rest in rests { rest += 1 }
    rests[choice] = 0
    expect rests.all(rest => rest <= 2 * count)
  }
}

expect [2, 3, 4, 5, 6, 7].all(count => die_faces % count == 0)

// For each move of a ladder, how many faces of the die would have the flea make it next.
fn odds(flea: Flea, from: Spot) -> List<Int> {
  var faces = List.filled(flea.secret.moves.size, 0)
  for roll in 0..die_faces {
    var next = copy flea
    next.probe(from, flea.steer(from, roll))
    hop = next.hops[flea.hops.size]
    faces[flea.secret.moves.find_where(move => move.explains(hop)) else panic("it's a move")] += 1
  }

  faces
}

test "whichever moves it has made from a spot, the flea passes over them and favors no other" {
  count = each(2..=7)
  for subset in 0..(1 << count) {
    is_made = List.filled_by(count, move => (subset >> move) & 1 == 1)
    var flea = Flea(ladder(count))
    for move in 0..count {
      if is_made[move] { flea.probe(Spot {}, move) }
    }

    left = is_made.count(it => not it)
    even = List.filled(count, 420 / count)
    expect odds(flea, Spot {})
      == if left == 0 {
        even
      } else {
        is_made.map(it => if it { 0 } else { 420 / left })
      }

    expect odds(flea, Spot { x: 1 }) == even and odds(flea, Spot { y: -1 }) == even
  }
}

test "a move that has fallen due comes first, though it's a repeat, and the rest then follow" {
  var flea = Flea(ladder(3))
  flea.probe(Spot {}, 0)
  for x in 1..=5 { flea.probe(Spot { x }, 1 + x % 2) }
  expect odds(flea, Spot {}) == [0, 210, 210]

  // The first move has now rested for six probes, which is all that it may.
  flea.probe(Spot { x: 6 }, 1)
  expect odds(flea, Spot {}) == [420, 0, 0]
  for _ in 0..3 { flea.probe(Spot {}, flea.steer(Spot {}, 0)) }
  expect flea.hops[7..].map(hop => hop.to.y / moves.grains_per_step) == [0, 1, 2]
}
