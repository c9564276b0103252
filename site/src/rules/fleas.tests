import ./moves { Move }

// From the middle of the page, move i of this secret lands i steps up.
fn ladder(count: Int) -> Secret {
  rungs = List.filled_by(count, i => Move { x: 0, y: i, radius: 12, turn: 0 })
  Secret.of(rungs) else panic("the ladder is fair")
}

fn choices_for(count: Int, rolls: [Roll]) -> List<Int> {
  var flea = Flea(ladder(count))
  for roll in rolls { flea.probe(Spot {}, roll) }
  flea.hops.map(hop => hop.to.y / moves.grains_per_step)
}

test "the roll picks the move while none is due" {
  expect choices_for(3, [2, 0, 4, 4, 419]) == [2, 0, 1, 1, 2]
}

test "a die that's stuck can't keep a move waiting for more than twice the count of moves" {
  expect choices_for(2, List.filled(14, 0)) == [0, 0, 0, 1, 0, 0, 0, 0, 1, 0, 0, 0, 0, 1]
}

test "no move rests too long, whatever is rolled" (rolls: List<Roll>) {
  count = each(2..=7)
  var rests = List.filled(count, 0)
  for choice in choices_for(count, rolls + List.filled(30, 0)) {
    for edit rest in rests { rest += 1 }
    rests[choice] = 0
    expect rests.all(rest => rest <= 2 * count)
  }
}

expect [2, 3, 4, 5, 6, 7].all(count => die_faces % count == 0)
