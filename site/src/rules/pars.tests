import ./acts { Act }
import ./fixtures { answered }
import ./fleas { Roll }
import ./probes { Probe, replay }

test "par is four probes a move and two more, or in a mirror puzzle six and three more" {
  expect Act.all.map(act => par(act.secret())) == [14, 10, 14, 14, 18, 18, 18, 30, 15, 21, 27, 33]
}

test "par is enough to see every move from two spots" (rolls: List<Roll>) {
  secret = each(Act.debut, Act.finale).secret()
  probes = List.filled_by(par(secret), index => {
    Probe {
      from: Spot { x: if index < par(secret) / 2 { 0 } else { 50 } },
      roll: rolls.get(index) else 0,
    }
  })

  expect Notebook(2).arrows(replay(secret, probes).hops).size == 2 * secret.moves.size
}

test "a mirror act's par is enough to settle every frame" (rolls: List<Roll>) {
  act = each(Act.glass, Act.climb, Act.dash, Act.flutter)
  secret = act.secret()
  spots = [Spot {}, Spot { x: 50 }, Spot { y: 50 }]
  probes = List.filled_by(par(secret), index => {
    Probe { from: spots[3 * index / par(secret)], roll: rolls.get(index) else 0 }
  })

  hops = replay(secret, probes).hops
  var notebook = answered(act).attempt().notebook
  for arrow in notebook.arrows(hops) {
    notebook.sort(arrow.index, secret.moves.find_where(move => move.explains(arrow.hop)))
  }

  expect notebook.standings(notebook.arrows(hops), true).count(standing => standing == :settled)
    == secret.moves.size
}
