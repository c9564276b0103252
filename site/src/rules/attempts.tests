import ./acts { Act }

// Progress in which the first act has the right frames, after this many probes.
fn solved_after(probe_count: Size) -> Progress {
  var notebook = Notebook(3)
  for group, move in Act.debut.secret().moves { notebook.place(group, move) }
  var progress = Progress {}
  progress.attempts["debut"] = Attempt {
    notebook,
    probes: List.filled(probe_count, Probe { from: Spot {}, roll: 0 }),
  }

  progress
}

test "three moves earn the star for par with 14 probes, and not with 15" {
  (probe_count, stars) = each((0, 3), (14, 3), (15, 2))
  var progress = solved_after(probe_count)
  expect progress.judge("debut", Act.debut.secret()).stars() == stars
  expect progress.stars_for("debut") == stars and progress.stars_for("tumble") == 0
}

test "par is enough to see every move from two spots" (rolls: List<Roll>) {
  secret = each(Act.debut, Act.finale).secret()
  probes = List.filled_by(par(secret), index => {
    Probe {
      from: Spot { x: if index < par(secret) / 2 { 0 } else { 50 } },
      roll: rolls.get(index) else 0,
    }
  })

  expect Notebook(2).arrows(replay(secret, probes).hops).size == 2 * secret.moves.size
}

test "work with the wrong count of frames is set aside" {
  expect solved_after(5).attempt("debut", Act.finale.secret()).probes.is_empty()
}
