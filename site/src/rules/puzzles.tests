import ./notebooks { Notebook }

fn solved(acts: [Act]) -> Progress {
  var progress = Progress()
  for act in acts {
    var notebook = Notebook(act.secret().moves.size)
    for group, move in act.secret().moves { notebook.place(group, move) }
    progress.set_notebook(act.name, act.secret(), notebook)
    _ = progress.judge(act.name, act.secret())
  }

  progress
}

test "the next act is the first that's unsolved, whatever order they're played in" {
  expect next_act(solved([])) == Act.debut
  expect next_act(solved([:finale, :debut, :plunge])) == Act.tumble
  expect next_act(solved(Act.all)) is none
}

test "an act's name can't be mistaken for a dare's code" {
  expect Act.all.all(act => codes.read_secret(act.name) is none)
}

test "a dare with an act's moves is a puzzle of its own" {
  code = codes.write(Act.stroll.secret())
  expect find(code) == Puzzle {
    id: code,
    title: "A Wild Flea",
    picture: "a perfect match",
    secret: Act.stroll.secret(),
  }
}
