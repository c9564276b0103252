import ./fixtures { answered, progress_of }

test "the next act is the first that's unsolved, whatever order they're played in" {
  (won, next) = each<(List<Act>, Act?)>(
    ([], Act.debut),
    ([:finale, :debut, :plunge], Act.tumble),
    (Act.all[..8], Act.glass),
    (Act.all, none),
  )
  expect next_act(progress_of(won.map(act => answered(act, is_shown: true)))) == next
}

test "an act's name can't be mistaken for a dare's code" {
  expect Act.all.all(act => codes.read_secret(act.name) is none)
}

test "a dare with an act's moves is a puzzle of its own" {
  code = codes.write(Act.stroll.secret())
  expect find(code) == Puzzle {
    id: code,
    title: "A Wild Flea",
    picture: "a perfect match",
    secret: Act.stroll.secret(),
  }
}
