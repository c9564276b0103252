import json
import ./attempts { Probe }
import ./fleas { Roll }
import ./moves { Spot }
import ./notebooks { Notebook }

fn solved(acts: [Act]) -> Progress {
  var progress = Progress()
  for act in acts {
    var notebook = Notebook(act.secret().moves.size)
    for group, move in act.secret().moves { notebook.place(group, move) }
    progress.set_notebook(act.name, act.secret(), notebook)
    _ = progress.judge(act.name, act.secret())
  }

  progress
}

test "the next act is the first that's unsolved, whatever order they're played in" {
  expect next_act(solved([])) == Act.debut
  expect next_act(solved([:finale, :debut, :plunge])) == Act.tumble
  expect next_act(solved(Act.all[..8])) == Act.glass
  expect next_act(solved(Act.all)) is none
}

test "an act's name can't be mistaken for a dare's code" {
  expect Act.all.all(act => codes.read_secret(act.name) is none)
}

test "a dare with an act's moves is a puzzle of its own" {
  code = codes.write(Act.stroll.secret())
  expect find(code) == Puzzle {
    id: code,
    title: "A Wild Flea",
    picture: "a perfect match",
    secret: Act.stroll.secret(),
  }
}

// Each step is a probe, and the act has been won too if the roll is even.
fn played(steps: [(Act, Roll)]) -> Progress {
  var progress = solved(steps.filter(((_, roll)) => roll % 2 == 0).map(((act, _)) => act))
  for (act, roll) in steps {
    progress.add_probe(act.name, act.secret(), Probe { from: Spot {}, roll })
  }

  progress
}

test "whatever takes the place of one act's work or stars, the rest is salvaged" (
  steps: List<(Act, Roll)>,
  victim: Act,
  is_work: Bool,
  junk: json.Sample,
) {
  progress = played(steps)
  expect read_save(json.encode(progress)) == progress
  var save = json.parse(json.encode(progress)).tree()
  expect save.put_at([if is_work { "attempts" } else { "stars" }, victim.name], junk.tree())
  left = salvage_save(save.json())
  for act in Act.all {
    (id, secret) = (act.name, act.secret())
    if act != victim or not is_work {
      expect left.attempt(id, secret) == progress.attempt(id, secret)
    }

    if act != victim or is_work { expect left.stars_for(id) == progress.stars_for(id) }
  }

  // Otherwise the notice would never go.
  expect read_save(json.encode(left)) == left
}

test "a dare's work is damaged if it has the wrong count of frames, and an unknown act's is kept" {
  var progress = Progress()
  for id in ["encore", codes.write(Act.stroll.secret())] {
    progress.set_notebook(id, Act.debut.secret(), Notebook(3))
  }

  var left = Progress()
  left.set_notebook("encore", Act.debut.secret(), Notebook(3))
  expect read_save(json.encode(progress)) is none and salvage_save(json.encode(progress)) == left
  expect read_save(json.encode(left)) == left
}

test "a flipped frame is damage, except to a mirror puzzle's work or an unknown act's" {
  (id, is_sound) = each(
    ("tumble", false),
    (codes.write(Act.tumble.secret()), false),
    ("glass", true),
    (codes.write(Act.glass.secret()), true),
    ("encore", true),
  )
  var notebook = Notebook(2), progress = Progress()
  notebook.place(each(0, 1), Act.glass.secret().moves[0])
  progress.set_notebook(id, Act.glass.secret(), notebook)
  text = json.encode(progress)
  expect (read_save(text) == progress) == is_sound and (read_save(text) is none) != is_sound
  expect salvage_save(text) == if is_sound { progress } else { Progress() }
}
