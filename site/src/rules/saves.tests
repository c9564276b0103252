import ./acts { Act }
import ./codes
import ./fixtures { Work, answered, progress_of }
import ./fleas { Roll }
import ./moves { Spot }
import ./notebooks { Notebook }
import ./probes { Probe }

data Play { act: Act, rolls: List<Roll>, is_won: Bool }

fn Play.work(self) -> Work {
  work = if @is_won { answered(@act, is_shown: true) } else { Work { id: @act.name } }
  Work { ..work, probes: @rolls.map(roll => Probe { from: Spot {}, roll }) }
}

test "whatever takes the place of one act's work or stars, the rest is salvaged" (
  plays: List<Play>,
  victim: Act,
  is_work: Bool,
  junk: json.Sample,
) {
  progress = progress_of(plays.map(play => play.work()))
  expect read_whole(json.encode(progress)) == progress
  var save = json.parse(json.encode(progress)).tree()
  expect save.put_at([if is_work { "attempts" } else { "stars" }, victim.name], junk.tree())
  left = salvage(save.json())
  for act in Act.all {
    (id, secret) = (act.name, act.secret())
    if act != victim or not is_work {
      expect left.attempt(id, secret) == progress.attempt(id, secret)
    }

    if act != victim or is_work { expect left.stars_for(id) == progress.stars_for(id) }
  }

  // Otherwise the notice would never go.
  expect read_whole(json.encode(left)) == left
}

test "a dare's work is damaged if it has the wrong count of frames, and an unknown act's is kept" {
  var progress = Progress()
  for id in ["encore", codes.write(Act.stroll.secret())] {
    progress.set_notebook(id, Act.debut.secret(), Notebook(3))
  }

  var left = Progress()
  left.set_notebook("encore", Act.debut.secret(), Notebook(3))
  expect read_whole(json.encode(progress)) is none and salvage(json.encode(progress)) == left
  expect read_whole(json.encode(left)) == left
}

test "a flipped frame is damage, except to a mirror puzzle's work or an unknown act's" {
  (id, is_sound) = each(
    ("tumble", false),
    (codes.write(Act.tumble.secret()), false),
    ("glass", true),
    (codes.write(Act.glass.secret()), true),
    ("encore", true),
  )
  var notebook = Notebook(2), progress = Progress()
  notebook.place(each(0, 1), Act.glass.secret().moves[0])
  progress.set_notebook(id, Act.glass.secret(), notebook)
  text = json.encode(progress)
  expect (read_whole(text) == progress) == is_sound and (read_whole(text) is none) != is_sound
  expect salvage(text) == if is_sound { progress } else { Progress() }
}
