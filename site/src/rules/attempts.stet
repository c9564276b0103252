// What's saved in the browser: the work on each puzzle, and the stars that it has earned.
import json { Json }
import ./awards { Award, Stars, Win }
import ./fleas { Roll }
import ./moves { Hop, Spot }
import ./notebooks { Notebook }
import ./probes { Probe, replay, replayed }
import ./secrets { Secret }

pub data Attempt {
  notebook: Notebook,
  probes: List<Probe> = [],
  has_missed: Bool = false,
  first_win: Win? = none,  // Every later win gives the same honors.
}

pub Attempt is Json

// The fields are private, so that every change is one of the methods below.
pub type Progress { attempts: Map<Text, Attempt> = Map(), stars: Map<Text, Stars> = Map() }
  // Nothing takes a star away, from any puzzle.
  claim every method {
    every puzzle: Text { @stars_for(puzzle) >= old @stars_for(puzzle) }
  }
  // Only Start over forgets a first win.
  claim every method except [start_over] {
    every puzzle: Text {
      keeps_win((old self).attempts.get(puzzle), @attempts.get(puzzle))
    }
  }

pub Progress is Json

pub fn Progress.new() -> Progress {
  // A star unveils an act's moves, so a new player must have none.
  claim every puzzle: Text { result.stars_for(puzzle) == 0 }

  Progress {}
}

// This is for what's been salvaged of a save. It could give out any stars, so package.stet keeps it
// to saves.stet.
pub fn Progress.from_parts(
  take attempts: Map<Text, Attempt>,
  take stars: Map<Text, Stars>,
) -> Progress {
  Progress { attempts, stars }
}

pub fn Progress.all_attempts(self, is_sound: fn(Str, Attempt) -> Bool) -> Bool {
  @attempts.all((id, work) => is_sound(id, work))
}

pub fn Progress.stars_for(self, id: Str) -> Stars { @stars.get(id) else 0 }

// The saved work on a puzzle, or else a fresh start.
//
// The page never gets here with the wrong count of frames, since `saves.belongs` has refused that
// as damage. But a Progress doesn't know its puzzles' secrets, so no proof can rely on that. The
// count is checked again so that the claims here and below hold for any Progress at all.
pub fn Progress.attempt(self, id: Str, secret: Secret) -> Attempt {
  claim result.notebook.frames.size == secret.moves.size
  claim if @attempts.get(id) is some(work) and work.notebook.frames.size == secret.moves.size {
    result == work
  } else {
    result.probes.is_empty()
      and not result.has_missed
      and result.first_win is none
      and every arrow: Int { result.notebook.group_of(arrow) is none }
  }

  if @attempts.get(id) is some(saved) and saved.notebook.frames.size == secret.moves.size {
    return saved
  }

  Attempt { notebook: Notebook(secret.moves.size) }
}

// Makes a new probe. Its roll is steered before it's saved, and not as it's hopped again, so that
// every release finds the same hops in a save, whichever of them wrote it.
pub fn Progress.probe(edit self, id: Str, secret: Secret, from: Spot, roll: Roll) {
  spec before = (old self).attempt(id, secret)
  claim @attempt(id, secret).notebook == before.notebook
  claim @attempt(id, secret).has_missed == before.has_missed
  claim @attempt(id, secret).first_win == before.first_win
  claim spares_others(old self, self, id) and @stars == old @stars
  claim if replayed(secret, before.probes) is some(was)
      and replayed(secret, @attempt(id, secret).probes) is some(now) {
    now.hops.size == was.hops.size + 1
      and now.hops[..was.hops.size] == was.hops
      and now.hops[was.hops.size].from == from
      and fleas.repeats_only_if_it_must(secret, was.hops, now.hops[was.hops.size])
  }

  flea = replay(secret, @attempt(id, secret).probes)
  @add_unsteered(id, secret, Probe { from, roll: flea.steer(from, roll) })
}

// Saves a probe with its roll just as it's given. That skips the steering, so a new probe has to
// come through `probe`.
fn Progress.add_unsteered(edit self, id: Str, secret: Secret, probe: Probe) {
  spec before = (old self).attempt(id, secret)
  claim @attempt(id, secret).probes == before.probes + [probe]
  claim @attempt(id, secret).notebook == before.notebook
  claim @attempt(id, secret).has_missed == before.has_missed
  claim @attempt(id, secret).first_win == before.first_win
  claim spares_others(old self, self, id) and @stars == old @stars

  var attempt = @attempt(id, secret)
  attempt.probes.push(probe)
  @attempts[id] = attempt
}

pub fn Progress.set_notebook(edit self, id: Str, secret: Secret, notebook: Notebook) {
  // With any other frames, the whole attempt would be set aside as damaged.
  require notebook.suits(secret)
  claim @attempt(id, secret) == Attempt { ..(old self).attempt(id, secret), notebook }
  claim spares_others(old self, self, id) and @stars == old @stars

  @attempts[id] = Attempt { ..@attempt(id, secret), notebook }
}

pub fn Progress.start_over(edit self, id: Str) {
  claim not @attempts.has(id)
  claim spares_others(old self, self, id) and @stars == old @stars

  _ = @attempts.swap_remove(id)
}

// Records a show of the saved frames, and gives what it earns.
pub fn Progress.judge(edit self, id: Str, secret: Secret) -> Award {
  spec before = (old self).attempt(id, secret)
  spec is_right = is_permutation(before.notebook.frames, secret.moves)
  spec count = secret.moves.size
  spec allowed = if secret.moves.any(move => move.is_flipped) {
    6 * count + 3
  } else {
    4 * count + 2
  }

  claim (result.stars() > 0) == is_right and result.is_solved == is_right
  claim if is_right and before.first_win is some(first) {
    result == first
  } else {
    result.is_first_show == (is_right and not before.has_missed)
      and result.is_within_par == (is_right and before.probes.size <= allowed)
  }

  // A wrong show is remembered, and so is a win. Neither changes the probes, the sorting or the
  // frames.
  claim @attempt(id, secret)
    == if is_right {
      Attempt { ..before, first_win: result }
    } else {
      Attempt { ..before, has_missed: true }
    }

  claim spares_others(old self, self, id)

  // A worse show never takes stars away.
  claim @stars_for(id) == max(old @stars_for(id), result.stars())

  attempt = @attempt(id, secret)
  award = awards.judge(secret, attempt.notebook.frames, attempt.probes.size, attempt.has_missed)
  if not award.is_solved {
    @attempts[id] = Attempt { ..attempt, has_missed: true }
    return award
  }

  win: Win = attempt.first_win else award
  @attempts[id] = Attempt { ..attempt, first_win: win }
  @stars[id] = max(@stars_for(id), win.stars())
  win
}

// Work that had the wrong count of frames is let off, since it never belonged to the puzzle.
spec fn keeps_win(before: Attempt?, after: Attempt?) -> Bool {
  if before is some(was) and was.first_win is not none {
    after is some(now)
      and (now.first_win == was.first_win or now.notebook.frames.size != was.notebook.frames.size)
  }
}

// Every puzzle but this one has the work and the stars that it had.
spec fn spares_others(before: Progress, after: Progress, id: Str) -> Bool {
  every other: Text {
    other == id
      or (after.attempts.get(other) == before.attempts.get(other)
        and after.stars.get(other) == before.stars.get(other))
  }
}

// This is here for its claims, which cover any run of probes from one spot, after any others. It
// gives the hops that the page would then show.
pub fn probe_in_a_row(
  edit progress: Progress,
  id: Str,
  secret: Secret,
  from: Spot,
  rolls: [Roll],
) -> List<Hop> {
  spec start = (old progress).attempt(id, secret).probes.size
  claim result.size == start + rolls.size
  claim every at in start..result.size {
    fleas.repeats_only_if_it_must(secret, result[..at], result[at])
  }

  claim if rolls.size == secret.moves.size { fleas.shows_every_move(secret, result, from) }

  var flea = replay(secret, progress.attempt(id, secret).probes)
  for done, roll in rolls {
    invariant replayed(secret, progress.attempt(id, secret).probes) == flea
    invariant flea.secret == secret and flea.hops.size == start + done
    invariant every at in start..flea.hops.size {
      flea.hops[at].from == from
        and fleas.repeats_only_if_it_must(secret, flea.hops[..at], flea.hops[at])
    }

    spec earlier = flea.hops
    progress.probe(id, secret, from, roll)
    flea = replay(secret, progress.attempt(id, secret).probes)
    prove fleas.repeats_only_if_it_must(secret, earlier, flea.hops[earlier.size])
  }

  if rolls.size == secret.moves.size {
    proof fleas.run_shows_every_move(flea, start, from)
  }

  flea.hops
}
