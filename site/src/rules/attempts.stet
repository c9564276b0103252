// What's saved in the browser: the work on each puzzle, and the stars that it has earned.
import json { Json }
import ./fleas { Flea, Roll }
import ./moves { Spot }
import ./notebooks { Notebook }
import ./secrets { Secret }

// A probe is saved as its roll and not its landing. The flea then hops them all again, so saved
// text can't hold a hop that breaks the rules.
pub data Probe { from: Spot, roll: Roll }
pub Probe is Json

pub data Attempt { notebook: Notebook, probes: List<Probe> = [], has_missed: Bool = false }
pub Attempt is Json

pub type Stars = Int where 0 <= it <= 3

pub data Progress { attempts: Map<Text, Attempt> = Map(), stars: Map<Text, Stars> = Map() }
pub Progress is Json

pub fn replay(secret: Secret, probes: [Probe]) -> Flea {
  claim result.secret == secret and result.hops.size == probes.size

  var flea = Flea(secret)
  for probe in probes { flea.probe(probe.from, probe.roll) }
  flea
}

// These are enough probes to see every move from two spots, however the dice fall.
pub fn par(secret: Secret) -> Int { 2 * (fleas.patience(secret) + 1) }

// What a show earns. A wrong answer earns nothing.
pub data Award { is_solved: Bool = false, is_first_show: Bool = false, is_within_par: Bool = false }

pub fn Award.stars(self) -> Stars { [@is_solved, @is_first_show, @is_within_par].count(it => it) }

// The saved work on a puzzle, unless there's none or it has the wrong count of frames.
pub fn Progress.attempt(self, id: Str, secret: Secret) -> Attempt {
  claim result.notebook.frames.size == secret.moves.size

  if @attempts.get(id) is some(saved) and saved.notebook.frames.size == secret.moves.size {
    return saved
  }

  Attempt { notebook: Notebook(secret.moves.size) }
}

pub fn Progress.add_probe(edit self, id: Str, secret: Secret, probe: Probe) {
  var attempt = @attempt(id, secret)
  attempt.probes.push(probe)
  @attempts[id] = attempt
}

pub fn Progress.set_notebook(edit self, id: Str, secret: Secret, notebook: Notebook) {
  @attempts[id] = Attempt { ..@attempt(id, secret), notebook }
}

pub fn Progress.stars_for(self, id: Str) -> Stars { @stars.get(id) else 0 }

pub fn Progress.judge(edit self, id: Str, secret: Secret) -> Award {
  claim (result.stars() > 0)
    == is_permutation((old self).attempt(id, secret).notebook.frames, secret.moves)

  // A worse show never takes stars away.
  claim @stars_for(id) == max(old @stars_for(id), result.stars())

  attempt = @attempt(id, secret)
  if not secret.is_answered_by(attempt.notebook.frames) {
    @attempts[id] = Attempt { ..attempt, has_missed: true }
    return Award {}
  }

  award = Award {
    is_solved: true,
    is_first_show: not attempt.has_missed,
    is_within_par: attempt.probes.size <= par(secret),
  }

  @stars[id] = max(@stars_for(id), award.stars())
  award
}
