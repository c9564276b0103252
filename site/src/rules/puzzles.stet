// A puzzle, and the id that names it in an address and in what's saved.
import ./acts { Act }
import ./attempts { Progress }
import ./codes
import ./moves { Move }
import ./secrets { Secret }

pub data Puzzle { id: Text, title: Text, picture: Text, secret: Secret }

pub fn of_act(act: Act) -> Puzzle {
  Puzzle { id: act.name, title: act.title, picture: act.picture, secret: act.secret() }
}

// An id is an act's name, or else the code of a secret.
pub fn find(id: Str) -> Puzzle? {
  // Work is saved by id, so two addresses must never share one.
  claim if result is some(puzzle) { puzzle.id == id }

  if Act.from_name(id) is some(act) { return of_act(act) }
  Puzzle { id, title: "A Wild Flea", picture: "a perfect match", secret: try codes.read_secret(id) }
}

// An act's moves, for its picture on the playbill, once it's been solved.
pub fn unveiled(progress: Progress, act: Act) -> List<Move>? {
  claim (result is none) == (progress.stars_for(act.name) == 0)
  claim if result is some(list) { list == act.secret().moves }

  if progress.stars_for(act.name) > 0 { act.secret().moves } else { none }
}

// The first act that has no stars yet, if there's one.
pub fn next_act(progress: Progress) -> Act? {
  Act.all.first_where(act => progress.stars_for(act.name) == 0)
}
