// Par, which is how many probes a win may take and keep its third star, and the proofs that it's
// enough.
import ./fleas { Flea }
import ./moves { Hop, Move, Spot }
import ./notebooks { Notebook }
import ./secrets { Secret }

// Enough probes to see every move from two spots, or in a mirror puzzle, from three.
pub fn par(secret: Secret) -> Int {
  (if secret.is_mirror() { 3 } else { 2 }) * (fleas.patience(secret) + 1)
}

// Half of par from one spot and half from another show every move from both, however the dice fall.
pub proof fn par_is_enough(flea: Flea, first: Spot, second: Spot) {
  require flea.hops.size == par(flea.secret)
  require every at, hop in flea.hops {
    hop.from == if at < flea.hops.size / 2 { first } else { second }
  }

  claim every move in flea.secret.moves {
    flea.hops.has(Hop { from: first, to: move.land(first) })
      and flea.hops.has(Hop { from: second, to: move.land(second) })
  }
}

// In a mirror puzzle, a third of par from each of three spots that aren't in line settles every
// frame, once it's a secret move and its group has that move's arrows.
pub proof fn mirror_par_is_enough(
  flea: Flea,
  a: Spot,
  b: Spot,
  c: Spot,
  notebook: Notebook,
  group: Int,
) {
  require flea.secret.is_mirror() and flea.hops.size == par(flea.secret)
  require not moves.are_in_line(a, b, c)
  require every at, hop in flea.hops {
    hop.from
      == if at < flea.hops.size / 3 { a } else if at < 2 * flea.hops.size / 3 { b } else { c }
  }

  require 0 <= group < notebook.frames.size and flea.secret.moves.has(notebook.frames[group])

  spec frame = notebook.frames[group]
  spec arrows = notebook.arrows(flea.hops)

  require every arrow in arrows { (arrow.group == group) == frame.explains(arrow.hop) }

  claim notebook.standings(arrows, true)[group] == :settled

  spec third = fleas.patience(flea.secret) + 1
  sees_every_move(flea, frame, 0, a)
  sees_every_move(flea, frame, third, b)
  sees_every_move(flea, frame, 2 * third, c)
  notebooks.three_spots_settle(arrows, group, frame, a, b, c)
  notebooks.right_sorting_counts(notebook, arrows, group, true)
}

proof fn sees_every_move(flea: Flea, move: Move, start: Int, from: Spot) {
  require flea.secret.moves.has(move) and 0 <= start < flea.hops.size - fleas.patience(flea.secret)
  require every at in start..=start + fleas.patience(flea.secret) { flea.hops[at].from == from }
  claim flea.hops.has(Hop { from, to: move.land(from) })
}
