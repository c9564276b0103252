// The puzzle that's open, and the player's work on it.
import ./rules/acts { Act }
import ./rules/fleas { Flea }
import ./rules/moves { Spot }

pub var act = Act.debut
pub var flea = Flea(Act.debut.secret())

pub live move_count = @flea.secret.moves.size

pub fn probe(from: Spot) { @flea.probe(from, Random.below(fleas.die_faces)) }
