// The flea that the player probes. It picks its moves by the roll of a die, passing over those that
// it has made from the same spot, except that it never lets one rest for too long.
import ./lengths { squared_length }
import ./moves { Hop, Move, Spot, page_grains }
import ./secrets { Secret }

// Every count up to the most moves divides this, so a roll favors none of those it picks among.
pub const die_faces = 420
pub type Roll = Int where 0 <= it < die_faces

// The most probes in a row that can pass without some move being used.
pub fn patience(secret: Secret) -> Int { 2 * secret.moves.size }

// A hop doesn't record which move made it, so nothing that draws one can give that away.
pub type Flea {
  pub readonly secret: Secret,
  pub readonly hops: List<Hop>,
  last_used: List<Int>,  // For each move, the position of its latest hop.
}
  // Each hop belongs to a secret move. `belongs_to_one_move` shows that there's only one.
  claim every hop in @hops {
    any move in @secret.moves { move.explains(hop) }
  }
  // Any run of hops that's longer than the flea's patience uses every move.
  claim every move in @secret.moves {
    every start in 0..@hops.size - patience(@secret) {
      any at in start..=start + patience(@secret) { move.explains(@hops[at]) }
    }
  }
  // No move is overdue, and no two fall due at once.
  claim @last_used.size == @secret.moves.size
  claim every index, at in @last_used {
    @hops.size - 1 - patience(@secret) <= at < @hops.size
      and (at < 0 or @secret.moves[index].explains(@hops[at]))
      and every other in 0..index { @last_used[other] != at }
  }

pub fn Flea.new(take secret: Secret) -> Flea {
  claim result.secret == secret and result.hops.is_empty()

  // It starts as if it had just used each move in turn, which staggers their deadlines.
  last_used = List.filled_by(secret.moves.size, index => -1 - index)
  Flea { secret, hops: [], last_used }
}

fn Flea.has_made(self, move: Move, from: Spot) -> Bool {
  @hops.has(Hop { from, to: move.land(from) })
}

// Turns a roll of the die into one that picks a move not yet made from this spot, if there's one.
pub fn Flea.steer(self, from: Spot, roll: Roll) -> Roll {
  var untried = List<Roll>()
  for index, move in @secret.moves {
    if not @has_made(move, from) { untried.push(index) }
  }

  if untried.is_empty() { roll } else { untried[roll % untried.size] }
}

// Saved rolls are hopped again through here, so the move that a roll picks must never change.
pub fn Flea.probe(edit self, from: Spot, roll: Roll) {
  claim @secret == old @secret
  claim @hops.size == old @hops.size + 1 and @hops[..@hops.size - 1] == old @hops
  claim @hops[@hops.size - 1].from == from

  deadline = @hops.size - 1 - patience(@secret)
  choice = @last_used.find(deadline) else roll % @secret.moves.size
  hop = Hop { from, to: @secret.moves[choice].land(from) }
  @last_used[choice] = @hops.size
  @hops.push(hop)
}

pub proof fn belongs_to_one_move(flea: Flea, hop: Hop, first: Int, second: Int) {
  require 0 <= first < flea.secret.moves.size and 0 <= second < flea.secret.moves.size
  claim if flea.secret.moves[first].explains(hop) and flea.secret.moves[second].explains(hop) {
    first == second
  }
}

pub proof fn hops_stay_on_page(flea: Flea, hop: Hop) {
  require flea.hops.has(hop)
  claim squared_length(hop.to.x, hop.to.y) <= page_grains * page_grains

  if flea.secret.moves.first_where(move => move.explains(hop)) is some(move) {
    moves.lands_on_page(move, hop.from)
  }
}

// This is in the player's terms, and doesn't rest on `patience`.
pub proof fn no_move_rests_too_long(flea: Flea, move: Move, from: Int, to: Int) {
  require flea.secret.moves.has(move) and 0 <= from <= to <= flea.hops.size
  require every at in from..to { flea.hops[at].to != move.land(flea.hops[at].from) }
  claim to - from <= 2 * flea.secret.moves.size

  prove if from < flea.hops.size - patience(flea.secret) {
    any at in from..=from + patience(flea.secret) { move.explains(flea.hops[at]) }
  }
}
