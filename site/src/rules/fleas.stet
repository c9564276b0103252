// The flea that the player probes. It picks its moves by the roll of a die, passing over those that
// it has made from the same spot, except that it never lets one rest for too long.
import ./lengths { squared_length }
import ./moves { Hop, Move, Spot, page_grains }
import ./secrets { Secret }

// Every count up to the most moves divides this, so a roll favors none of those it picks among.
pub const die_faces = 420
pub type Roll = Int where 0 <= it < die_faces

// The most probes in a row that can pass without some move being used.
pub fn patience(secret: Secret) -> Int { 2 * secret.moves.size }

// A hop doesn't record which move made it, so nothing that draws one can give that away.
pub type Flea {
  pub readonly secret: Secret,
  pub readonly hops: List<Hop>,
  last_used: List<Int>,  // For each move, the position of its latest hop.
}
  // Each hop belongs to a secret move. `belongs_to_one_move` shows that there's only one.
  claim every hop in @hops {
    any move in @secret.moves { move.explains(hop) }
  }
  // Any run of hops that's longer than the flea's patience uses every move.
  claim every move in @secret.moves {
    every start in 0..@hops.size - patience(@secret) {
      any at in start..=start + patience(@secret) { move.explains(@hops[at]) }
    }
  }
  // No move is overdue, and no two fall due at once.
  claim @last_used.size == @secret.moves.size
  claim every index, at in @last_used {
    @hops.size - 1 - patience(@secret) <= at < @hops.size
      and (at < 0 or @secret.moves[index].explains(@hops[at]))
      and every other in 0..index { @last_used[other] != at }
  }
  // No move has been used since, so one that falls due has really rested.
  claim every index, move in @secret.moves {
    every at, hop in @hops { at <= @last_used[index] or not move.explains(hop) }
  }

pub fn Flea.new(take secret: Secret) -> Flea {
  claim result.secret == secret and result.hops.is_empty()

  // It starts as if it had just used each move in turn, which staggers their deadlines.
  last_used = List.filled_by(secret.moves.size, index => -1 - index)
  Flea { secret, hops: [], last_used }
}

fn Flea.has_made(self, move: Move, from: Spot) -> Bool {
  @hops.has(Hop { from, to: move.land(from) })
}

// Turns a roll of the die into one that picks a move not yet made from this spot, if there's one.
pub fn Flea.steer(self, from: Spot, roll: Roll) -> Roll {
  spec count = @secret.moves.size
  spec has_made_all = @secret.moves.all(move => @has_made(move, from))
  spec is_new_spot = @hops.all(hop => hop.from != from)
  claim has_made_all or not @has_made(@secret.moves[result % count], from)
  claim if has_made_all or is_new_spot { result % count == roll % count }

  var untried = List<Roll>()
  for index, move in @secret.moves {
    invariant if is_new_spot { untried == range_list(0, index) }

    if not @has_made(move, from) { untried.push(index) }
  }

  if untried.is_empty() { roll } else { untried[roll % untried.size] }
}

// Saved rolls are hopped again through here, so the move that a roll picks must never change.
pub fn Flea.probe(edit self, from: Spot, roll: Roll) {
  claim @secret == old @secret
  claim @hops.size == old @hops.size + 1 and @hops[..@hops.size - 1] == old @hops
  claim @hops[@hops.size - 1].from == from
  claim @secret.moves[roll % @secret.moves.size].explains(@hops[@hops.size - 1])
    or is_due(@secret, old @hops, @hops[@hops.size - 1])

  deadline = @hops.size - 1 - patience(@secret)
  choice = @last_used.find(deadline) else roll % @secret.moves.size
  hop = Hop { from, to: @secret.moves[choice].land(from) }
  @last_used[choice] = @hops.size
  @hops.push(hop)
}

// Whether this hop's move was used by none of the latest hops, going back twice the count of moves.
spec fn is_due(secret: Secret, earlier: [Hop], hop: Hop) -> Bool {
  any move in secret.moves {
    move.explains(hop) and every at, other in earlier {
      at < earlier.size - 2 * secret.moves.size or not move.explains(other)
    }
  }
}

pub spec fn shows_every_move(secret: Secret, hops: [Hop], from: Spot) -> Bool {
  every move in secret.moves { hops.has(Hop { from, to: move.land(from) }) }
}

pub spec fn repeats_only_if_it_must(secret: Secret, earlier: [Hop], hop: Hop) -> Bool {
  not earlier.has(hop)
    or shows_every_move(secret, earlier, hop.from)
    or is_due(secret, earlier, hop)
}

// A move that has just been used isn't due, so a short run of probes from one spot makes no hop
// twice until it has shown them all.
pub proof fn run_shows_every_move(flea: Flea, start: Int, from: Spot) {
  require 0 <= start and start + flea.secret.moves.size == flea.hops.size
  require every at in start..flea.hops.size {
    flea.hops[at].from == from
      and repeats_only_if_it_must(flea.secret, flea.hops[..at], flea.hops[at])
  }

  claim shows_every_move(flea.secret, flea.hops, from)

  if not shows_every_move(flea.secret, flea.hops, from) {
    pigeonhole(flea.hops[start..], hop => hop.to, flea.secret.moves.map(move => move.land(from)))
  }
}

pub proof fn belongs_to_one_move(flea: Flea, hop: Hop, first: Int, second: Int) {
  require 0 <= first < flea.secret.moves.size and 0 <= second < flea.secret.moves.size
  claim if flea.secret.moves[first].explains(hop) and flea.secret.moves[second].explains(hop) {
    first == second
  }
}

pub proof fn hops_stay_on_page(flea: Flea, hop: Hop) {
  require flea.hops.has(hop)
  claim squared_length(hop.to.x, hop.to.y) <= page_grains * page_grains

  if flea.secret.moves.first_where(move => move.explains(hop)) is some(move) {
    moves.lands_on_page(move, hop.from)
  }
}

// This is in the player's terms, and doesn't rest on `patience`.
pub proof fn no_move_rests_too_long(flea: Flea, move: Move, from: Int, to: Int) {
  require flea.secret.moves.has(move) and 0 <= from <= to <= flea.hops.size
  require every at in from..to { flea.hops[at].to != move.land(flea.hops[at].from) }
  claim to - from <= 2 * flea.secret.moves.size

  prove if from < flea.hops.size - patience(flea.secret) {
    any at in from..=from + patience(flea.secret) { move.explains(flea.hops[at]) }
  }
}
