// A puzzle's hidden moves, and how an answer is judged against them.
import ./lengths
import ./moves { Move, Spot, grains_per_step }

pub const fewest_moves = 2
pub const most_moves = 7

pub type Secret { pub readonly moves: List<Move> }
  claim fewest_moves <= @moves.size <= most_moves
  claim every move in @moves { move.stays_on_page() }
  // No two moves ever make the same hop, so a hop can't belong to both.
  claim every later in 0..@moves.size {
    every earlier in 0..later {
      @moves[earlier] != @moves[later] and never_agree(@moves[earlier], @moves[later])
    }
  }

pub spec fn never_agree(a: Move, b: Move) -> Bool {
  every spot: Spot { a.land(spot) != b.land(spot) }
}

// This is none unless the moves make a fair puzzle.
pub fn Secret.of(list: [Move]) -> Secret? {
  spec is_fair = fewest_moves <= list.size <= most_moves
    and list.all(move => move.stays_on_page())
    and every later in 0..list.size {
      every earlier in 0..later { never_agree(list[earlier], list[later]) }
    }

  claim (result is not none) == is_fair
  claim if result is some(secret) { secret.moves == list }

  if not (fewest_moves <= list.size <= most_moves) { return none }
  if not list.all(move => move.stays_on_page()) { return none }
  for later in 0..list.size {
    for earlier in 0..later {
      if can_agree(list[earlier], list[later]) { return none }
    }
  }

  Secret { moves: list }
}

// Whether there's a spot from which both moves land in the same place.
fn can_agree(a: Move, b: Move) -> Bool {
  claim result == not never_agree(a, b)
  claim if a == b { result }

  spot = only_candidate(a, b)
  prove every other: Spot {
    if a.land(other) == b.land(other) { spot is some(found) and a.land(found) == b.land(found) }
  } by {
    candidate_is_enough(a, b, other)
  }

  spot is some(found) and a.land(found) == b.land(found)
}

// Moves with the same size and turn agree everywhere or nowhere, so any spot will do to try them.
// Others agree at just one point of the plane, which this solves for.
fn only_candidate(a: Move, b: Move) -> Spot? {
  (across, up) = (a.stride().x - b.stride().x, a.stride().y - b.stride().y)
  if across == 0 and up == 0 { return Spot {} }

  (gap_x, gap_y) = ((b.x - a.x) * grains_per_step, (b.y - a.y) * grains_per_step)
  divisor = across * across + up * up
  Spot.at((across * gap_x + up * gap_y) / divisor, (across * gap_y - up * gap_x) / divisor)
}

proof fn candidate_is_enough(a: Move, b: Move, spot: Spot) {
  claim if a.land(spot) == b.land(spot) {
    only_candidate(a, b) is some(found) and a.land(found) == b.land(found)
  }

  spec across = a.stride().x - b.stride().x
  spec up = a.stride().y - b.stride().y
  if a.land(spot) == b.land(spot) and (across != 0 or up != 0) {
    lengths.division_undoes(
      across,
      up,
      spot.x,
      spot.y,
      (b.x - a.x) * grains_per_step,
      (b.y - a.y) * grains_per_step,
    )
  }
}

// How many of the secret moves are among the frames.
pub fn Secret.count_found(self, frames: [Move]) -> Int { @moves.count(move => frames.has(move)) }

// For each secret move, the first frame that matches it.
pub fn Secret.finders(self, frames: [Move]) -> List<Int?> {
  // A frame is marked as found when it's a secret move, unless an earlier frame is the same.
  claim every group, frame in frames {
    result.has(group) == (@moves.has(frame) and not frames[..group].has(frame))
  }

  claim result.count(finder => finder is not none) == @count_found(frames)

  @moves.map(move => frames.find(move))
}

pub fn Secret.is_answered_by(self, frames: [Move]) -> Bool {
  claim result == is_permutation(frames, @moves)

  proof same_items(frames, @moves)
  frames.size == @moves.size and @count_found(frames) == @moves.size
}

// A list that has all of some different moves, and is no longer, is those moves in another order.
proof fn same_items(frames: [Move], wanted: [Move]) {
  require every later in 0..wanted.size {
    every earlier in 0..later { wanted[earlier] != wanted[later] }
  }

  claim if frames.size == wanted.size and wanted.all(move => frames.has(move)) {
    is_permutation(frames, wanted)
  }

  if wanted.size > 0 and frames.find(wanted[0]) is some(at) {
    same_items(frames.without(at), wanted[1..])
  }
}
