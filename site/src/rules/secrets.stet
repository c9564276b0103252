// A puzzle's hidden moves, and how an answer is judged against them.
import ./lengths
import ./moves { Move, Spot, Ticks, grains_per_step, page_ticks }

pub const fewest_moves = 2
pub const most_moves = 7

pub type Secret { pub readonly moves: List<Move> }
  claim fewest_moves <= @moves.size <= most_moves
  claim every move in @moves { move.stays_on_page() }
  // No two moves ever make the same hop, so a hop can't belong to both.
  claim every later in 0..@moves.size {
    every earlier in 0..later {
      @moves[earlier] != @moves[later] and never_agree(@moves[earlier], @moves[later])
    }
  }

pub spec fn never_agree(a: Move, b: Move) -> Bool {
  every spot: Spot { a.land(spot) != b.land(spot) }
}

// This is none unless the moves make a fair puzzle.
pub fn Secret.of(list: [Move]) -> Secret? {
  spec is_fair = fewest_moves <= list.size <= most_moves
    and list.all(move => move.stays_on_page())
    and every later in 0..list.size {
      every earlier in 0..later { never_agree(list[earlier], list[later]) }
    }

  claim (result is not none) == is_fair
  claim if result is some(secret) { secret.moves == list }

  if not (fewest_moves <= list.size <= most_moves) { return none }
  if not list.all(move => move.stays_on_page()) { return none }
  for later in 0..list.size {
    for earlier in 0..later {
      if can_agree(list[earlier], list[later]) { return none }
    }
  }

  Secret { moves: list }
}

// Whether there's a spot from which both moves land in the same place.
fn can_agree(a: Move, b: Move) -> Bool {
  claim result == not never_agree(a, b)
  claim if a == b { result }

  if a.is_flipped != b.is_flipped { return agree_in_some_column(a, b) }

  spot = only_candidate(a, b)
  prove every other: Spot {
    if a.land(other) == b.land(other) { agree_at(a, b, spot) }
  } by {
    candidate_is_enough(a, b, other)
  }

  agree_at(a, b, spot)
}

// A flipped move and an unflipped one can agree along a whole line, which may miss every spot. So
// this tries each column of spots in turn.
fn agree_in_some_column(a: Move, b: Move) -> Bool {
  claim result == not never_agree(a, b)

  for x in -page_ticks..=page_ticks {
    // They agree nowhere to the left of this column.
    invariant every other: Spot { other.x >= x or a.land(other) != b.land(other) }

    spot = candidate_in_column(a, b, x)
    prove every other: Spot {
      if other.x == x and a.land(other) == b.land(other) { agree_at(a, b, spot) }
    } by {
      column_candidate_is_enough(a, b, other)
    }

    if agree_at(a, b, spot) { return true }
  }

  false
}

fn agree_at(a: Move, b: Move, candidate: Spot?) -> Bool {
  candidate is some(spot) and a.land(spot) == b.land(spot)
}

// This is for moves with the same flip. With the same size and turn too, they agree everywhere or
// nowhere, so any spot will do to try them. Others agree at just one point of the plane, which this
// solves for.
fn only_candidate(a: Move, b: Move) -> Spot? {
  (across, up) = (a.stride().x - b.stride().x, a.stride().y - b.stride().y)
  if across == 0 and up == 0 { return Spot {} }

  (gap_x, gap_y) = ((b.x - a.x) * grains_per_step, (b.y - a.y) * grains_per_step)
  divisor = across * across + up * up
  a.facing(
    try Spot.at((across * gap_x + up * gap_y) / divisor, (across * gap_y - up * gap_x) / divisor)
  )
}

// The same, among the spots that are `x` ticks across. A flip doesn't swap up and down, so this
// suits any two moves.
fn candidate_in_column(a: Move, b: Move, x: Ticks) -> Spot? {
  (across, up) = (a.stride().x - b.stride().x, a.stride().y - b.stride().y)
  if across == 0 and up == 0 { return Spot { x } }

  (from_a, from_b) = (a.land(Spot { x }), b.land(Spot { x }))
  (gap_x, gap_y) = (from_b.x - from_a.x, from_b.y - from_a.y)

  // These keep the products below from overflowing, so that no link can make its reader panic.
  prove -1_000_000_000 <= gap_x <= 1_000_000_000 and -1_000_000_000 <= gap_y <= 1_000_000_000
  prove -500_000 <= across <= 500_000 and -500_000 <= up <= 500_000
  Spot.at(x, (across * gap_y - up * gap_x) / (across * across + up * up))
}

proof fn candidate_is_enough(a: Move, b: Move, spot: Spot) {
  claim if a.is_flipped == b.is_flipped and a.land(spot) == b.land(spot) {
    agree_at(a, b, only_candidate(a, b))
  }

  spec across = a.stride().x - b.stride().x
  spec up = a.stride().y - b.stride().y
  if a.is_flipped == b.is_flipped and a.land(spot) == b.land(spot) and (across != 0 or up != 0) {
    lengths.division_undoes(
      across,
      up,
      a.facing(spot).x,
      spot.y,
      (b.x - a.x) * grains_per_step,
      (b.y - a.y) * grains_per_step,
    )
  }
}

proof fn column_candidate_is_enough(a: Move, b: Move, spot: Spot) {
  claim if a.land(spot) == b.land(spot) { agree_at(a, b, candidate_in_column(a, b, spot.x)) }

  spec across = a.stride().x - b.stride().x
  spec up = a.stride().y - b.stride().y
  spec from_a = a.land(Spot { x: spot.x })
  spec from_b = b.land(Spot { x: spot.x })
  if a.land(spot) == b.land(spot) and (across != 0 or up != 0) {
    lengths.division_undoes(across, up, 0, spot.y, from_b.x - from_a.x, from_b.y - from_a.y)
  }
}

// A puzzle with any flipped move is a mirror puzzle.
pub fn Secret.is_mirror(self) -> Bool { @moves.any(move => move.is_flipped) }

// How many of the secret moves are among the frames.
pub fn Secret.count_found(self, frames: [Move]) -> Int { @moves.count(move => frames.has(move)) }

// For each secret move, the first frame that matches it.
pub fn Secret.finders(self, frames: [Move]) -> List<Int?> {
  // A frame is marked as found when it's a secret move, unless an earlier frame is the same.
  claim every group, frame in frames {
    result.has(group) == (@moves.has(frame) and not frames[..group].has(frame))
  }

  claim result.count(finder => finder is not none) == @count_found(frames)

  @moves.map(move => frames.find(move))
}

pub fn Secret.is_answered_by(self, frames: [Move]) -> Bool {
  claim result == is_permutation(frames, @moves)

  proof same_items(frames, @moves)
  frames.size == @moves.size and @count_found(frames) == @moves.size
}

// A list that has all of some different moves, and is no longer, is those moves in another order.
proof fn same_items(frames: [Move], wanted: [Move]) {
  require every later in 0..wanted.size {
    every earlier in 0..later { wanted[earlier] != wanted[later] }
  }

  claim if frames.size == wanted.size and wanted.all(move => frames.has(move)) {
    is_permutation(frames, wanted)
  }

  if wanted.size > 0 and frames.find(wanted[0]) is some(at) {
    same_items(frames.without(at), wanted[1..])
  }
}
