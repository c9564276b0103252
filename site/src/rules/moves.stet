// The page, and the moves that flip, shrink and turn it. The page is round, so that a turned copy
// of it can still fit inside. Positions are measured from its middle, with y pointing up.
import json { Json }
import ./lengths { squared_length }
import ./turns { Turn, trig_unit }

// Moves are placed and sized in whole steps, and the page's radius is this many.
pub const page_steps = 24

// The flea can be set down between steps, to about a pixel.
pub const ticks_per_step = 10
pub const page_ticks = page_steps * ticks_per_step

// A grain is so small that every landing is a whole number of them, and nothing is ever rounded.
pub const grains_per_tick = page_steps * trig_unit
pub const grains_per_step = ticks_per_step * grains_per_tick
pub const page_grains = page_steps * grains_per_step

pub const smallest_radius = 3
pub const largest_radius = 21

pub type Offset = Int where -page_steps <= it <= page_steps
pub type Radius = Int where smallest_radius <= it <= largest_radius
pub type Ticks = Int where -page_ticks <= it <= page_ticks

// A place on the page where the flea can be set down.
pub data Spot { x: Ticks = 0, y: Ticks = 0 } where x * x + y * y <= page_ticks * page_ticks
pub Spot is Json

pub fn Spot.at(x: Int, y: Int) -> Spot? {
  (across, up) = (try Ticks.of(x), try Ticks.of(y))
  if across * across + up * up > page_ticks * page_ticks { return none }
  Spot { x: across, y: up }
}

pub fn are_in_line(a: Spot, b: Spot, c: Spot) -> Bool {
  (b.x - a.x) * (c.y - a.y) == (b.y - a.y) * (c.x - a.x)
}

pub proof fn one_line_holds_all(p: Spot, q: Spot, a: Spot, b: Spot, c: Spot) {
  require p != q and are_in_line(p, q, a) and are_in_line(p, q, b) and are_in_line(p, q, c)
  claim are_in_line(a, b, c)
}

// Where a hop ends, in grains.
pub data Landing { x: Int, y: Int }

pub data Hop { from: Spot, to: Landing }

// A move is known by its frame, which is the copy of the page that it makes: where that copy's
// middle is, how large it is, and how far it's turned. A flipped move first swaps the page's left
// and right.
pub data Move { x: Offset, y: Offset, radius: Radius, turn: Turn, is_flipped: Bool = false }
pub Move is Json

// Where a spot is once the move has done any flip, and before it shrinks and turns the page.
pub fn Move.facing(self, spot: Spot) -> Spot {
  if @is_flipped { Spot { x: -spot.x, y: spot.y } } else { spot }
}

// How far one tick to the right on the page is in the frame, in grains, after any flip.
pub data Stride { x: Int, y: Int }

pub fn Move.stride(self) -> Stride {
  claim squared_length(result.x, result.y) <= @radius * @radius * trig_unit * trig_unit

  toward = turns.direction(@turn)
  Stride { x: @radius * toward.cos, y: @radius * toward.sin }
}

pub fn Move.land(self, from: Spot) -> Landing {
  (stride, at) = (@stride(), @facing(from))
  Landing {
    x: @x * grains_per_step + stride.x * at.x - stride.y * at.y,
    y: @y * grains_per_step + stride.y * at.x + stride.x * at.y,
  }
}

pub fn Move.explains(self, hop: Hop) -> Bool { @land(hop.from) == hop.to }

// Whether the whole frame lies on the page.
pub fn Move.stays_on_page(self) -> Bool {
  room = page_steps - @radius
  @x * @x + @y * @y <= room * room
}

// Two fleas that make the same move end up at most seven eighths as far apart as they began.
pub proof fn every_move_shrinks(move: Move, a: Spot, b: Spot) {
  spec before = squared_length(a.x - b.x, a.y - b.y)
  spec after = squared_length(move.land(a).x - move.land(b).x, move.land(a).y - move.land(b).y)
  claim 8 * 8 * after <= 7 * 7 * before * grains_per_tick * grains_per_tick

  spec stride = move.stride()
  spec longest = largest_radius * trig_unit

  // A move multiplies every distance by the length of its stride, and no stride is very long.
  lengths.lengths_multiply(stride.x, stride.y, move.facing(a).x - move.facing(b).x, a.y - b.y)
  lengths.products_keep_order(squared_length(stride.x, stride.y), longest * longest, before, before)
}

pub proof fn lands_on_page(move: Move, from: Spot) {
  require move.stays_on_page()
  claim squared_length(move.land(from).x, move.land(from).y) <= page_grains * page_grains

  // The hop goes to the frame's middle, and from there no further than the frame's radius.
  spec stride = move.stride()
  spec at = move.facing(from)
  lengths.triangle_inequality(
    move.x * grains_per_step,
    move.y * grains_per_step,
    (page_steps - move.radius) * grains_per_step,
    stride.x * at.x - stride.y * at.y,
    stride.y * at.x + stride.x * at.y,
    move.radius * grains_per_step,
  )
}

// So a puzzle can be solved from its hops: a frame that fits two of a move's hops, from different
// spots, is that move, so long as it has the same flip.
pub proof fn two_hops_fix_a_move(move: Move, frame: Move, a: Spot, b: Spot) {
  require frame.is_flipped == move.is_flipped
  require a != b and frame.land(a) == move.land(a) and frame.land(b) == move.land(b)
  claim frame == move

  spec across = frame.stride().x - move.stride().x
  spec up = frame.stride().y - move.stride().y

  // The strides' difference, times the spots' difference, is zero. So the strides are the same.
  lengths.division_undoes(move.facing(a).x - move.facing(b).x, a.y - b.y, across, up, 0, 0)
  strides_differ(move, frame)
}

// In a mirror puzzle it takes three: a frame, flipped or not, that fits a move's hops from spots
// that aren't in line is that move.
pub proof fn three_hops_fix_a_move(move: Move, frame: Move, a: Spot, b: Spot, c: Spot) {
  require not are_in_line(a, b, c)
  require frame.land(a) == move.land(a)
    and frame.land(b) == move.land(b)
    and frame.land(c) == move.land(c)
  claim frame == move

  // With different flips, the two would only agree along a line.
  if frame.is_flipped != move.is_flipped {
    spec flipped = (if move.is_flipped { move } else { frame }).stride()
    spec plain = (if move.is_flipped { frame } else { move }).stride()
    lengths.only_zero_crosses_both(
      plain.x + flipped.x,
      flipped.y - plain.y,
      b.x - a.x,
      b.y - a.y,
      c.x - a.x,
      c.y - a.y,
    )
    lengths.only_zero_crosses_both(
      plain.y + flipped.y,
      plain.x - flipped.x,
      b.x - a.x,
      b.y - a.y,
      c.x - a.x,
      c.y - a.y,
    )
  } else {
    two_hops_fix_a_move(move, frame, a, b)
  }
}

proof fn strides_differ(a: Move, b: Move) {
  require a.stride() == b.stride()
  claim a.radius == b.radius and a.turn == b.turn
}
