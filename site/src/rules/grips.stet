// The ways to take hold of a frame, and where a drag leaves it. A frame is always a Move, so it
// snaps to whole steps as it goes.
import math { pi, tau }
import ./moves { Hop, Move, Offset, Radius, largest_radius, page_steps, smallest_radius }
import ./points { Point, page_radius }
import ./turns { Turn }

// A frame has a ring for each of its group's hops, at the place where it would land that hop.
pub type Grip = body(offset: Point) | star | ring(hop: Hop, pivot: Hop?)

// Snapping can leave a ring half a step out each way, and it still counts as on its landing.
const pinned_gap = 0.75

pub fn star_of(frame: Move) -> Point { points.motion_of(frame).apply(Point { y: page_radius }) }
pub fn ring_of(frame: Move, hop: Hop) -> Point { points.of_landing(frame.land(hop.from)) }

pub fn gap(frame: Move, hop: Hop) -> F64 {
  ring_of(frame, hop).distance_to(points.of_landing(hop.to))
}

pub fn is_pinned(frame: Move, hop: Hop) -> Bool { gap(frame, hop) <= pinned_gap }

// The frame's star or ring that's nearest the pointer, if any is in reach.
pub fn handle_at(frame: Move, hops: [Hop], pointer: Point, reach: F64) -> Grip? {
  to_star = star_of(frame).distance_to(pointer)

  // Hops from one spot share a ring, and it stands for the one that it's nearest to fitting.
  nearest = hops.min_by(hop => (ring_of(frame, hop).distance_to(pointer), gap(frame, hop)))
  if nearest is some(hop) and ring_of(frame, hop).distance_to(pointer) <= min(to_star, reach) {
    return Grip.ring(hop, pivot_for(frame, hops, hop))
  }

  if to_star <= reach { Grip.star } else { none }
}

// Once one ring is on its landing, dragging another swings the frame round it.
fn pivot_for(frame: Move, hops: [Hop], held: Hop) -> Hop? {
  hops.filter(hop => hop.from != held.from and is_pinned(frame, hop)).min_by(hop => gap(frame, hop))
}

// The frame that a press picks up. A rim comes first, so that a large frame can't hide a small one.
pub fn frame_at(frames: [Move], chosen: Int, pointer: Point, reach: F64) -> Int? {
  depths =
    frames.map(frame => F64(frame.radius) - points.motion_of(frame).middle.distance_to(pointer))
  order = List
    .filled_by(frames.size, index => index)
    .sorted_by(index => (index != chosen, frames[index].radius))
  on_rim = order.first_where(index => depths[index].abs() <= reach / 2.0)
  if on_rim is not none { on_rim } else { order.first_where(index => depths[index] > 0.0) }
}

// `frame` is as it was when the drag began. A ring jumps onto its landing once that's in reach.
pub fn dragged(frame: Move, grip: Grip, pointer: Point, reach: F64) -> Move {
  match grip {
    :body(offset) => centered(frame, pointer - offset)
    :star => {
      arm = pointer - points.motion_of(frame).middle
      shaped(frame, arm.length(), arm.angle() - pi / 2.0)
    }
    :ring(hop, pivot) => {
      landing = points.of_landing(hop.to)
      is_in_reach = landing.distance_to(pointer) <= reach
      if pivot is some(pinned) {
        swung(frame, pinned, hop, if is_in_reach { landing } else { pointer })
      } else if is_in_reach {
        landed(frame, hop)
      } else {
        slid(frame, hop, pointer)
      }
    }
  }
}

// Moves the frame so that a hop's ring is at the target.
fn slid(frame: Move, hop: Hop, target: Point) -> Move {
  centered(frame, points.motion_of(frame).middle + target - ring_of(frame, hop))
}

// Puts a hop's ring on its landing. If the frame's middle can't go far enough out for that, the
// frame turns until the ring faces outward.
fn landed(frame: Move, hop: Hop) -> Move {
  landing = points.of_landing(hop.to)
  unturned = slid(frame, hop, landing)
  if is_pinned(unturned, hop) { return unturned }
  outward = landing.angle() - points.of_spot(frame.facing(hop.from)).angle()
  slid(shaped(frame, F64(frame.radius), outward), hop, landing)
}

// Sizes and turns the frame so that a hop's ring is at the target, and the pivot's on its landing.
fn swung(frame: Move, pivot: Hop, hop: Hop, target: Point) -> Move {
  anchor = points.of_landing(pivot.to)
  arm = points.of_spot(frame.facing(hop.from)) - points.of_spot(frame.facing(pivot.from))
  factor = (target - anchor).over(arm)
  slid(shaped(frame, factor.length() * page_radius, factor.angle()), pivot, anchor)
}

pub fn centered(frame: Move, middle: Point) -> Move {
  Move { ..frame, x: nearest_offset(middle.x), y: nearest_offset(middle.y) }
}

fn shaped(frame: Move, radius: F64, angle: F64) -> Move {
  steps = (angle / tau * F64(turns.turns_per_circle)).round().to_int_clamped()
  Move {
    ..frame,
    radius: radius.round().to_int_clamped(smallest_radius, largest_radius),
    turn: turns.wrapped(steps),
  }
}

fn nearest_offset(steps: F64) -> Offset { steps.round().to_int_clamped(-page_steps, page_steps) }

// A frame's four settings, which buttons and keys change a step at a time.
pub table Dial | label: Str | less: Str        | more: Str {
  across       | "Across"   | "Move left"      | "Move right"
  up           | "Up"       | "Move down"      | "Move up"
  size         | "Size"     | "Shrink"         | "Grow"
  turn         | "Turn"     | "Turn clockwise" | "Turn counterclockwise"
}

// This is none at the end of the dial's range.
pub fn nudged(frame: Move, dial: Dial, steps: i8) -> Move? {
  match dial {
    :across => Move { ..frame, x: try Offset.of(frame.x + steps) }
    :up => Move { ..frame, y: try Offset.of(frame.y + steps) }
    :size => Move { ..frame, radius: try Radius.of(frame.radius + steps) }
    :turn => Move { ..frame, turn: turns.wrapped(frame.turn + steps) }
  }
}
