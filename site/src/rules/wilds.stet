// Makes up new secrets. Moves chosen wholly at random tend to draw dust or a blot, so each one
// follows one of three plans that draw something worth finding.
import math { tau }
import random { Rng }
import ./grips
import ./moves { Move, page_steps }
import ./points
import ./secrets { Secret }
import ./turns

pub fn invent(seed: Int, is_mirror: Bool = false) -> Secret {
  claim result.is_mirror() == is_mirror

  var dice = random.new(seed)
  loop {
    // A heart or a coil is never flipped, since it would stop winding and draw a few bare sticks.
    (plan, first_to_flip) = match dice.below(3) {
      0 => (rosette(edit dice), 1)
      1 => (spiral(edit dice), 1)
      else => (leaf(edit dice), 0)
    }

    proposal = List.filled_by(plan.size, at => {
      Move { ..plan[at], is_flipped: is_mirror and at >= first_to_flip and dice.chance(0.5) }
    })

    if Secret.of(proposal) is some(secret) and secret.is_mirror() == is_mirror { return secret }
  }
}

// A turning heart, with a circle of like petals round it.
fn rosette(edit dice: Rng) -> List<Move> {
  (count, twist) = (dice.between(2, 4), dice.below(turns.turns_per_circle))
  (radius, start) = (dice.between(6, 8), dice.float() * tau)
  heart = frame(0, 0, dice.between(19, 21) - count, either_way(edit dice, 3, 8))
  petals = List.filled_by(count, petal => {
    turn = twist + petal * turns.turns_per_circle / count
    near_edge(start + tau * F64(petal) / F64(count), radius, turn)
  })

  [heart] + petals
}

// A large frame that winds two small ones inward.
fn spiral(edit dice: Rng) -> List<Move> {
  coil = frame(
    dice.between(-2, 2),
    dice.between(-2, 2),
    dice.between(20, 21),
    either_way(edit dice, 4, 14),
  )
  angle = dice.float() * tau
  [
    coil,
    near_edge(angle, dice.between(5, 7), dice.below(turns.turns_per_circle)),
    near_edge(
      angle + 1.5 + 2.0 * dice.float(),
      dice.between(4, 6),
      dice.below(turns.turns_per_circle),
    ),
  ]
}

// A tip, and two sides that mirror each other.
fn leaf(edit dice: Rng) -> List<Move> {
  tip = dice.between(15, 19)
  (x, y) = (dice.between(6, 10), dice.between(-12, -6))
  (radius, turn) = (dice.between(25, 27) - tip, dice.between(6, 22))
  [
    frame(0, page_steps - 1 - tip, tip, dice.between(-2, 2)),
    frame(-x, y, radius, turn),
    frame(x, y, radius, -turn),
  ]
}

fn either_way(edit dice: Rng, low: Int, high: Int) -> Int {
  steps = dice.between(low, high)
  if dice.chance(0.5) { steps } else { -steps }
}

fn near_edge(angle: F64, radius: Int, turn: Int) -> Move {
  grips.centered(frame(0, 0, radius, turn), points.polar(F64(page_steps - 1 - radius), angle))
}

fn frame(x: Int, y: Int, radius: Int, turn: Int) -> Move {
  Move { x, y, radius, turn: turns.wrapped(turn) }
}
