// The long run of hops that draws a fractal.
import random
import ./moves { Move }
import ./points { Point, page_radius }

pub const hop_count = 50_000

// A landing, and the position in the list of the move that made it.
pub data Dot { at: Point, move: Int }

// Where a flea lands in `count` hops. The dice are always the same, and are read in an order of
// the moves' own, so the same moves draw the same dots however they're listed.
pub fn scatter(list: [Move], count: Size = hop_count) -> List<Dot> {
  require list.size > 0
  claim result.size == count

  order = List.filled_by(list.size, index => index).sorted_by(index => {
    move = list[index]
    (move.x, move.y, move.radius, move.turn, move.is_flipped)
  })

  motions = order.map(index => points.motion_of(list[index]))
  chances = even_chances(motions.map(motion => motion.factor.length()))

  // A fixed point is on the fractal already, so there are no stray dots on the way to it.
  var at = motions[0].fixed_point(), dice = random.new(1), dots = List<Dot>()
  for _ in 0..count {
    choice = dice.weighted(chances) else panic("every move has a chance")
    at = motions[choice].apply(at)
    dots.push(Dot { at, move: order[choice] })
  }

  dots
}

// The dots spread evenly when each move's chance is its scale raised to the fractal's dimension.
// That's the power at which the chances add up to 1, and it's found by halving a range. Nothing on
// a page has a dimension above 2, however its frames overlap, and a higher power would starve the
// small ones.
fn even_chances(scales: [F64]) -> List<F64> {
  var low = 0.0, high = 2.0
  for _ in 0..20 {
    middle = (low + high) / 2.0
    if scales.sum(scale => scale.pow(middle)) > 1.0 { low = middle } else { high = middle }
  }

  dimension = high
  scales.map(scale => scale.pow(dimension))
}

// A square part of the plane. `reach` is from its middle to a side.
pub data Crop { middle: Point = Point {}, reach: F64 = page_radius }

// The smallest square that holds all the dots.
pub fn crop_of(dots: [Dot]) -> Crop {
  first = dots.first() else return Crop {}
  var low = first.at, high = first.at
  for dot in dots {
    low = Point { x: min(low.x, dot.at.x), y: min(low.y, dot.at.y) }
    high = Point { x: max(high.x, dot.at.x), y: max(high.y, dot.at.y) }
  }

  // Frames that all lie on top of each other draw a single point, which still needs some room.
  Crop { middle: (low + high) / 2.0, reach: max(max(high.x - low.x, high.y - low.y) / 2.0, 1.0) }
}
