// The rules' whole numbers as floats, for drawing and for the pointer. Points are in steps from
// the middle of the page, with y pointing up.
import ./moves { Landing, Move, Spot, grains_per_step, grains_per_tick, page_steps, ticks_per_step }

pub data Point { x: F64 = 0.0, y: F64 = 0.0 }
pub Point is vector

pub const page_radius = F64(page_steps)

pub fn Point.length(self) -> F64 { @x.hypot(@y) }
pub fn Point.distance_to(self, other: Point) -> F64 { (other - self).length() }
pub fn Point.angle(self) -> F64 { @y.atan2(@x) }

pub fn polar(length: F64, angle: F64) -> Point { Point { x: angle.cos(), y: angle.sin() } * length }

// As complex numbers, multiplying by a point turns by its angle and scales by its length.
pub fn Point.times(self, factor: Point) -> Point {
  Point { x: @x * factor.x - @y * factor.y, y: @x * factor.y + @y * factor.x }
}

pub fn Point.over(self, divisor: Point) -> Point {
  @times(Point { x: divisor.x, y: -divisor.y }) / (divisor.x * divisor.x + divisor.y * divisor.y)
}

pub fn of_spot(spot: Spot) -> Point {
  Point { x: F64(spot.x), y: F64(spot.y) } / F64(ticks_per_step)
}

pub fn of_landing(landing: Landing) -> Point {
  Point { x: F64(landing.x), y: F64(landing.y) } / F64(grains_per_step)
}

// A move that works on any point, and not just on the spots where the flea can be set down.
pub data Motion { middle: Point, factor: Point, is_flipped: Bool }

pub fn motion_of(move: Move) -> Motion {
  stride = move.stride()
  Motion {
    middle: Point { x: F64(move.x), y: F64(move.y) },
    factor: Point { x: F64(stride.x), y: F64(stride.y) } / F64(grains_per_tick),
    is_flipped: move.is_flipped,
  }
}

pub fn Motion.apply(self, point: Point) -> Point {
  facing = if @is_flipped { Point { x: -point.x, y: point.y } } else { point }
  @middle + facing.times(@factor)
}

// The one point that stays put, and that everything else is drawn toward.
pub fn Motion.fixed_point(self) -> Point {
  if not @is_flipped { return @middle.over(Point { x: 1.0 } - @factor) }

  // Made twice, a flipped move has the same fixed point, and neither flips nor turns the page.
  @apply(@middle) / (1.0 - @factor.length().powi(2))
}

// The spot for a point, which is on the page's edge if the point is beyond it.
pub fn nearest_spot(point: Point) -> Spot {
  ticks = point * (F64(ticks_per_step) * page_radius / max(point.length(), page_radius))

  // Rounding to the nearest tick could cross the edge, and rounding inward can't.
  rounded = Spot.at(ticks.x.round().to_int_clamped(), ticks.y.round().to_int_clamped())
  rounded else Spot.at(ticks.x.to_int_clamped(), ticks.y.to_int_clamped()) else panic("it's inside")
}
