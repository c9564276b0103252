// The page itself: a round sheet of dotted paper, inside the curb of a circus ring.
import math { pi, tau }
import ../rules/moves { page_steps }
import ../rules/points { Point, page_radius }
import ./colors
import ./pens { Pen }

const curb_steps = 1.3
const stripe_count = 36

pub fn draw(pen: Pen) {
  draw_curb(pen)
  pen.circle(Point {}, page_radius * pen.pixels_per_step())
  pen.fill(colors.paper)
  draw_ruling(pen)

  // Each frame has this star too, which shows how far it's turned.
  top = Point { y: page_radius + curb_steps / 2.0 }
  pen.star(top, 1.35 * pen.pixels_per_step(), toward: pi / 2.0)
  pen.stroke(colors.night, 3.0)
  pen.fill(colors.gold)
}

fn draw_curb(pen: Pen) {
  scale = pen.pixels_per_step()
  pen.circle(Point {}, (page_radius + curb_steps) * scale)
  pen.fill(colors.crimson)
  pen.stroke(colors.gold, 1.5)
  for stripe in 0..stripe_count {
    at = points.polar(page_radius + curb_steps / 2.0, tau * F64(stripe) / F64(stripe_count))
    pen.circle(at, 0.26 * scale)
    pen.fill(colors.gold)
  }
}

fn draw_ruling(pen: Pen) {
  for end in [Point { x: page_radius }, Point { y: page_radius }] {
    pen.path([end * -1.0, end])
    pen.stroke(colors.ruling, 0.8)
  }

  for x in -page_steps..=page_steps by 2 {
    for y in -page_steps..=page_steps by 2 {
      if x * x + y * y >= page_steps * page_steps { continue }
      pen.circle(Point { x: F64(x), y: F64(y) }, max(0.08 * pen.pixels_per_step(), 0.7))
      pen.fill(colors.ruling)
    }
  }
}
