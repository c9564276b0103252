// A hop, drawn as an arc from where the flea was set down to a numbered disc where it landed.
import ../rules/moves { Hop }
import ../rules/notebooks { Arrow }
import ../rules/points { Point }
import ../rules/touches { disc_steps }
import ./colors
import ./pens { Pen }

const arc_pieces = 20

pub fn disc_pixels(pen: Pen) -> F64 { disc_steps(pen.pixels_per_step()) * pen.pixels_per_step() }

// Where the flea is, from 0 at the start of a hop to 1 at its end. The arc bows upward.
pub fn along(hop: Hop, part: F64) -> Point {
  from = points.of_spot(hop.from)
  leap = points.of_landing(hop.to) - from
  bow = leap.times(Point { y: if leap.x < 0.0 { -0.5 } else { 0.5 } })
  from + leap * part + bow * (part * (1.0 - part))
}

pub fn draw_trail(pen: Pen, hop: Hop, color: Str, pixels: F64, part: F64 = 1.0) {
  pen.path(List.filled_by(arc_pieces + 1, piece => along(hop, part * F64(piece) / F64(arc_pieces))))
  pen.stroke(color, pixels)
  pen.circle(along(hop, 0.0), 3.0)
  pen.fill(colors.paper)
  pen.stroke(color, 1.5)
}

pub fn draw_arrow(pen: Pen, hop: Hop, color: Str, pixels: F64) {
  draw_trail(pen, hop, color, pixels)

  // The head stops at the disc's edge. A hop that's hardly longer than that has no room for one.
  length = along(hop, 0.0).distance_to(along(hop, 1.0)) * pen.pixels_per_step()
  if length < disc_pixels(pen) + 12.0 { return }
  tip = along(hop, 1.0 - disc_pixels(pen) / length)
  back = along(hop, 1.0 - (disc_pixels(pen) + 9.0) / length) - tip
  pen.path([
    tip + back.times(Point { x: 1.0, y: 0.45 }),
    tip,
    tip + back.times(Point { x: 1.0, y: -0.45 }),
  ])
  pen.fill(color)
}

pub fn draw_disc(pen: Pen, arrow: Arrow) {
  landing = points.of_landing(arrow.hop.to)
  pen.circle(landing, disc_pixels(pen))
  pen.fill(colors.ink_of(arrow.group))
  pen.stroke(colors.paper, 1.2)
  pen.label("{arrow.index + 1}", landing, disc_pixels(pen) * 1.1, "white")
}
