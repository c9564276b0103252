// Everything that's on the board at one moment.
import ../rules/fractals { Crop }
import ../rules/moves { Hop }
import ../rules/notebooks { Arrow }
import ../rules/points { Point }
import ../rules/tools { Tool }
import ./arrows
import ./colors
import ./pens { Pen }
import ./performer
import ./ring

// The board shows the page and a margin round it.
pub const crop = Crop { reach: 26.2 }

// A hop that the flea is in the middle of. `part` is how much of it is done, from 0 to 1.
pub data Flight { hop: Hop, is_new: Bool, part: F64 = 0.0 }

pub data Scene {
  tool: Tool,
  arrows: List<Arrow>,
  highlighted: Int?,  // The arrow that's pointed at.
  flea_at: Point,
  flight: Flight?,
}

pub fn draw(pen: Pen, scene: Scene) {
  ring.draw(pen)
  draw_arrows(pen, scene.arrows.filter(arrow => has_landed(arrow, scene.flight)))
  if scene.arrows.first_where(arrow => arrow.index == scene.highlighted) is some(arrow) {
    arrows.draw_arrow(pen, arrow.hop, colors.ink_of(arrow.group), 3.5)
    arrows.draw_disc(pen, arrow)
  }

  if scene.flight is some(flight) {
    draw_flight(pen, flight)
  } else if scene.tool == :probe {
    pen.circle(scene.flea_at, 2.5)
    pen.fill(colors.crimson)
    performer.draw(pen, scene.flea_at, flea_size(pen))
  }
}

fn has_landed(arrow: Arrow, flight: Flight?) -> Bool {
  not (flight is some(flying) and flying.is_new and flying.hop == arrow.hop)
}

// All the discs go on top, so that no line crosses a number.
fn draw_arrows(pen: Pen, shown: [Arrow]) {
  pen.faded(0.65, () => {
    for arrow in shown {
      arrows.draw_arrow(pen, arrow.hop, colors.ink_of(arrow.group), 1.4)
    }
  })

  for arrow in shown { arrows.draw_disc(pen, arrow) }
}

// The flea grows toward the top of its hop, as if it came nearer.
fn draw_flight(pen: Pen, flight: Flight) {
  (hop, part) = (flight.hop, flight.part)
  arrows.draw_trail(pen, hop, colors.pencil, 1.4, part: part)
  size = flea_size(pen) * (1.0 + 2.0 * part * (1.0 - part))
  faces_left = arrows.along(hop, 1.0).x < arrows.along(hop, 0.0).x
  performer.draw(pen, arrows.along(hop, part), size, faces_left: faces_left)
}

fn flea_size(pen: Pen) -> F64 { max(pen.pixels_per_step() / 11.0, 0.8) }
