// Everything that's on the board at one moment.
import ../rules/fractals { Crop }
import ../rules/moves { Hop }
import ../rules/points { Point }
import ./arrows
import ./colors
import ./pens { Pen }
import ./performer
import ./ring

// The board shows the page and a margin round it.
pub const crop = Crop { reach: 26.2 }

pub data Scene {
  hops: List<Hop>,
  flea_at: Point,
  flight: F64?,  // How much of the latest hop is done, while the flea is in the air.
}

pub fn draw(pen: Pen, scene: Scene) {
  ring.draw(pen)
  landed = if scene.flight is none { scene.hops.size } else { max(scene.hops.size - 1, 0) }
  for hop in scene.hops[..landed] {
    pen.faded(0.6, () => arrows.draw_arrow(pen, hop, colors.pencil, 1.4))
  }

  for index, hop in scene.hops[..landed] {
    arrows.draw_disc(pen, hop, "{index + 1}", colors.pencil)
  }

  draw_flea(pen, scene)
}

fn draw_flea(pen: Pen, scene: Scene) {
  size = max(pen.pixels_per_step() / 11.0, 0.8)
  if scene.flight is some(part) and scene.hops.last() is some(hop) {
    arrows.draw_trail(pen, hop, colors.pencil, 1.4, part: part)
    faces_left = arrows.along(hop, 1.0).x < arrows.along(hop, 0.0).x
    performer.draw(
      pen,
      arrows.along(hop, part),
      size * (1.0 + 2.0 * part * (1.0 - part)),
      faces_left: faces_left,
    )
    return
  }

  pen.circle(scene.flea_at, 2.5)
  pen.fill(colors.crimson)
  performer.draw(pen, scene.flea_at, size)
}
