// The canvas on which the game is played.
import browser
import ../game
import ../pictures/pens { Pen }
import ../pictures/scenes { Scene }
import ../probing
import ../rules/points { Point }

pub view Board() {
  var pointer: Point? = none
  var resize_count = 0

  live scene = Scene {
    hops: game.flea.hops,
    flea_at: points.of_spot(@pointer.map(at => points.nearest_spot(at)) else probing.spot),
    flight: probing.flight,
  }

  task paint {
    restart on @scene, @resize_count

    await next_draw()
    canvas = document.element("canvas#board")
    if Pen.on(canvas, scenes.crop) is some(pen) { scenes.draw(pen, @scene) }
  }

  <canvas
    id="board"
    role="img"
    aria-label="The page, with {game.flea.hops.size.with_noun("hop", "hops")} on it"
    on.mount={ResizeObserver(_ => @resize_count += 1).observe(element)}
    on.pointermove={@pointer = point_under(event)}
    on.pointerleave={@pointer = none}
    on.click={probing.hop_from(point_under(event))}
  ></canvas>
}

fn point_under(event: PointerEvent) -> Point {
  Point { x: event.x - event.width / 2.0, y: event.height / 2.0 - event.y }
    * (2.0 * scenes.crop.reach / event.width)
}
