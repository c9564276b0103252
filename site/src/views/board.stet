// The canvas on which the game is played.
import browser
import ../game
import ../hand
import ../keys
import ../pictures/pens { Pen }
import ../pictures/scenes { Overlay, Scene }
import ../probing
import ../sorting

pub view Board() {
  var resize_count = 0

  live overlay: Overlay = match game.tool {
    :probe => :probing(hand.flea_at)
    :sort => :sorting(sorting.highlighted)
    :fit => :fitting(game.notebook.frames, game.group)
  }

  live scene = Scene { arrows: game.arrows, overlay: @overlay, flight: probing.flight }

  task paint {
    restart on @scene, @resize_count

    await next_draw()
    canvas = document.element("canvas#board")
    if Pen.on(canvas, scenes.crop) is some(pen) { scenes.draw(pen, @scene) }
  }

  <canvas
    id="board"
    role="application"
    tabindex="0"
    aria-label="The page, with {game.hops.size.with_noun("hop", "hops")} on it"
    on.mount={ResizeObserver(_ => @resize_count += 1).observe(element)}
    data-tool={game.tool.name}
    class.grabbable={hand.can_grab}
    on.keydown={keys.press_on_board(event)}
    on.pointerdown={hand.press(event)}
    on.pointermove={hand.move(event)}
    on.pointerup={hand.lift(event)}
    on.pointercancel={hand.cancel(event)}
    on.pointerleave={hand.leave()}
  ></canvas>
}
