// A fractal that builds up as `hops` grows.
import browser
import ../pictures/pens { Pen }
import ../pictures/portraits { Portrait }

// The dots are painted once and left, and the flea is redrawn on a clear canvas over them.
pub view Easel(portrait: Frozen<Portrait>, hops: F64, label: Str) {
  var dots_canvas: HTMLCanvasElement? = none
  var flea_canvas: HTMLCanvasElement? = none
  var dots_pen: Pen? = none
  var painted = 0
  var resize_count = 0

  fn start_afresh() {
    @dots_pen = none
    @painted = 0
    @resize_count += 1
  }

  task paint {
    restart on hops, @resize_count

    await next_draw()
    if @dots_pen is none { @dots_pen = Pen.on(@dots_canvas else return, portrait.crop) }
    landed = hops.to_int_clamped(@painted, portrait.dots.size)
    portraits.draw_dots(@dots_pen else return, portrait, @painted, landed)
    @painted = landed
    flea_pen = Pen.on(@flea_canvas else return, portrait.crop) else return
    portraits.draw_flea(flea_pen, portrait, hops)
  }

  <div class="easel" role="img" aria-label={label}>
    <canvas
      class="dots"
      on.mount={
        @dots_canvas = element
        ResizeObserver(_ => start_afresh()).observe(element)
      }
    ></canvas>
    <canvas on.mount={@flea_canvas = element}></canvas>
  </div>
}
