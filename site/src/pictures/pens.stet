// A canvas's pen, which takes positions in the page's steps and sizes in the screen's pixels.
import browser
import math { tau }
import ../rules/fractals { Crop, Dot }
import ../rules/points { Point }

pub data Pen { context: CanvasRenderingContext2D, width: F64, crop: Crop }

// Wipes a square canvas, and gives it a pixel for each of the screen's.
pub fn Pen.on(canvas: HTMLCanvasElement, crop: Crop) -> Pen? {
  width = F64(canvas.client_width)
  if width == 0.0 { return none }
  pixels = (width * window.device_pixel_ratio).round()
  canvas.width = pixels.to_int_clamped()
  canvas.height = pixels.to_int_clamped()

  context = try canvas.get_context("2d")
  context.scale(pixels / width, pixels / width)
  context.line_cap = :round
  context.line_join = :round
  Pen { context, width, crop }
}

pub fn Pen.pixels_per_step(self) -> F64 { @width / (2.0 * @crop.reach) }

pub fn Pen.pixel(self, at: Point) -> Point {
  offset = (at - @crop.middle) * @pixels_per_step()
  Point { x: @width / 2.0 + offset.x, y: @width / 2.0 - offset.y }
}

// These three begin a shape, and `fill` or `stroke` then paints it.
pub fn Pen.circle(self, middle: Point, pixels: F64) {
  @context.begin_path()
  @context.arc(@pixel(middle).x, @pixel(middle).y, pixels, 0, tau)
}

pub fn Pen.path(self, corners: [Point]) {
  @context.begin_path()
  for corner in corners { @context.line_to(@pixel(corner).x, @pixel(corner).y) }
}

pub fn Pen.star(self, middle: Point, pixels: F64, toward: F64) {
  @path(List.filled_by(11, corner => {
    reach = (if corner % 2 == 0 { pixels } else { pixels * 0.45 }) / @pixels_per_step()
    middle + points.polar(reach, toward + tau * F64(corner) / 10.0)
  }))
}

pub fn Pen.fill(self, color: Str) {
  @context.fill_style = color
  @context.fill()
}

pub fn Pen.stroke(self, color: Str, pixels: F64, dashes: [F64] = []) {
  @context.stroke_style = color
  @context.line_width = pixels
  @context.set_line_dash(dashes)
  @context.stroke()
}

pub fn Pen.label(self, text: Str, at: Point, pixels: F64, color: Str) {
  @context.font = "700 {pixels}px system-ui, sans-serif"
  @context.text_align = :center
  @context.text_baseline = :middle
  @context.fill_style = color
  @context.fill_text(text, @pixel(at).x, @pixel(at).y + 0.5)
}

// Paints each dot in the color of its move. Changing color is slow, so it takes a move at a time.
pub fn Pen.speckle(self, dots: [Dot], colors: [Literal], pixels: F64) {
  for move, color in colors {
    @context.fill_style = color
    for dot in dots {
      if dot.move != move { continue }
      at = @pixel(dot.at)
      @context.fill_rect(at.x - pixels / 2.0, at.y - pixels / 2.0, pixels, pixels)
    }
  }
}

pub fn Pen.faded(self, opacity: F64, draw: fn()) {
  @context.save()
  @context.global_alpha *= opacity
  draw()
  @context.restore()
}
