// Numbers as the player reads them.
import ../rules/moves { Hop }
import ../rules/points { Point }

// A number of steps, to a tenth, with no ".0" and a real minus sign.
pub fn steps(count: F64) -> Text {
  tenths = (count.abs() * 10.0).round().to_int_clamped()
  sign = if count < 0.0 and tenths > 0 { "−" } else { "" }
  if tenths % 10 == 0 { "{sign}{tenths / 10}" } else { "{sign}{tenths / 10}.{tenths % 10}" }
}

pub fn place(point: Point) -> Text { "({steps(point.x)}, {steps(point.y)})" }

pub fn hop(leap: Hop) -> Text {
  "from {place(points.of_spot(leap.from))} to {place(points.of_landing(leap.to))}"
}

expect place(Point { x: -3.26, y: 12.0 }) == "(−3.3, 12)"
expect place(Point { x: -0.04, y: 0.5 }) == "(0, 0.5)"
