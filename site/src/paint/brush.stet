// Small strokes that the painters share. They all work in the fairground's millimeters.
import browser
import math { tau }
import ../rules/spot { Point }

pub type Pen = CanvasRenderingContext2D

// style.css has the first three too, since a style sheet can't read them from here.
pub const ink: Literal = "#1a0f24"
pub const cream: Literal = "#fff6e0"
pub const gold: Literal = "#ffc93c"
pub const red: Literal = "#ff3b4e"

// One of those colors, with what's under it showing through.
pub fn thinned(color: Str, opacity: F64) -> Text {
  channels = [1, 3, 5].map(at => {
    "{color[at..at + 2].parse_digits(16) else panic("a color is six hex digits")}"
  })

  "rgb({channels.join(" ")} / {opacity})"
}

pub fn circle(pen: Pen, center: Point, radius: F64) {
  pen.begin_path()
  pen.arc(center.x, center.y, radius, 0, tau)
}

pub fn disc(pen: Pen, center: Point, radius: F64, color: Str) {
  circle(pen, center, radius)
  pen.fill_style = color
  pen.fill()
}

pub fn hoop(pen: Pen, center: Point, radius: F64, color: Str, width: F64) {
  circle(pen, center, radius)
  stroke(pen, color, width)
}

// Strokes the path that the pen holds.
pub fn stroke(pen: Pen, color: Str, width: F64) {
  pen.stroke_style = color
  pen.line_width = width
  pen.stroke()
}

// Fills every other one of a disc's `2 * count` slices.
pub fn stripes(pen: Pen, center: Point, radius: F64, count: Int, color: Str) {
  slice = tau / F64(count)
  pen.begin_path()
  for i in 0..count {
    pen.move_to(center.x, center.y)
    pen.arc(center.x, center.y, radius, F64(i) * slice, (F64(i) + 0.5) * slice)
  }

  pen.fill_style = color
  pen.fill()
}

pub fn polar(radius: F64, angle: F64) -> Point { Point { x: angle.cos(), y: angle.sin() } * radius }

pub fn bearing(point: Point) -> F64 { point.y.atan2(point.x) }

// Paints with the origin moved to `center` and the axes turned by `angle`.
pub fn placed(pen: Pen, center: Point, angle: F64, paint: fn()) {
  pen.save()
  pen.translate(center.x, center.y)
  pen.rotate(angle)
  paint()
  pen.restore()
}

pub fn faded(pen: Pen, opacity: F64, paint: fn()) {
  pen.save()
  pen.global_alpha = pen.global_alpha * opacity
  paint()
  pen.restore()
}

pub fn dashed(pen: Pen, dash: F64, paint: fn()) {
  pen.save()
  pen.set_line_dash([dash, 230.0])
  paint()
  pen.restore()
}

// The words have a dark edge, so that they can be read over anything.
pub fn label(pen: Pen, center: Point, text: Str, color: Str, size: F64 = 520.0) {
  pen.font = "700 {size}px system-ui, sans-serif"
  pen.text_align = :center
  pen.text_baseline = :middle
  pen.stroke_style = ink
  pen.line_width = size * 0.3
  pen.stroke_text(text, center.x, center.y)
  pen.fill_style = color
  pen.fill_text(text, center.x, center.y)
}
