// Plain shapes on a canvas. Places and sizes are in the page's pixels.
import browser
import math { tau }
import ./geometry { Vector }

pub type Pen = CanvasRenderingContext2D

pub fn white(opacity: F64) -> Text { "rgb(255 255 255 / {opacity.to_fixed(3)})" }

// The rival's color, which nothing else on the course has.
pub fn pink(opacity: F64) -> Text { "rgb(255 70 200 / {opacity.to_fixed(3)})" }

pub fn disc(pen: Pen, at: Vector, radius: F64, color: Str) {
  pen.begin_path()
  pen.arc(at.x, at.y, radius, 0, tau)
  pen.fill_style = color
  pen.fill()
}

pub fn ring(pen: Pen, at: Vector, radius: F64, color: Str, width: F64, dashes: [F64] = []) {
  pen.begin_path()
  pen.arc(at.x, at.y, radius, 0, tau)
  stroke(pen, color, width, dashes)
}

pub fn line(pen: Pen, points: [Vector], color: Str, width: F64, dashes: [F64] = []) {
  join(pen, points)
  stroke(pen, color, width, dashes)
}

pub fn polygon(pen: Pen, points: [Vector], color: Str) {
  join(pen, points)
  pen.fill_style = color
  pen.fill()
}

// Makes a square picture from each pixel's red, green, blue and opacity. It's a bitmap, since a
// canvas is wiped when the browser resets its graphics.
pub fn picture_of(bytes: [u8], side: Int) -> ImageBitmap {
  await window.create_image_bitmap(ImageData(Uint8ClampedArray(bytes), side))
}

fn join(pen: Pen, points: [Vector]) {
  pen.begin_path()
  for point in points { pen.line_to(point.x, point.y) }
}

fn stroke(pen: Pen, color: Str, width: F64, dashes: [F64]) {
  pen.stroke_style = color
  pen.line_width = width
  pen.line_cap = :round
  pen.line_join = :round
  pen.set_line_dash(dashes)
  pen.stroke()
}
