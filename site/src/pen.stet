// A few shapes that the canvas has no single call for.
import browser
import math { tau }
import ./layout { Point, arrow_head }

pub type Pen = CanvasRenderingContext2D

// Wipes a canvas, makes it this many pixels each way, and returns its pen.
pub fn square_pen(canvas: HTMLCanvasElement, pixels: Int) -> Pen? {
  canvas.width = pixels
  canvas.height = pixels
  canvas.get_context("2d")
}

pub fn disc(pen: Pen, at: Point, radius: F64, color: Str) {
  pen.fill_style = color
  pen.begin_path()
  pen.arc(at.x, at.y, radius, 0, tau)
  pen.fill()
}

pub fn ring(pen: Pen, at: Point, radius: F64, color: Str, width: F64) {
  pen.begin_path()
  pen.arc(at.x, at.y, radius, 0, tau)
  stroke(pen, color, width)
}

pub fn line(pen: Pen, points: [Point], color: Str, width: F64) {
  trace_path(pen, points)
  stroke(pen, color, width)
}

pub fn polygon(pen: Pen, points: [Point], color: Str) {
  trace_path(pen, points)
  pen.fill_style = color
  pen.fill()
}

pub fn arrow(pen: Pen, from: Point, to: Point, color: Str, width: F64) {
  line(pen, [from, to], color, width)
  line(pen, arrow_head(from, to, width * 2.2), color, width)
}

pub fn label(pen: Pen, text: Str, at: Point, size: F64, color: Str) {
  pen.font = font(size)
  pen.text_align = :center
  pen.fill_style = color

  // This centers a digit by its own height, which no baseline does in every font.
  pen.fill_text(text, at.x, at.y + size * 0.36)
}

// How far a label would hang below the line that digits stand on.
pub fn descent(pen: Pen, text: Str, size: F64) -> F64 {
  pen.font = font(size)
  pen.measure_text(text).actual_bounding_box_descent
}

fn font(size: F64) -> Text { "700 {size}px system-ui, sans-serif" }

pub fn stroke(pen: Pen, color: Str, width: F64) {
  pen.stroke_style = color
  pen.line_width = width
  pen.line_cap = :round
  pen.line_join = :round
  pen.stroke()
}

fn trace_path(pen: Pen, points: [Point]) {
  pen.begin_path()
  for point in points { pen.line_to(point.x, point.y) }
}
