// Short ways to make the marks that every picture here is built from.
import browser
import math { tau }

import ./vector { Vector }

pub type Pen = CanvasRenderingContext2D

// A canvas that isn't on the page, with `sharpness` pixels to each unit that's drawn.
pub fn spare_canvas(width: F64, height: F64, sharpness: F64) -> Pen {
  canvas = document.create_element("canvas")
  canvas.width = (width * sharpness).to_int_clamped(1, 4096)
  canvas.height = (height * sharpness).to_int_clamped(1, 4096)
  pen = canvas.get_context("2d") else panic("a new canvas has a 2D context")
  pen.scale(sharpness, sharpness)
  pen
}

// A browser may lose a canvas, as when its GPU is reset, and it then restores it blank. Every
// canvas is repainted through this, which listens for as long as the caller's task or element
// lasts.
pub fn when_wiped(canvas: HTMLCanvasElement, repaint: later nonblocking fn()) {
  canvas.on_contextrestored(_ => repaint())
}

pub fn keep_painted(canvas: HTMLCanvasElement, paint: later nonblocking fn(Pen)) {
  pen = canvas.get_context("2d") else return
  paint(pen)
  when_wiped(canvas, () => paint(pen))
}

pub fn fill(pen: Pen, color: Str) {
  pen.fill_style = color
  pen.fill()
}

pub fn stroke(pen: Pen, color: Str, width: F64) {
  pen.stroke_style = color
  pen.line_width = width
  pen.line_cap = :round
  pen.line_join = :round
  pen.stroke()
}

pub fn block(pen: Pen, x: F64, y: F64, width: F64, height: F64, color: Str) {
  pen.fill_style = color
  pen.fill_rect(x, y, width, height)
}

pub fn disc(pen: Pen, x: F64, y: F64, radius: F64, color: Str) {
  pen.begin_path()
  pen.arc(x, y, radius, 0, tau)
  fill(pen, color)
}

pub fn path(pen: Pen, corners: [Vector]) {
  pen.begin_path()
  for corner in corners { pen.line_to(corner.x, corner.y) }
}

pub fn polygon(pen: Pen, corners: [Vector], color: Str) {
  path(pen, corners)
  fill(pen, color)
}

pub fn line(pen: Pen, from: Vector, to: Vector, color: Str, width: F64) {
  path(pen, [from, to])
  stroke(pen, color, width)
}

// A shape that's pointed at both ends, such as a leaf or an eye.
pub fn almond(pen: Pen, from: Vector, to: Vector, girth: F64, color: Str) {
  (middle, side) = (from.toward(to, 0.5), (to - from).turned().unit() * girth)
  pen.begin_path()
  pen.move_to(from.x, from.y)
  pen.quadratic_curve_to(middle.x + side.x, middle.y + side.y, to.x, to.y)
  pen.quadratic_curve_to(middle.x - side.x, middle.y - side.y, from.x, from.y)
  fill(pen, color)
}

// Sets the pen to fill with colors that blend evenly from one point to another.
pub fn blend(pen: Pen, from: Vector, to: Vector, colors: [Str]) {
  gradient = pen.create_linear_gradient(from.x, from.y, to.x, to.y)
  for at, color in colors {
    gradient.add_color_stop(F64(at) / F64(colors.size - 1), color)
  }

  pen.fill_style = gradient
}

pub fn placed(pen: Pen, origin: Vector, angle: F64, scale: F64, draw: fn()) {
  pen.save()
  pen.translate(origin.x, origin.y)
  pen.rotate(angle)
  pen.scale(scale, scale)
  draw()
  pen.restore()
}
