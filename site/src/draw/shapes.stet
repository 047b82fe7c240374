// The few shapes that everything else is drawn with.
import browser
import math { tau }
import ./plane { Camera, Point, polar, sixth }

pub type Pen = CanvasRenderingContext2D

// Wipes a canvas, and gives a pen that draws on it in the reef's units.
pub fn fresh_pen(canvas: HTMLCanvasElement, camera: Camera) -> Pen? {
  // Sharper than this costs a phone more than it shows.
  ratio = min(window.device_pixel_ratio, 2.0)
  width = (camera.size.x * ratio).round().to_int_clamped(1, 16_000)
  height = (camera.size.y * ratio).round().to_int_clamped(1, 16_000)
  if canvas.width != width { canvas.width = width }
  if canvas.height != height { canvas.height = height }

  pen = try canvas.get_context("2d")
  pen.reset_transform()
  pen.clear_rect(0, 0, width, height)
  origin = camera.to_screen(Point {}) * ratio
  pen.set_transform(camera.zoom * ratio, 0, 0, camera.zoom * ratio, origin.x, origin.y)
  pen.line_cap = :round
  pen.line_join = :round
  pen
}

pub fn disc(pen: Pen, center: Point, radius: F64, color: Str) {
  pen.begin_path()
  pen.arc(center.x, center.y, radius, 0, tau)
  pen.fill_style = color
  pen.fill()
}

pub fn ring(pen: Pen, center: Point, radius: F64, width: F64, color: Str) {
  pen.begin_path()
  pen.arc(center.x, center.y, radius, 0, tau)
  ink(pen, width, color)
}

// A soft light, whose color is written as in "255 200 90".
pub fn glow(pen: Pen, center: Point, radius: F64, rgb: Str, strength: F64) {
  light = pen.create_radial_gradient(center.x, center.y, 0, center.x, center.y, radius)
  light.add_color_stop(0, "rgb({rgb} / {strength})")
  light.add_color_stop(0.5, "rgb({rgb} / {strength * 0.35})")
  light.add_color_stop(1, "rgb({rgb} / 0)")
  pen.fill_style = light
  pen.fill_rect(center.x - radius, center.y - radius, radius * 2.0, radius * 2.0)
}

// Strokes the pen's path.
pub fn ink(pen: Pen, width: F64, color: Str) {
  pen.line_width = width
  pen.stroke_style = color
  pen.stroke()
}

pub fn add_segment(pen: Pen, from: Point, to: Point) {
  pen.move_to(from.x, from.y)
  pen.line_to(to.x, to.y)
}

// Starts a path around a hexagon. At a `scale` of 1, it's a whole cell.
pub fn trace_hexagon(pen: Pen, center: Point, scale: F64) {
  pen.begin_path()
  for i in 0..6 {
    corner = center + polar((F64(i) + 0.5) * sixth, scale / 3.0.sqrt())
    pen.line_to(corner.x, corner.y)
  }

  pen.close_path()
}

pub fn trace_line(pen: Pen, points: [Point]) {
  pen.begin_path()
  for point in points { pen.line_to(point.x, point.y) }
}
