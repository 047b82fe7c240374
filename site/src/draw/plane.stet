// Where things are in the picture. Neighboring cells are one unit apart, and y points down.
import math { tau }
import ../rules/hex { Hex }
import ../rules/reef { Reef }

pub const sixth = tau / 6.0
pub const row_height = 0.75.sqrt()

pub data Point { x: F64 = 0.0, y: F64 = 0.0 }
pub Point is vector

pub fn Point.length(self) -> F64 { @x.hypot(@y) }
pub fn Point.angle(self) -> F64 { @y.atan2(@x) }
pub fn Point.toward(self, other: Point, part: F64) -> Point { self + (other - self) * part }

pub fn polar(angle: F64, length: F64) -> Point {
  Point { x: angle.cos() * length, y: angle.sin() * length }
}

pub fn middle(cell: Hex) -> Point {
  Point { x: F64(cell.q) + F64(cell.r) / 2.0, y: F64(cell.r) * row_height }
}

// `focus` is shown at the center of a screen of this `size`, with `zoom` pixels to a unit.
pub type Camera { pub readonly focus: Point, pub readonly zoom: F64, pub readonly size: Point }
  // Whatever is sized in pixels is divided by the zoom, and a canvas throws if that's infinite.
  claim @zoom > 0.0

// The caption may cover this many pixels at the foot of the stage.
pub const caption_height = 48.0

// Shows all of a reef's water, and a rim of its coral. There's no camera for a screen with no area.
pub fn Camera.new(reef: Reef, size: Point, rim: Point = Point { x: 1.1, y: 1.4 }) -> Camera? {
  var low = middle(reef.start), high = low
  for cell in reef.water {
    point = middle(cell)
    low = Point { x: min(low.x, point.x), y: min(low.y, point.y) }
    high = Point { x: max(high.x, point.x), y: max(high.y, point.y) }
  }

  span = high - low + rim * 2.0
  zoom = min(size.x / span.x, size.y / span.y)
  if zoom > 0.0 { Camera { focus: low.toward(high, 0.5), zoom, size } } else { none }
}

// On the stage, the water stays above the caption.
pub fn Camera.for_stage(reef: Reef, size: Point) -> Camera? {
  if size.y <= caption_height { return Camera(reef, size) }
  above = try Camera(reef, size - Point { y: caption_height }, rim: Point { x: 1.1, y: 0.8 })
  Camera { ..above, focus: above.from_screen(size / 2.0), size }
}

pub fn Camera.to_screen(self, point: Point) -> Point { (point - @focus) * @zoom + @size / 2.0 }
pub fn Camera.from_screen(self, pixel: Point) -> Point { (pixel - @size / 2.0) / @zoom + @focus }

// Whether any of a cell that's centered here could be in view.
pub fn Camera.shows(self, point: Point) -> Bool {
  (offset, half) = (point - @focus, @size / (2.0 * @zoom))
  offset.x.abs() < half.x + 1.0 and offset.y.abs() < half.y + 1.0
}
