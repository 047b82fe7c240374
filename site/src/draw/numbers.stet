// The turn numbers along a preview. They're laid out in pixels, so that a phone's are as legible as
// any, and each is moved aside until it's clear of the others.
import browser
import math { tau }
import ../rules/forecast { Forecast }
import ../rules/hex { Hex }
import ./paths { halfway }
import ./plane { Camera, Point, caption_height, middle, polar }
import ./shapes { Pen, add_segment, disc, ink }

// `half` is half of its width and of its height.
pub data Patch { center: Point, half: Point }

fn Patch.overlaps(self, other: Patch) -> Bool {
  (gap, reach) = (other.center - @center, @half + other.half)
  gap.x.abs() < reach.x + 1.0 and gap.y.abs() < reach.y + 1.0
}

// `anchor` is the middle of the cell that the star is on after the turns in `text`.
pub data Label { text: Text, anchor: Point, patch: Patch }

// A run of turns that all end on one cell.
data Visit { cell: Hex, first: Int, last: Int }

fn visits_of(ahead: Forecast) -> List<Visit> {
  var visits = List<Visit>()
  for i, cell in ahead.stops {
    turn = ahead.end.turn - ahead.stops.size + 1 + i
    if visits.last()?.cell == cell {
      visits[visits.size - 1].last = turn
    } else {
      visits.push(Visit { cell, first: turn, last: turn })
    }
  }

  visits
}

fn font_size(camera: Camera) -> F64 { (camera.zoom * 0.22).clamp(11.0, 15.0) }

// No label covers the star, its path, a catch or any of `landmarks`.
pub fn lay_out_turns(ahead: Forecast, landmarks: [Hex], camera: Camera) -> List<Label> {
  var taken =
    (landmarks + ahead.meals + [ahead.path[0]]).map(cell => patch_on(middle(cell), 0.26, camera))
  for i in 1..ahead.path.size {
    (from, to) = (middle(ahead.path[i - 1]), middle(ahead.path[i]))
    taken.append([halfway(from, to - from), to].map(point => patch_on(point, 0.1, camera)))
  }

  (visits, font) = (visits_of(ahead), font_size(camera))
  var labels = List<Label>(), came_from = ahead.path[0]
  for i, visit in visits {
    text = if visit.first == visit.last { "{visit.first}" } else { "{visit.first}–{visit.last}" }
    half = Point { x: 0.29 * F64(text.char_count()) + 0.3, y: 0.62 } * font
    anchor = camera.to_screen(middle(visit.cell))

    // Like the path, the numbers keep to the right, so the way out has one side and the way back
    // has the other.
    arriving = middle(visit.cell) - middle(came_from)
    onward = middle(visits.get(i + 1)?.cell else visit.cell) - middle(came_from)
    side = if onward == Point {} { arriving.angle() } else { onward.angle() + tau / 4.0 }
    patch = find_room(anchor, half, side, taken, camera.size)
    taken.push(patch)
    labels.push(Label { text, anchor, patch })
    came_from = visit.cell
  }

  labels
}

fn patch_on(point: Point, radius: F64, camera: Camera) -> Patch {
  Patch { center: camera.to_screen(point), half: Point { x: radius, y: radius } * camera.zoom }
}

// Looks ever further from `anchor`, and at each distance ever further round from the angle `side`.
fn find_room(anchor: Point, half: Point, side: F64, taken: [Patch], screen: Point) -> Patch {
  for steps in 1..=30 {
    for sixteenths in [0, 1, -1, 2, -2, 3, -3, 4, -4, 5, -5, 6, -6, 7, -7, 8] {
      way = polar(side + F64(sixteenths) * tau / 16.0, 1.0)
      to_edge = min(half.x / way.x.abs(), half.y / way.y.abs())
      patch = Patch { center: anchor + way * (to_edge + F64(steps) * half.y), half }
      is_in_view = half.x <= patch.center.x <= screen.x - half.x
        and half.y <= patch.center.y <= screen.y - caption_height - half.y
      if is_in_view and not taken.any(other => other.overlaps(patch)) { return patch }
    }
  }

  // The window is too small to have room anywhere.
  Patch { center: anchor, half }
}

pub fn draw_turns(pen: Pen, labels: [Label], camera: Camera) {
  corner = camera.from_screen(Point {})
  pen.save()
  pen.translate(corner.x, corner.y)
  pen.scale(1.0 / camera.zoom, 1.0 / camera.zoom)
  for label in labels {
    pen.begin_path()
    add_segment(pen, label.anchor, label.patch.center)
    ink(pen, 3.0, "rgb(4 22 44 / 0.6)")
    ink(pen, 1.2, "#8ff3ff")
    disc(pen, label.anchor, font_size(camera) * 0.22, "#8ff3ff")
  }

  pen.font = "600 {font_size(camera)}px system-ui, sans-serif"
  pen.text_align = :center
  pen.text_baseline = :middle
  for label in labels {
    (center, half) = (label.patch.center, label.patch.half)
    pen.begin_path()
    pen.round_rect(center.x - half.x, center.y - half.y, 2.0 * half.x, 2.0 * half.y, 4.0)
    pen.fill_style = "#04162c"
    pen.fill()
    ink(pen, 1.0, "#8ff3ff")
    pen.fill_style = "#ffffff"
    pen.fill_text(label.text, center.x, center.y + 0.5, 2.0 * half.x - 3.0)
  }

  pen.restore()
}
