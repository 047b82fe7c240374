// Where the star has been, and where it could go.
import browser
import ../rules/forecast { Forecast }
import ../rules/voyage { Voyage }
import ./frame { Frame }
import ./plane { Point, middle, polar, sixth }
import ./shapes { Pen, add_segment, disc, ink, ring, trace_hexagon, trace_line }

// Starts a flowing path through these points. It keeps a little to the right of them, so that the
// way out doesn't hide the way back.
fn trace_route(pen: Pen, points: [Point]) {
  pen.begin_path()
  pen.move_to(points[0].x, points[0].y)
  var here = points[0], last_step = Point {}
  for i, corner in points {
    step = (points.get(i + 1) else corner) - corner
    next = halfway(corner, step)

    // A sharper turn needs longer handles, or it would cut its corner's cell out.
    handle = 0.33 + 0.024 * (step - last_step).length().powi(4)
    (leaving, arriving) = (here + last_step * handle, next - step * handle)
    pen.bezier_curve_to(leaving.x, leaving.y, arriving.x, arriving.y, next.x, next.y)
    here = next
    last_step = step
  }
}

// Where a route passes the middle of one step.
pub fn halfway(corner: Point, step: Point) -> Point {
  corner + step / 2.0 + Point { x: -step.y, y: step.x } * 0.12
}

pub fn draw_wake(pen: Pen, voyage: Voyage, frame: Frame) {
  var points: List<Point> = [middle(voyage.reef.start)]
  for turn in voyage.turns[..frame.turn.after.turn] {
    points.append(turn.passage.cells[1..].map(middle))
  }

  points.push(frame.body())
  trace_route(pen, points)
  ink(pen, 0.2, "rgb(255 200 110 / 0.08)")
  ink(pen, 0.035, "rgb(255 200 110 / 0.5)")
}

// A faint line for a twitch that isn't being aimed, with a dot where it would end.
pub fn draw_choice(pen: Pen, ahead: Forecast) {
  trace_route(pen, ahead.path.map(middle))
  ink(pen, 0.02, "rgb(190 240 255 / 0.2)")
  disc(pen, middle(ahead.end.at), 0.065, "rgb(190 240 255 / 0.6)")
}

pub fn shade_landing(pen: Pen, ahead: Forecast) {
  trace_hexagon(pen, middle(ahead.end.at), 0.8)
  pen.fill_style = "rgb(6 30 52 / 0.45)"
  pen.fill()
}

// Marks the cell where the star will come to rest, and the coral that it will bump on the way.
fn draw_landing(pen: Pen, ahead: Forecast) {
  trace_hexagon(pen, middle(ahead.end.at), 0.8)
  ink(pen, 0.1, "rgb(4 22 44 / 0.55)")
  ink(pen, 0.05, "#8ff3ff")
  for coral in ahead.corals {
    trace_hexagon(pen, middle(coral), 0.96)
    ink(pen, 0.05, "#ffd5df")
  }
}

// `pixel` is the width of one of the screen's.
pub fn draw_course(pen: Pen, ahead: Forecast, pixel: F64, seconds: F64) {
  draw_landing(pen, ahead)
  trace_route(pen, ahead.path.map(middle))
  ink(pen, 0.13, "rgb(4 22 44 / 0.55)")

  // The dashes crawl the way that the star will swim.
  pen.set_line_dash([0.1, 0.12])
  pen.line_dash_offset = -seconds * 0.5
  ink(pen, 0.055, "#ffffff")
  pen.set_line_dash(List<F64>())

  for meal in ahead.meals { ring(pen, middle(meal), 0.32, 0.05, "#c8ff8c") }
  for i in 1..ahead.path.size {
    draw_arrowhead(pen, middle(ahead.path[i - 1]), middle(ahead.path[i]), max(0.12, 4.0 * pixel))
  }
}

fn draw_arrowhead(pen: Pen, from: Point, to: Point, size: F64) {
  (center, angle) = (halfway(from, to - from), (to - from).angle())
  trace_line(pen, [0.0, 2.4, -2.4].map(turn => center + polar(angle + turn, size)))
  pen.close_path()
  ink(pen, size * 0.4, "rgb(4 22 44 / 0.8)")
  pen.fill_style = "#ffffff"
  pen.fill()
}

// Sparks fly from the coral that stops the star.
pub fn draw_bump(pen: Pen, frame: Frame) {
  coral = frame.turn.passage.coral else return
  if not 0.6 < frame.part < 1.0 { return }
  age = (frame.part - 0.6) / 0.4
  contact = middle(frame.turn.after.at).toward(middle(coral), 0.6)
  pen.begin_path()
  for spark in 0..12 {
    angle = F64(spark) * sixth / 2.0
    add_segment(
      pen,
      contact + polar(angle, 0.1 + 0.6 * age),
      contact + polar(angle, 0.3 + 0.45 * age),
    )
  }

  ink(pen, 0.04, "rgb(255 225 235 / {1.0 - age * age})")
}
