// What the star is after: its food, and its perch.
import browser
import math { tau }
import ../rules/reef { Morsel, Reef }
import ./frame { Frame }
import ./plane { Point, middle, polar }
import ./shapes { Pen, add_segment, disc, glow, ink, trace_line }

// The perch lights up once all the food has been eaten.
pub fn light_perch(pen: Pen, center: Point, is_ready: Bool, seconds: F64) {
  strength = if is_ready { 0.75 + 0.2 * (seconds * 2.5).sin() } else { 0.3 }
  glow(pen, center, 1.15, "190 245 255", strength)
}

// The perch is a scallop's shell, whose ribs fan out from the hinge. It goes over the star's arms
// and reaches well beyond its body, so that it's still a shell with the star on it.
pub fn draw_shell(pen: Pen, center: Point) {
  hinge = center + Point { y: 0.36 }
  ribs = [-4.0, 4.0, -3.0, 3.0, -2.0, 2.0, -1.0, 1.0, 0.0]
  tips = ribs.map(rib => hinge + polar(rib * 0.225 - tau / 4.0, 0.86 - 0.012 * rib * rib))
  pen.begin_path()
  add_segment(pen, hinge + Point { x: -0.18, y: 0.04 }, hinge + Point { x: 0.18, y: 0.04 })
  ink(pen, 0.22, "#0b2138")
  ink(pen, 0.15, "#b9c4dc")
  pen.begin_path()
  for tip in tips { add_segment(pen, hinge, tip) }
  ink(pen, 0.27, "#0b2138")
  for tip in tips {
    pen.begin_path()
    add_segment(pen, hinge, tip)
    ink(pen, 0.2, "#8fa3c4")
    ink(pen, 0.155, "#f4f1fa")
  }
}

// `pixel` is the width of one of the screen's, so that this is never too thin to see on a phone.
pub fn draw_circuit(pen: Pen, morsel: Morsel, pixel: F64) {
  stops = morsel.circuit.map(middle)
  width = max(0.035, 1.6 * pixel)
  trace_line(pen, stops)
  pen.close_path()
  ink(pen, width * 2.2, "rgb(4 22 44 / 0.35)")
  ink(pen, width, "rgb(156 240 90 / 0.7)")
  for stop in stops { disc(pen, stop, width * 1.3, "#8fdc66") }
}

pub fn draw_food(pen: Pen, reef: Reef, frame: Frame, pixel: F64, seconds: F64) {
  // On a phone, a morsel has to stand out from the stops on its circuit.
  size = max(1.0, 34.0 * pixel)
  for i in frame.before.uneaten {
    morsel = reef.food[i]
    place = frame.place_of(morsel)
    if frame.turn.after.uneaten.has(i) {
      heading = middle(morsel.at(frame.turn.after.turn + 1)) - place
      if frame.part == 1.0 { draw_heading(pen, place, heading.angle(), size) }
      draw_morsel(pen, place, size, seconds + F64(i))
    } else if frame.part < 1.0 {
      swallowed = frame.part.powi(3)
      draw_morsel(
        pen,
        place.toward(frame.body(), swallowed),
        size * (1.0 - 0.7 * swallowed),
        seconds,
      )
    }
  }
}

fn draw_morsel(pen: Pen, center: Point, size: F64, seconds: F64) {
  glow(pen, center, 0.55 * size, "170 255 120", 0.5 + 0.1 * (seconds * 3.0).sin())
  pen.begin_path()
  for spike in 0..10 {
    length = if spike % 2 == 0 { 0.23 } else { 0.18 }
    add_segment(pen, center, center + polar(seconds * 0.4 + F64(spike) * tau / 10.0, length * size))
  }

  ink(pen, 0.022, "#d6ffb0")
  disc(pen, center, 0.125 * size, "#9cf05a")
  disc(pen, center - Point { x: 0.045, y: 0.045 } * size, 0.04 * size, "#f4ffe4")
}

// An arrowhead that shows where a morsel drifts next.
fn draw_heading(pen: Pen, place: Point, angle: F64, size: F64) {
  tip = place + polar(angle, 0.4 + 0.18 * size)
  pen.begin_path()
  for side in [-0.7, 0.7] {
    add_segment(pen, tip, tip - polar(angle + side, 0.15 * size))
  }

  ink(pen, 0.045 * size, "#e4ffcc")
}
