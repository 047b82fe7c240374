// What the star is after: its food, and its perch.
import browser
import math { tau }
import ../rules/reef { Morsel, Reef }
import ./frame { Frame }
import ./plane { Point, middle, polar }
import ./shapes { Pen, add_segment, disc, glow, ink, trace_hexagon, trace_line }

// The perch lights up once all the food has been eaten.
pub fn draw_perch(pen: Pen, center: Point, is_ready: Bool, seconds: F64) {
  strength = if is_ready { 0.75 + 0.2 * (seconds * 2.5).sin() } else { 0.3 }
  glow(pen, center, 1.15, "190 245 255", strength)

  // It's a scallop's shell, whose ribs fan out from the hinge.
  hinge = center + Point { y: 0.24 }
  pen.begin_path()
  add_segment(pen, hinge + Point { x: -0.11, y: 0.03 }, hinge + Point { x: 0.11, y: 0.03 })
  ink(pen, 0.11, "#b9c4dc")
  for rib in [-3.0, 3.0, -2.0, 2.0, -1.0, 1.0, 0.0] {
    pen.begin_path()
    add_segment(pen, hinge, hinge + polar(rib * 0.28 - tau / 4.0, 0.48 - 0.013 * rib * rib))
    ink(pen, 0.15, "#8fa3c4")
    ink(pen, 0.115, "#f4f1fa")
  }
}

// This goes over the star's arms, which would otherwise hide a perch that's close by.
pub fn outline_perch(pen: Pen, center: Point) {
  trace_hexagon(pen, center, 0.96)
  ink(pen, 0.1, "rgb(4 22 44 / 0.4)")
  ink(pen, 0.04, "#f4f1fa")
}

pub fn draw_circuit(pen: Pen, morsel: Morsel) {
  stops = morsel.circuit.map(middle)
  trace_line(pen, stops)
  pen.close_path()
  ink(pen, 0.11, "rgb(170 255 170 / 0.09)")
  for stop in stops { disc(pen, stop, 0.04, "rgb(190 255 160 / 0.45)") }
}

pub fn draw_food(pen: Pen, reef: Reef, frame: Frame, seconds: F64) {
  for i in frame.before.uneaten {
    morsel = reef.food[i]
    place = frame.place_of(morsel)
    if frame.turn.after.uneaten.has(i) {
      heading = middle(morsel.at(frame.turn.after.turn + 1)) - place
      if frame.part == 1.0 { draw_heading(pen, place, heading.angle()) }
      draw_morsel(pen, place, 1.0, seconds + F64(i))
    } else if frame.part < 1.0 {
      swallowed = frame.part.powi(3)
      draw_morsel(pen, place.toward(frame.body(), swallowed), 1.0 - 0.7 * swallowed, seconds)
    }
  }
}

fn draw_morsel(pen: Pen, center: Point, size: F64, seconds: F64) {
  glow(pen, center, 0.55 * size, "170 255 120", 0.5 + 0.1 * (seconds * 3.0).sin())
  pen.begin_path()
  for spike in 0..10 {
    length = if spike % 2 == 0 { 0.23 } else { 0.18 }
    add_segment(pen, center, center + polar(seconds * 0.4 + F64(spike) * tau / 10.0, length * size))
  }

  ink(pen, 0.022, "#d6ffb0")
  disc(pen, center, 0.125 * size, "#9cf05a")
  disc(pen, center - Point { x: 0.045, y: 0.045 } * size, 0.04 * size, "#f4ffe4")
}

// An arrowhead that shows where a morsel drifts next.
fn draw_heading(pen: Pen, place: Point, angle: F64) {
  tip = place + polar(angle, 0.52)
  pen.begin_path()
  for side in [-0.7, 0.7] { add_segment(pen, tip, tip - polar(angle + side, 0.13)) }
  ink(pen, 0.035, "rgb(200 255 160 / 0.85)")
}
