// Coral, seen from above. Each cell grows its own kind, in its own color.
import browser
import math { tau }
import random { Rng }
import ./plane { Point, polar }
import ./shapes { Pen, add_segment, disc, ink, trace_hexagon }

const hues = [338.0, 352.0, 0.0, 312.0, 275.0, 250.0, 325.0]

// `light` is 1 beside the water, and fades toward 0 further from it.
data Tint { hue: F64, light: F64 }

fn Tint.shade(self, lightness: F64) -> Text {
  "color-mix(in srgb, hsl({@hue} 52% {lightness}%) {(@light * 100.0).round()}%, #06121f)"
}

pub fn draw_coral(pen: Pen, center: Point, light: F64, edit rng: Rng) {
  tint = Tint { hue: hues[rng.below(hues.size)] + rng.float() * 10.0, light }
  trace_hexagon(pen, center, 0.84)
  pen.fill_style = tint.shade(17.0)
  pen.fill()
  ink(pen, 0.14, tint.shade(17.0))

  match rng.below(4) {
    0 => draw_staghorn(pen, center, tint, edit rng)
    1 => draw_plates(pen, center, tint, edit rng)
    2 => draw_tubes(pen, center, tint, edit rng)
    else => draw_dome(pen, center, tint, edit rng)
  }
}

fn draw_staghorn(pen: Pen, center: Point, tint: Tint, edit rng: Rng) {
  twist = rng.float() * tau
  var tips = List.filled_by(6, i => (center, twist + F64(i) * tau / 6.0))
  for fork in 0..3 {
    pen.begin_path()
    for (from, angle) in replace(edit tips, []) {
      to = from + polar(angle, 0.16 - 0.03 * F64(fork) + 0.07 * rng.float())
      add_segment(pen, from, to)
      for side in [-1.0, 1.0] { tips.push((to, angle + side * (0.28 + 0.25 * rng.float()))) }
    }

    ink(pen, 0.085 - 0.018 * F64(fork), tint.shade(42.0 + 13.0 * F64(fork)))
  }
}

fn draw_plates(pen: Pen, center: Point, tint: Tint, edit rng: Rng) {
  lean = polar(rng.float() * tau, 0.025)
  for layer in 0..4 {
    (height, twist) = (F64(layer), rng.float() * tau)
    pen.begin_path()
    for i in 0..60 {
      angle = F64(i) * tau / 60.0
      ruffle = 0.07 * (angle * (9.0 - height) + twist).sin() + 0.05 * (angle * 3.0 - twist).sin()
      edge = center + lean * height + polar(angle, (0.43 - 0.105 * height) * (1.0 + ruffle))
      pen.line_to(edge.x, edge.y)
    }

    pen.close_path()
    pen.fill_style = tint.shade(32.0 + 7.0 * height)
    pen.fill()
    ink(pen, 0.022, tint.shade(58.0 + 6.0 * height))
  }
}

// The seeds of a sunflower fill a disc evenly, and so do these.
fn spiral(i: Int, spacing: F64, twist: F64) -> Point {
  polar(twist + F64(i) * 2.39996, spacing * (F64(i) + 0.3).sqrt())
}

fn draw_tubes(pen: Pen, center: Point, tint: Tint, edit rng: Rng) {
  twist = rng.float() * tau
  for i in reverse 0..10 {
    (mouth, radius) = (center + spiral(i, 0.115, twist), 0.09 + 0.045 * rng.float())
    disc(pen, mouth + Point { y: 0.03 }, radius, tint.shade(30.0))
    disc(pen, mouth, radius, tint.shade(66.0 - 2.0 * F64(i)))
    disc(pen, mouth, radius * 0.55, tint.shade(20.0))
  }
}

fn draw_dome(pen: Pen, center: Point, tint: Tint, edit rng: Rng) {
  twist = rng.float() * tau
  disc(pen, center, 0.44, tint.shade(30.0))
  disc(pen, center - Point { x: 0.03, y: 0.05 }, 0.35, tint.shade(38.0))
  for i in 0..44 {
    disc(pen, center + spiral(i, 0.059, twist), 0.034, tint.shade(76.0 - 0.6 * F64(i)))
  }
}
