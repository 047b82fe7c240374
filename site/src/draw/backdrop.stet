// The parts of a reef that never move: the water and the coral.
import browser
import random
import ../rules/hex { Hex }
import ../rules/reef { Reef }
import ./coral { draw_coral }
import ./plane { Camera, Point, middle }
import ./shapes { Pen, ink, trace_hexagon }

// How brightly coral is lit at each distance from the water. Beyond these it's too dark to see.
const coral_light = [1.0, 0.9, 0.42, 0.22, 0.13, 0.08, 0.04]

// Any coral that's lit is within this many rows and columns of the start.
const widest_reef = 22

pub fn draw_backdrop(pen: Pen, reef: Reef, camera: Camera) {
  draw_water(pen, reef, camera.focus)

  water = reef.water.keys()
  for r in -widest_reef..=widest_reef {
    for q in -widest_reef..=widest_reef {
      cell = reef.start.plus(Hex { q, r })
      if not camera.shows(middle(cell)) { continue }
      depth = water.map(other => other.distance(cell)).min() else 0
      if 0 < depth < coral_light.size {
        // Each cell has its own seed, so that it looks the same at any size of window.
        var rng = random.new((water.size * 100 + q) * 100 + r)
        draw_coral(pen, middle(cell), coral_light[depth], edit rng)
      }
    }
  }
}

fn draw_water(pen: Pen, reef: Reef, center: Point) {
  sunlight = pen.create_radial_gradient(center.x - 1.0, center.y - 2.0, 0, center.x, center.y, 7)
  sunlight.add_color_stop(0, "#14728a")
  sunlight.add_color_stop(1, "#0a3556")
  for cell in reef.water {
    trace_hexagon(pen, middle(cell), 1.01)
    pen.fill_style = sunlight
    pen.fill()
    trace_hexagon(pen, middle(cell), 0.94)
    pen.fill_style = "rgb(150 235 255 / {0.025 + 0.018 * F64((cell.q - cell.r).floor_mod(3))})"
    pen.fill()
    ink(pen, 0.012, "rgb(170 240 255 / 0.13)")
  }
}
