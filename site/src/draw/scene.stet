// Everything that moves, from the back of the picture to the front.
import browser
import random
import ../rules/forecast { Forecast }
import ../rules/voyage { Voyage }
import ./frame { Frame }
import ./goals { draw_food, draw_perch, outline_perch }
import ./paths
import ./plane { Point, middle }
import ./shapes { Pen, disc }
import ./star

// `course` is where the star is headed, and `choices` are where each twitch would send it.
pub data Scene { voyage: Voyage, aimed_arm: Int?, course: Forecast?, choices: List<Forecast> }

// `seconds` drives only the idle swaying, and has no bearing on where anything is.
pub fn draw_scene(pen: Pen, scene: Scene, playhead: F64, seconds: F64) {
  reef = scene.voyage.reef
  frame = Frame(scene.voyage, playhead)
  draw_marine_snow(pen, middle(reef.start), seconds)
  paths.draw_wake(pen, scene.voyage, frame)
  for choice in scene.choices { paths.draw_choice(pen, choice) }
  draw_perch(pen, middle(reef.perch), frame.turn.after.uneaten.is_empty(), seconds)
  star.draw_arms(pen, frame, scene.aimed_arm, seconds)
  outline_perch(pen, middle(reef.perch))
  if scene.course is some(course) { paths.draw_course(pen, course, seconds) }
  star.draw_body(pen, frame.body())
  paths.draw_bump(pen, frame)
  draw_food(pen, reef, frame, seconds)
}

fn draw_marine_snow(pen: Pen, center: Point, seconds: F64) {
  span = 24.0
  var rng = random.new(1)
  for _ in 0..140 {
    nearness = rng.float()
    x = rng.float() * span + 0.3 * (seconds * 0.4 + nearness * 40.0).sin()
    y = (rng.float() * span + seconds * (0.03 + 0.1 * nearness)).floor_mod(span)
    speck = center + Point { x: x - span / 2.0, y: y - span / 2.0 }
    disc(pen, speck, 0.01 + 0.018 * nearness, "rgb(210 240 255 / 0.28)")
  }
}
