// Everything that moves, from the back of the picture to the front.
import browser
import random
import ../rules/forecast { Forecast }
import ../rules/voyage { Voyage }
import ./frame { Frame }
import ./goals { draw_circuit, draw_food, draw_shell, light_perch }
import ./numbers { Label, draw_turns }
import ./paths
import ./plane { Camera, Point, middle, polar }
import ./shapes { Pen, disc, glow }
import ./star

// `course` is where the star is headed, `labels` number its turns, and `choices` are where each
// twitch would send the star.
pub data Scene {
  voyage: Voyage,
  aimed_arm: Int?,
  course: Forecast?,
  labels: List<Label>,
  choices: List<Forecast>,
}

// `seconds` drives only the idle swaying, and has no bearing on where anything is.
pub fn draw_scene(pen: Pen, scene: Scene, camera: Camera, playhead: F64, seconds: F64) {
  reef = scene.voyage.reef
  pixel = 1.0 / camera.zoom
  frame = Frame(scene.voyage, playhead)
  draw_marine_snow(pen, middle(reef.start), seconds)
  for i in frame.turn.after.uneaten { draw_circuit(pen, reef.food[i], pixel) }
  paths.draw_wake(pen, scene.voyage, frame)
  for choice in scene.choices { paths.draw_choice(pen, choice) }
  light_perch(pen, middle(reef.perch), frame.turn.after.uneaten.is_empty(), seconds)
  if frame.part == 1.0 and frame.turn.after.has_settled(reef) {
    draw_halo(pen, frame.body(), seconds)
  }

  star.draw_arms(pen, frame, scene.aimed_arm, seconds)
  if scene.course is some(course) { paths.shade_landing(pen, course) }
  draw_shell(pen, middle(reef.perch))
  if scene.course is some(course) { paths.draw_course(pen, course, pixel, seconds) }
  draw_turns(pen, scene.labels, camera)
  star.draw_body(pen, frame.body())
  paths.draw_bump(pen, frame)
  draw_food(pen, reef, frame, pixel, seconds)
}

// Golden motes spiral out from a star that has settled.
fn draw_halo(pen: Pen, center: Point, seconds: F64) {
  glow(pen, center, 4.0, "255 214 130", 0.5)
  for i in 0..120 {
    age = (F64(i) / 120.0 + seconds * 0.16).floor_mod(1.0)
    mote = center + polar(F64(i) * 2.4 + age, 0.8 + 3.4 * age)
    disc(pen, mote, 0.07 * (1.0 - age), "rgb(255 232 170 / {min(age * 8.0, 0.9)})")
  }
}

fn draw_marine_snow(pen: Pen, center: Point, seconds: F64) {
  span = 24.0
  var rng = random.new(1)
  for _ in 0..140 {
    nearness = rng.float()
    x = rng.float() * span + 0.3 * (seconds * 0.4 + nearness * 40.0).sin()
    y = (rng.float() * span + seconds * (0.03 + 0.1 * nearness)).floor_mod(span)
    speck = center + Point { x: x - span / 2.0, y: y - span / 2.0 }
    disc(pen, speck, 0.01 + 0.018 * nearness, "rgb(210 240 255 / 0.28)")
  }
}
