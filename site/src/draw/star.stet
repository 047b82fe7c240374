// The feather star. An arm flashes white as it strokes, and curls up dark while it's tired.
import browser
import ../rules/crown { Crown }
import ./frame { Frame, ease }
import ./plane { Point, polar, sixth }
import ./shapes { Pen, add_segment, disc, glow, ink, trace_line }

const joints = 26

// `curl` and `whip` are bends, in radians: one rolls up the tip, and the other snakes along the
// arm.
data Pose { length: F64, curl: F64, whip: F64, hue: F64, lightness: F64 }
Pose is vector

const at_rest = Pose { length: 1.4, curl: 0.9, whip: 0.18, hue: 36.0, lightness: 58.0 }
const aimed = Pose { length: 1.7, curl: 0.2, whip: 0.08, hue: 185.0, lightness: 82.0 }

// These are half a turn apart, from the start of a stroke.
const poses = [
  at_rest,
  Pose { length: 1.8, curl: -0.7, whip: 0.1, hue: 50.0, lightness: 92.0 },
  Pose { length: 1.65, curl: 1.6, whip: 0.5, hue: 50.0, lightness: 88.0 },
  Pose { length: 1.25, curl: 4.5, whip: 0.3, hue: 26.0, lightness: 54.0 },
  Pose { length: 1.1, curl: 6.0, whip: 0.1, hue: 8.0, lightness: 42.0 },
  Pose { length: 1.25, curl: 3.2, whip: 0.15, hue: 22.0, lightness: 50.0 },
  at_rest,
]

fn pose_at(stroke_age: F64) -> Pose {
  i = (stroke_age * 2.0).floor().to_int_clamped(0, poses.size - 2)
  poses[i] + (poses[i + 1] - poses[i]) * ease(stroke_age * 2.0 - F64(i))
}

// The arms are evenly spaced, so that each ray's arms lie either side of the way that they push.
pub fn arm_angle(crown: Crown, arm: Int) -> F64 {
  ((F64(arm) + 0.5) * 6.0 / F64(crown.arms.size) - 1.5) * sixth
}

// The arm that points most nearly along `offset`, which is none on the body itself.
pub fn arm_toward(crown: Crown, offset: Point) -> Int? {
  if offset.length() < 0.3 { return none }
  part_way_round = (offset.angle() / sixth + 1.5) / 6.0
  (part_way_round * F64(crown.arms.size)).floor().to_int_clamped().floor_mod(crown.arms.size)
}

pub fn draw_arms(pen: Pen, frame: Frame, aimed_arm: Int?, seconds: F64) {
  (body, crown) = (frame.body(), frame.turn.after.crown)
  glow(pen, body + Point { y: 0.15 }, 1.8, "2 12 28", 0.75)
  for i, arm in crown.arms {
    angle = arm_angle(crown, i)
    if arm == :lost {
      draw_stump(pen, body, angle)
    } else {
      pose = if aimed_arm == i { aimed } else { pose_at(frame.stroke_age(i)) }
      draw_feather(pen, spine(body, angle, pose, seconds * 1.3 + F64(i) * 0.9), pose)
    }
  }
}

fn spine(body: Point, angle: F64, pose: Pose, sway: F64) -> List<Point> {
  var points: List<Point> = [body], here = body
  for joint in 1..=joints {
    out = F64(joint) / F64(joints)
    bend = pose.curl * out.powi(4) + pose.whip * out.sqrt() * (out * 6.0 - sway).sin()
    here += polar(angle + bend, pose.length / F64(joints))
    points.push(here)
  }

  points
}

fn draw_feather(pen: Pen, points: [Point], pose: Pose) {
  if pose.lightness > at_rest.lightness {
    glow(
      pen,
      points[joints * 2 / 3],
      0.75,
      "255 240 190",
      (pose.lightness - at_rest.lightness) / 80.0,
    )
  }

  // A real feather star's arms are often banded, and pale toward the tip.
  for (first, last, tone) in [(4, 10, -1.0), (11, 18, 0.0), (19, joints, 1.0)] {
    pen.begin_path()
    for joint in first..=last { add_barbs(pen, points, joint) }
    ink(pen, 0.019, "hsl({pose.hue + tone * 9.0} 95% {pose.lightness + tone * 7.0}%)")
  }

  trace_line(pen, points)
  ink(pen, 0.036, "hsl({pose.hue - 10.0} 90% {pose.lightness - 4.0}%)")
}

fn add_barbs(pen: Pen, points: [Point], joint: Int) {
  root = points[joint]
  heading = (root - points[joint - 1]).angle()
  length = 0.04 + 0.17 * (F64(joint - 3) / F64(joints) * 3.1).sin()
  for side in [-1.0, 1.0] {
    elbow = root + polar(heading + side * 1.25, length * 0.55)
    tip = root + polar(heading + side * 0.85, length)
    pen.move_to(root.x, root.y)
    pen.quadratic_curve_to(elbow.x, elbow.y, tip.x, tip.y)
  }
}

fn draw_stump(pen: Pen, body: Point, angle: F64) {
  pen.begin_path()
  add_segment(pen, body, body + polar(angle, 0.42))
  ink(pen, 0.06, "#a8481f")
  disc(pen, body + polar(angle, 0.42), 0.05, "#ffd9c2")
}

pub fn draw_body(pen: Pen, body: Point) {
  for ray in 0..6 {
    disc(pen, body + polar(F64(ray) * sixth, 0.13), 0.095, "#d9531e")
  }

  disc(pen, body, 0.15, "#f58a2e")
  for ray in 0..6 {
    disc(pen, body + polar(F64(ray) * sixth, 0.11), 0.025, "#ffe6a8")
  }

  disc(pen, body, 0.05, "#7a2410")
}
