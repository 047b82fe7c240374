// The reef. What never moves has a canvas of its own, so that it isn't painted for every frame.
import browser
import ../aim
import ../draw/backdrop { draw_backdrop }
import ../draw/numbers { lay_out_turns }
import ../draw/plane { Camera, Point }
import ../draw/scene { Scene, draw_scene }
import ../draw/shapes { fresh_pen }
import ../game
import ../motion
import ../player

var size = Point {}

// The id of the pointer that will twitch an arm when it's let go.
var pressed: Int? = none

live reef = game.level.reef
live landmarks = game.star.uneaten.map(i => @reef.food[i].at(game.star.turn)) + [@reef.perch]

// There's none until the stage has been measured, or while the window has no room for it.
live camera = Camera.for_stage(@reef, @size)

live scene = Scene {
  voyage: game.voyage,
  aimed_arm: aim.arm,
  course: aim.course,
  labels: if aim.course is some(course) and @camera is some(camera) {
    lay_out_turns(course, @landmarks, camera)
  } else {
    []
  },
  choices: aim.choices,
}

fn follow_size(element: HTMLElement) {
  ResizeObserver(_ => {
    box = element.get_bounding_client_rect()
    @size = Point { x: box.width, y: box.height }
  }).observe(element)
}

fn animate(canvas: HTMLCanvasElement) {
  loop {
    now = await Window.next_frame()
    seconds = if Window.matches_media("(prefers-reduced-motion: reduce)") {
      0.0
    } else {
      now / 1000.0
    }

    if @camera is some(camera) and fresh_pen(canvas, camera) is some(pen) {
      draw_scene(pen, @scene, camera, motion.playhead, seconds)
    }
  }
}

// While one pointer is pressed, the others can't move its aim or call off its twitch.
fn is_bystander(event: PointerEvent) -> Bool { @pressed is some(id) and id != event.id }

fn follow_pointer(event: PointerEvent) {
  if is_bystander(event) { return }
  is_inside = 0.0 <= event.x <= event.width and 0.0 <= event.y <= event.height
  if is_inside and @camera is some(camera) {
    aim.at(:place(camera.from_screen(Point { x: event.x, y: event.y })))
  } else {
    aim.at(:nothing)
  }
}

fn press(event: PointerEvent) {
  if event.button == 0 and motion.is_players_turn { @pressed = event.id }
  follow_pointer(event)
}

// The twitch waits until now, so that a finger can slide around and look at each path first.
fn release(event: PointerEvent) {
  if @pressed != event.id { return }
  follow_pointer(event)
  @pressed = none
  if aim.arm is some(arm) { player.twitch(arm) }
}

fn lose_pointer(event: PointerEvent) {
  if is_bystander(event) { return }
  @pressed = none
  aim.at(:nothing)
}

pub view Stage() {
  // A browser that has restarted its graphics hands each canvas back blank.
  var times_wiped = 0

  task paint_backdrop {
    restart on @reef, @size, @times_wiped

    await next_draw()
    canvas = document.element("canvas#backdrop")
    if @camera is some(camera) and fresh_pen(canvas, camera) is some(pen) {
      draw_backdrop(pen, @reef, camera)
    }
  }

  <div class="stage" on.mount={follow_size(element)}>
    <canvas
      id="backdrop"
      aria-hidden="true"
      on.mount={element.on_contextrestored(_ => @times_wiped += 1)}
    ></canvas>
    <canvas
      id="scene"
      role="img"
      aria-label="The reef"
      on.mount={await animate(element)}
      on.pointerdown={press(event)}
      on.pointermove={follow_pointer(event)}
      on.pointerup={release(event)}
      on.pointercancel={lose_pointer(event)}
      on.pointerleave={lose_pointer(event)}
      class.aiming={aim.arm is not none}
    ></canvas>
  </div>
}
