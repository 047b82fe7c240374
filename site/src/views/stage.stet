// The reef. What never moves has a canvas of its own, so that it isn't painted for every frame.
import browser
import ../draw/backdrop { draw_backdrop }
import ../draw/plane { Camera, Point }
import ../draw/scene { draw_scene }
import ../draw/shapes { fresh_pen }
import ../game

var size = Point {}

live reef = game.level.reef
live camera = Camera(@reef, @size)

fn follow_size(element: HTMLElement) {
  ResizeObserver(_ => {
    box = element.get_bounding_client_rect()
    @size = Point { x: box.width, y: box.height }
  }).observe(element)
}

fn animate(canvas: HTMLCanvasElement) {
  loop {
    now = await Window.next_frame()
    seconds = if Window.matches_media("(prefers-reduced-motion: reduce)") {
      0.0
    } else {
      now / 1000.0
    }

    if fresh_pen(canvas, @camera) is some(pen) { draw_scene(pen, game.voyage, 0.0, seconds) }
  }
}

pub view Stage() {
  task paint_backdrop {
    run while @camera.zoom > 0.0
    restart on @reef, @size

    await next_draw()
    canvas = document.element("canvas#backdrop")
    if fresh_pen(canvas, @camera) is some(pen) { draw_backdrop(pen, @reef, @camera) }
  }

  <div class="stage" on.mount={follow_size(element)}>
    <canvas id="backdrop" aria-hidden="true"></canvas>
    <canvas id="scene" role="img" aria-label="The reef" on.mount={await animate(element)}></canvas>
  </div>
}
