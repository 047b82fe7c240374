// The reef. What never moves has a canvas of its own, so that it isn't painted for every frame.
import browser
import ../draw/backdrop { draw_backdrop }
import ../draw/plane { Camera, Point }
import ../draw/shapes { fresh_pen }
import ../game

var size = Point {}

live reef = game.level.reef
live camera = Camera(@reef, @size)

fn follow_size(element: HTMLElement) {
  ResizeObserver(_ => {
    box = element.get_bounding_client_rect()
    @size = Point { x: box.width, y: box.height }
  }).observe(element)
}

pub view Stage() {
  task paint_backdrop {
    run while @camera.zoom > 0.0
    restart on @reef, @size

    await next_draw()
    canvas = document.element("canvas#backdrop")
    if fresh_pen(canvas, @camera) is some(pen) { draw_backdrop(pen, @reef, @camera) }
  }

  <div class="stage" on.mount={follow_size(element)}>
    <canvas id="backdrop" aria-hidden="true"></canvas>
  </div>
}
