// When a click takes away what it was on, the second click of a double click would land on whatever
// was underneath. So an unseen shield covers that place for a moment.
import browser
import ../draw/plane { Point }

const double_click_time = 500ms

// In pixels. A finger doesn't come down on quite the same place twice.
const radius = 20.0

// Where the pointer was last let go, unless a key has been pressed since.
var last_click: Point? = none
var covered: Point? = none

// These listen first, since a dialog keeps its keys to itself.
task follow_clicks {
  document.on_pointerup(event => {
    @last_click = Point { x: event.client_x, y: event.client_y }
  }, capture: true)

  document.on_keydown(_ => @last_click = none, capture: true)
  await until false
}

// Call this from the handler that takes a button or a dialog away. It does nothing for a key.
pub fn raise() {
  if @last_click is some(place) { cover(place) }
}

action cover(place: Point) {
  restart if running

  @covered = place
  await sleep(double_click_time)
  @covered = none
}

// So a touch makes no click, even if the shield goes before it lifts. On a busy page the browser
// may have let it through already, and would log an error.
fn cancel_touch(event: TouchEvent) {
  if event.cancelable { event.prevent_default() }
}

pub view Shield() {
  if @covered is some(place) {
    // A notice can be dismissed over a dialog, and only a lone child can be shown above one.
    <div class="shield-holder">
      <div
        class="shield"
        popover="manual"
        style.left="{place.x - radius}px"
        style.top="{place.y - radius}px"
        style.width="{2.0 * radius}px"
        on.mousedown={event.prevent_default()}
        on.mount={
          Window.show_above_modals(element)
          element.on_touchstart(event => cancel_touch(event), passive: false)
        }
      ></div>
    </div>
  }
}
