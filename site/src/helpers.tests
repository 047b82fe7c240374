// What the page's tests share. They count reefs from 1, as the address does, and arms from 0, so
// arm 2 is the page's "Arm 3".
import json
import test_tabs { BrowserTab, TestColor, css, open_blank_tab, wait }
import ./atlas { levels }
import ./draw/plane { Camera, Point, middle }
import ./rules/hex { Hex }
import ./rules/level { Level }
import ./rules/logbook { Logbook }

// Every frame is really painted, so the tests ask for only a few small ones.
pub fn open_game(
  address: Str = "/",
  width: Int = 900,
  height: Int = 640,
  pixel_ratio: F64 = 1.0,
  browser: Str = "tab",
) -> BrowserTab {
  tab = open_blank_tab(browser: browser)
  tab.resize(width, height, pixel_ratio: pixel_ratio)
  tab.set_frame_rate(4)
  tab.visit(address)
  wait(500ms)
  tab
}

// Opens the first reef on the last turn of a kept swim, which is saved as it was before there was a
// timeline.
pub fn open_with_moves(moves: [Int?]) -> BrowserTab {
  tab = open_game()
  tab.store(:local, "swim/First Stroke", json.encode(Logbook { moves, is_helped: false }))
  tab.reload()
  wait(250ms)
  expect last_turn(tab) == moves.size
  tab
}

pub fn charted(reef: Int) -> Level { levels[reef - 1] }

pub fn stage_camera(tab: BrowserTab, reef: Int = 1) -> Camera {
  box = tab.bounding_box(css(".stage"))
  Camera.for_stage(charted(reef).reef, Point { x: box.width, y: box.height })
    else panic("the stage has no room")
}

// Where a point of a reef is on the stage, in pixels.
pub fn pixel(tab: BrowserTab, point: Point, reef: Int = 1) -> Point {
  stage_camera(tab, reef: reef).to_screen(point)
}

pub fn color(tab: BrowserTab, canvas: Str, point: Point, reef: Int = 1) -> TestColor {
  at = pixel(tab, point, reef: reef)
  tab.color_at(css(canvas), at.x, at.y)
}

// Nothing else has the color of the star's mouth.
pub fn is_star_at(tab: BrowserTab, cell: Hex, reef: Int = 1) -> Bool {
  color(tab, "#scene", middle(cell), reef: reef) == TestColor { r: 122, g: 36, b: 16, a: 255 }
}

pub fn is_food_at(tab: BrowserTab, cell: Hex, reef: Int = 1) -> Bool {
  color(tab, "#scene", middle(cell), reef: reef) == TestColor { r: 156, g: 240, b: 90, a: 255 }
}

pub fn point_at(tab: BrowserTab, cell: Hex) {
  at = pixel(tab, middle(cell))
  tab.point_at(css("#scene"), at.x, at.y)
}

// The twitches, the par, the food and the turn.
pub fn tally(tab: BrowserTab) -> Text { tab.texts(css(".tally dd")).join(" ") }

pub fn caption(tab: BrowserTab) -> Text { tab.texts(css(".caption")).join("") }

pub fn twitch(tab: BrowserTab, arm: Int) { tab.click(css("#arm-{arm}")) }

pub fn is_helped(tab: BrowserTab) -> Bool { tab.count(css(".helped")) == 1 }

pub fn is_offered(tab: BrowserTab, button: Str) -> Bool {
  tab.attribute(button, "aria-disabled") != "true"
}

// The first letter of each arm's state: rested, next, stroking or tired.
pub fn dial(tab: BrowserTab) -> Text {
  List
    .filled_by(12, arm => Text((tab.attribute(css("#arm-{arm}"), "data-state") else "?")[..1]))
    .join("")
}

pub fn choose_reef(tab: BrowserTab, reef: Int) {
  tab.click("Reefs")
  tab.click(css("#reef-{reef}"))
}

// Twitches each arm, and lets it glide until the picture has caught up.
pub fn swim_with(tab: BrowserTab, arms: [Int]) {
  for arm in arms {
    twitch(tab, arm)
    run_to_end(tab)
  }
}

// Waits until a glide or Play is over.
pub fn run_to_end(tab: BrowserTab) {
  while tab.is_visible("Pause") { wait(250ms) }
}

pub fn pick(tab: BrowserTab, turn: Int) { tab.click(css("#turn-{turn}")) }

// The turn on which the timeline ends.
pub fn last_turn(tab: BrowserTab) -> Int? { tab.attribute("Turn shown", "max")?.to_int() }

pub fn card_pearls(tab: BrowserTab) -> Text { tab.name_of(css(".finish .pearls")) }

// The link on the clipboard from its path on, which is what a test's tab takes.
pub fn copied_link(tab: BrowserTab) -> Text {
  link = tab.copied() else panic("nothing was copied")
  expect link.starts_with("http") and link.size <= 2000
  (_, some(query)) = link.cut_text("/?") else panic("the link has no query")
  "/?{query}"
}

// Where a target's middle is in the window.
pub fn middle_of(tab: BrowserTab, target: Str) -> Point {
  box = tab.bounding_box(target)
  Point { x: box.x + box.width / 2.0, y: box.y + box.height / 2.0 }
}

// Clicks or taps whatever is at this place in the window.
pub fn click_at(tab: BrowserTab, place: Point, is_finger: Bool = false) {
  frame = css(if tab.count(css("dialog")) > 0 { "dialog" } else { "html" })
  box = tab.bounding_box(frame)
  if is_finger {
    tab.finger_down(frame, place.x - box.x, place.y - box.y)
    tab.finger_up()
  } else {
    tab.point_at(frame, place.x - box.x, place.y - box.y)
    tab.pointer_down()
    tab.pointer_up()
  }
}

// Gives the place that was clicked.
pub fn click_twice(tab: BrowserTab, target: Str) -> Point {
  place = middle_of(tab, target)
  click_at(tab, place)
  wait(150ms)
  click_at(tab, place)
  place
}

pub fn all_saved(tab: BrowserTab) -> List<(Text, Text?)> {
  tab.stored_keys(:local).sorted().map(key => (key, tab.stored(:local, key)))
}

// The notice that a link has taken the place of a swim.
pub fn says_replaced(tab: BrowserTab) -> Bool {
  tab.count(css(".toast"), showing: "The link replaced your swim") == 1
}
