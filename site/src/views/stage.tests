import random
import test_tabs { BrowserTab, TestColor, css, wait }
import ../atlas { levels }
import ../draw/paths { halfway }
import ../draw/plane { Point, middle }
import ../helpers {
  card_pearls, charted, choose_reef, color, is_food_at, is_star_at, open_game, pick, pixel,
  point_at, run_to_end, stage_camera, swim_with, tally, twitch,
}
import ../rules/forecast { Forecast }
import ../rules/hex { Hex }
import ../rules/samples { played, waits }
import ../rules/star { Star }

with test_tabs

test "water is drawn where the star can swim, and coral where it can't" {
  tab = open_game()
  for q in -3..=6 {
    cell = Hex { q, r: 5 }
    seen = color(tab, "#backdrop", middle(cell))
    expect (seen.g > seen.r + 20) == charted(1).reef.water.has(cell)
  }
}

test "the star and its food are drawn on their cells" {
  tab = open_game()
  expect is_star_at(tab, Hex { q: 0, r: 3 }) and not is_star_at(tab, Hex { q: 1, r: 3 })
  expect is_food_at(tab, Hex { q: 5, r: 1 }) and not is_food_at(tab, Hex { q: 6, r: 1 })
}

const start = Hex { q: 0, r: 3 }

// From the start of the first reef, these lie along the two arms that point east.
const toward_food = Hex { q: 4, r: 2 }
const below_food = Hex { q: 3, r: 4 }

fn has_food(tab: BrowserTab) -> Bool {
  [(5, 1), (6, 1), (5, 2)].any(((q, r)) => is_food_at(tab, Hex { q, r }))
}

test "a click along an arm swims the star out and home, and only one arm reaches the food" {
  (target, is_left) = each((toward_food, false), (below_food, true))
  tab = open_game()
  point_at(tab, target)
  tab.pointer_down()
  tab.pointer_up()
  wait(1500ms)
  expect not is_star_at(tab, start)
  run_to_end(tab)
  expect is_star_at(tab, start) and has_food(tab) == is_left
}

test "a finger twitches the arm that it's lifted from, unless the touch is called off" {
  set_time_limit(120s)
  ending = each("lifted", "interrupted", "on the body", "off the reef")
  tab = open_game()
  (first, second) = (pixel(tab, middle(below_food)), pixel(tab, middle(toward_food)))
  body = pixel(tab, middle(start))
  tab.finger_down(css("#scene"), first.x, first.y)
  tab.finger_move(css("#scene"), second.x, second.y)
  if ending == "on the body" { tab.finger_move(css("#scene"), body.x, body.y) }
  if ending == "off the reef" { tab.finger_move(css("#scene"), body.x, -20.0) }
  if ending == "interrupted" { tab.cancel_touch() } else { tab.finger_up() }
  wait(1500ms)
  expect is_star_at(tab, start) == (ending != "lifted")
  wait(1s)
  expect has_food(tab) == (ending != "lifted")
}

test "lifting a thumb that rested on the reef doesn't spoil another finger's twitch" {
  set_time_limit(120s)
  tab = open_game()
  tab.click("Turn by turn")
  (thumb, finger) = (pixel(tab, middle(below_food)), pixel(tab, middle(toward_food)))
  tab.finger_down(css("#scene"), thumb.x, thumb.y)
  tab.finger_down(css("#scene"), finger.x, finger.y, finger: 2)
  tab.finger_up()
  tab.finger_up(finger: 2)
  expect tally(tab) == "1 1 0/1 1"
  expect tab.attribute(css("[data-state=stroking]"), "id") == "arm-2"
}

test "in whatever order three fingers are lifted, only the last to touch aims and twitches" {
  set_time_limit(120s)
  order = each([1, 2, 3], [1, 3, 2], [2, 1, 3], [2, 3, 1], [3, 1, 2], [3, 2, 1])
  tab = open_game()
  tab.click("Turn by turn")
  for i, cell in [Hex { q: -1, r: 5 }, below_food, toward_food] {
    at = pixel(tab, middle(cell))
    tab.finger_down(css("#scene"), at.x, at.y, finger: i + 1)
  }

  for i, finger in order {
    tab.finger_up(finger: finger)
    if order[..i + 1].has(3) {
      expect tally(tab) == "1 1 0/1 1"
      expect tab.attribute(css("[data-state=stroking]"), "id") == "arm-2"
    } else {
      expect tally(tab) == "0 1 0/1 0" and tab.count(css("#arm-2.aimed")) == 1
    }
  }
}

// The two east arms swim mirror images of each other, so only one goes through each of these.
test "pointing along an arm draws its path, and rings the food that it would catch" {
  tab = open_game()
  lane = Point { y: 0.12 }
  upper = middle(Hex { q: 3, r: 2 }).toward(middle(Hex { q: 4, r: 2 }), 0.5) + lane
  lower = middle(Hex { q: 2, r: 4 }).toward(middle(Hex { q: 3, r: 4 }), 0.5) + lane
  beside_meal = middle(Hex { q: 5, r: 1 }).toward(middle(Hex { q: 4, r: 1 }), 0.32)

  point_at(tab, toward_food)
  wait(500ms)
  expect [upper, lower, beside_meal].map(at => color(tab, "#scene", at).a > 130)
    == [true, false, true]
  point_at(tab, below_food)
  wait(500ms)
  expect [upper, lower, beside_meal].map(at => color(tab, "#scene", at).a > 130)
    == [false, true, false]
}

test "the other mouse button twitches nothing" {
  tab = open_game()
  point_at(tab, toward_food)
  tab.right_click(css("#scene"))
  expect tally(tab) == "0 1 0/1 0"
}

test "a new reef is drawn with its own coral and perch, and shows where a twitch would land" {
  tab = open_game()
  choose_reef(tab, 2)
  tab.hover(css("#arm-9"))
  wait(500ms)
  wall = color(tab, "#backdrop", middle(Hex { q: -1, r: 3 }), reef: 2)
  expect wall.r > wall.g
  shell = color(tab, "#scene", middle(Hex { q: 4, r: 2 }), reef: 2)
  expect shell == TestColor { r: 244, g: 241, b: 250, a: 255 }
  outline = color(tab, "#scene", middle(Hex { q: 3, r: 4 }) + Point { x: 0.4 }, reef: 2)
  expect outline == TestColor { r: 143, g: 243, b: 255, a: 255 }
}

test "food drifts the way that its arrow points" {
  tab = open_game()
  (now, next) = (Hex { q: 5, r: 1 }, Hex { q: 6, r: 1 })
  expect color(tab, "#scene", middle(now).toward(middle(next), 0.51)).a > 130
  tab.click("Wait")
  wait(1s)
  expect is_food_at(tab, next) and not is_food_at(tab, now)
}

test "a preview has arrowheads and numbers, which go on from the turn that's shown" {
  tab = open_game()
  for _ in 0..3 { tab.click("Wait") }
  pick(tab, 1)
  tab.hover(css("#arm-2"))
  wait(500ms)

  // The path goes east along this step, and west again above it. A dash is too thin to reach these.
  between = middle(Hex { q: 3, r: 2 }).toward(middle(Hex { q: 4, r: 2 }), 0.5)
  for (x, y) in [(-0.06, 0.165), (0.06, -0.165)] {
    expect color(tab, "#scene", between + Point { x, y }).r > 200
  }

  first = charted(1).reef
  ahead = Forecast(first, Star(first).next(first, none).after, 2)
  labels = lay_out_turns(ahead, [first.food[0].at(1), first.perch], stage_camera(tab))
  expect labels.map(label => label.text) == ["2", "3", "4–5", "6", "7", "8"]
  for label in labels {
    at = label.patch.center - Point { x: label.patch.half.x - 2.0 }
    seen = tab.color_at(css("#scene"), at.x, at.y)
    expect seen.a == 255 and seen.r < 100
  }
}

test "the shell shows round a star that's on its perch" {
  tab = open_game()
  for (x, y) in [(0.0, -0.45), (-0.33, -0.32), (0.33, -0.32)] {
    expect color(tab, "#scene", middle(start) + Point { x, y })
      == TestColor { r: 244, g: 241, b: 250, a: 255 }
  }
}

test "on a phone, the food's circuit stands out from the water" {
  tab = open_game()
  tab.resize(375, 720, pixel_ratio: 2.0)
  wait(500ms)
  seen = color(tab, "#scene", middle(Hex { q: 6, r: 1 }).toward(middle(Hex { q: 5, r: 2 }), 0.5))
  expect seen.a > 180 and seen.g > 180 and seen.g > seen.b + 80
}

// The star on this turn, if `arm` was twitched at the start and then left alone.
fn star_on(reef: Int, turn: Int, arm: Int? = none) -> Star {
  played(charted(reef), ([arm] + waits(turn))[..turn]).star()
}

// Expects water, coral, the star, the shell and just the morsels that are left, each in its place.
fn expect_picture(tab: BrowserTab, reef: Int, star: Star, morsels: Int) {
  (perch, food) = (charted(reef).reef.perch, charted(reef).reef.food)
  water = color(tab, "#backdrop", middle(star.at), reef: reef)
  expect water.g > water.r + 20
  var shore = star.at
  while charted(reef).reef.water.has(shore) { shore = shore.step(:east) }

  coral = color(tab, "#backdrop", middle(shore), reef: reef)
  expect coral.a == 255 and coral.r > coral.g
  expect is_star_at(tab, star.at, reef: reef)
  expect color(tab, "#scene", middle(perch) + Point { y: -0.4 }, reef: reef)
    == TestColor { r: 244, g: 241, b: 250, a: 255 }
  expect star.uneaten.size == morsels
  for i, morsel in food {
    expect is_food_at(tab, morsel.at(star.turn), reef: reef) == star.uneaten.has(i)
  }
}

test "the first reef opens whole and can be played, even if its window had no room at first" {
  set_time_limit(120s)
  (width, height) = each((1280, 800), (300, 200))
  tab = open_game(width: width, height: height)
  tab.resize(1280, 800)
  wait(500ms)
  expect_picture(tab, 1, star_on(1, 0), 1)

  tab.hover(css("#arm-2"))
  wait(500ms)
  first = charted(1).reef
  labels = lay_out_turns(
    Forecast(first, Star(first), 2),
    [first.food[0].at(0), first.perch],
    stage_camera(tab),
  )
  last = labels[labels.size - 1]
  seen =
    tab.color_at(css("#scene"), last.patch.center.x - last.patch.half.x + 2.0, last.patch.center.y)
  expect last.text == "7" and seen.a == 255 and seen.r < 100

  twitch(tab, 2)
  wait(1500ms)
  expect not is_star_at(tab, start)
  run_to_end(tab)
  expect is_star_at(tab, start) and tally(tab) == "1 1 1/1 7"
  expect card_pearls(tab) == "3 of 3 pearls"
}

test "on a phone, a reef that's opened by its address has its star, its shell and all its food" {
  set_time_limit(120s)
  (number, morsels) = each((7, 3), (16, 5))
  tab = open_game(address: "/?reef={number}", width: 390, height: 800, pixel_ratio: 2.0)
  expect_picture(tab, number, star_on(number, 0), morsels)
}

test "after a reload, the picture has the turn that was picked, and the star's trail" {
  set_time_limit(120s)
  tab = open_game(address: "/?reef=4", width: 1280, height: 800)
  swim_with(tab, [0])
  pick(tab, 2)
  tab.reload()
  wait(500ms)
  expect tally(tab) == "1 2 1/2 2"
  expect_picture(tab, 4, star_on(4, 2, arm: 0), 1)
  (from, to) = (middle(star_on(4, 0).at), middle(star_on(4, 1, arm: 0).at))
  trail = color(tab, "#scene", halfway(from, to - from), reef: 4)
  expect trail.a > 120 and trail.r > 200 and trail.b < 150
}

test "the picture is back as it was, and still moves, after a window that had no room for it" {
  set_time_limit(120s)
  tab = open_game(address: "/?reef=7", width: 1280, height: 800)
  swim_with(tab, [3])
  tab.hover(css("h1"))
  expect tally(tab) == "1 2 2/3 9"
  tab.resize(300, 200)
  wait(1s)
  tab.resize(1280, 800)
  wait(250ms)
  expect_picture(tab, 7, star_on(7, 9, arm: 3), 1)
  tab.click("Back")
  wait(250ms)
  expect_picture(tab, 7, star_on(7, 8, arm: 3), 1)
}

// Half of these have a stage that's a sliver, or has no width at all.
fn any_window(edit rng: random.Rng) -> (Int, Int) {
  match rng.below(4) {
    0 => (1 + rng.below(40), 1 + rng.below(800))
    1 => (360 + rng.below(50), 1 + rng.below(350))
    2 => (320 + rng.below(120), 600 + rng.below(300))
    else => (700 + rng.below(300), 340 + rng.below(350))
  }
}

test "however the page is opened and resized, the picture is whole whenever there's room for it" {
  set_time_limit(300s)
  var rng = random.new(each(1..=4))
  var number = 1 + rng.below(levels.size), turn = 0, times_seen = 0
  (width, height) = any_window(edit rng)
  tab = open_game(address: "/?reef={number}", width: width, height: height, pixel_ratio: 2.0)
  for _ in 0..10 {
    match rng.below(4) {
      0 => tab.reload()
      1 => {
        number = number % levels.size + 1
        turn = 0
        tab.visit("/?reef={number}")
      }
      2 => {
        tab.press("down")
        turn += 1
      }
      else => {
        // A preview is drawn only while an arm is aimed.
        tab.press("right")
        wait(250ms)
        tab.focus("Reefs")
      }
    }

    wait(500ms)
    (new_width, new_height) = any_window(edit rng)
    tab.resize(new_width, new_height, pixel_ratio: 2.0)
    wait(250ms)
    if new_width >= 700 or new_height >= 600 and new_width >= 320 {
      star = star_on(number, turn)
      expect_picture(tab, number, star, star.uneaten.size)
      times_seen += 1
    }
  }

  expect times_seen > 0
}
