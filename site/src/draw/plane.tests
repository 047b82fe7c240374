import ../atlas { levels }
import ../rules/hex { Direction }

test "neighboring cells are one unit apart" {
  expect middle(Hex {}.step(each(Direction.all))).length().is_near(1.0, 1e-9)
}

test "all the water is in view, on a wide screen or a tall one" {
  reef = levels[each(0..levels.size)].reef
  size = each(Point { x: 900.0, y: 300.0 }, Point { x: 300.0, y: 900.0 })
  camera = Camera(reef, size) else panic("this screen has room")
  for cell in reef.water {
    pixel = camera.to_screen(middle(cell))
    expect camera.zoom < pixel.x < size.x - camera.zoom
    expect camera.zoom < pixel.y < size.y - camera.zoom
    expect (camera.from_screen(pixel) - middle(cell)).length() < 1e-9
  }
}

// A browser lays a page out in 64ths of a pixel.
test "a stage has a camera exactly when it has an area, and nothing on it is infinitely far off" {
  reef = levels[each(0..levels.size)].reef
  sides = [0.0, 1.0 / 64.0, 1.0, caption_height, caption_height + 1.0 / 64.0, 300.0, 16_000.0]
  for x in sides {
    for y in sides {
      found = Camera.for_stage(reef, Point { x, y })
      expect (found is not none) == (x > 0.0 and y > 0.0)
      if found is some(camera) {
        expect camera.from_screen(Point {}).length().is_finite() and (1.0 / camera.zoom).is_finite()
      }
    }
  }
}

// The dial tells a screen reader these names. An angle runs clockwise from the right.
test "each direction is drawn the way that it's named" {
  (name, degrees) = each(
    ("northeast", -60.0),
    ("east", 0.0),
    ("southeast", 60.0),
    ("southwest", 120.0),
    ("west", 180.0),
    ("northwest", -120.0),
  )
  way = Direction.from_name(name) else panic("no direction has that name")
  expect middle(Hex {}.step(way)).angle().to_degrees().is_near(degrees, 1e-9)
}
