import ../atlas { levels }
import ../rules/hex { Direction }

test "neighboring cells are one unit apart" {
  expect middle(Hex {}.step(each(Direction.all))).length().is_near(1.0, 1e-9)
}

test "all the water is in view, on a wide screen or a tall one" {
  reef = levels[each(0..levels.size)].reef
  size = each(Point { x: 900.0, y: 300.0 }, Point { x: 300.0, y: 900.0 })
  camera = Camera(reef, size)
  for cell in reef.water {
    pixel = camera.to_screen(middle(cell))
    expect camera.zoom < pixel.x < size.x - camera.zoom
    expect camera.zoom < pixel.y < size.y - camera.zoom
    expect (camera.from_screen(pixel) - middle(cell)).length() < 1e-9
  }
}

// The dial tells a screen reader these names. An angle runs clockwise from the right.
test "each direction is drawn the way that it's named" {
  (name, degrees) = each(
    ("northeast", -60.0),
    ("east", 0.0),
    ("southeast", 60.0),
    ("southwest", 120.0),
    ("west", 180.0),
    ("northwest", -120.0),
  )
  way = Direction.from_name(name) else panic("no direction has that name")
  expect middle(Hex {}.step(way)).angle().to_degrees().is_near(degrees, 1e-9)
}
