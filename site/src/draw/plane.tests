import ../atlas { levels }
import ../rules/hex { Direction }

test "neighboring cells are one unit apart" {
  expect middle(Hex {}.step(each(Direction.all))).length().is_near(1.0, 1e-9)
}

test "all the water is in view, on a wide screen or a tall one" {
  reef = levels[each(0..levels.size)].reef
  size = each(Point { x: 900.0, y: 300.0 }, Point { x: 300.0, y: 900.0 })
  camera = Camera(reef, size)
  for cell in reef.water {
    pixel = camera.to_screen(middle(cell))
    expect camera.zoom < pixel.x < size.x - camera.zoom
    expect camera.zoom < pixel.y < size.y - camera.zoom
    expect (camera.from_screen(pixel) - middle(cell)).length() < 1e-9
  }
}
