import test_tabs { BrowserTab, TestColor, css }
import ./atlas { levels }
import ./draw/plane { Camera, Point }

// Where a point of a level's reef is on the stage, in pixels.
pub fn pixel(tab: BrowserTab, point: Point, level: Int = 0) -> Point {
  box = tab.bounding_box(css(".stage"))
  Camera(levels[level].reef, Point { x: box.width, y: box.height }).to_screen(point)
}

pub fn color(tab: BrowserTab, canvas: Str, point: Point, level: Int = 0) -> TestColor {
  at = pixel(tab, point, level: level)
  tab.color_at(css(canvas), at.x, at.y)
}
