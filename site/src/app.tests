import test_tabs { open_tab, wait }
import ./atlas { levels }
import ./draw/plane { middle }
import ./helpers { color, is_food_at, is_star_at }
import ./rules/hex { Hex }

with test_tabs

test "water is drawn where the star can swim, and coral where it can't" {
  tab = open_tab("/")
  wait(100ms)
  for q in -3..=6 {
    cell = Hex { q, r: 5 }
    seen = color(tab, "#backdrop", middle(cell))
    expect (seen.g > seen.r + 20) == levels[0].reef.water.has(cell)
  }
}

test "the star and its food are drawn on their cells" {
  tab = open_tab("/")
  wait(100ms)
  expect is_star_at(tab, Hex { q: 0, r: 3 }) and not is_star_at(tab, Hex { q: 1, r: 3 })
  expect is_food_at(tab, Hex { q: 5, r: 1 }) and not is_food_at(tab, Hex { q: 6, r: 1 })
}
