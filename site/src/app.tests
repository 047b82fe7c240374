import test_tabs { open_tab, wait }
import ./atlas { levels }
import ./draw/plane { middle }
import ./helpers { color }
import ./rules/hex { Hex }

with test_tabs

test "water is drawn where the star can swim, and coral where it can't" {
  tab = open_tab("/")
  wait(100ms)
  for q in -3..=6 {
    cell = Hex { q, r: 5 }
    seen = color(tab, "#backdrop", middle(cell))
    expect (seen.g > seen.r + 20) == levels[0].reef.water.has(cell)
  }
}
