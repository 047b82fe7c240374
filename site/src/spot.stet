// Which reef is being played. It's kept in the page's address, so that it can be shared.
import router
import ./atlas { levels }
import ./progress
import ./rules/level { Level }

pub type Spot = charted(Int)

pub fn Spot.from_address() -> Spot {
  if router.query("reef")?.to_int() is some(number) and 1 <= number <= levels.size {
    return :charted(number - 1)
  }

  :charted(progress.first_unfinished())
}

pub fn Spot.put_in_address(self) {
  match self {
    :charted(i) => router.replace("?reef={i + 1}")
  }
}

pub fn Spot.level(self) -> Level {
  match self {
    :charted(i) => levels[i]
  }
}

pub fn Spot.region(self) -> Text {
  match self {
    :charted(i) => "{atlas.chapters[i / atlas.levels_per_chapter]} · {i + 1} of {levels.size}"
  }
}

pub fn Spot.next(self) -> Spot {
  match self {
    :charted(i) => :charted((i + 1) % levels.size)
  }
}
