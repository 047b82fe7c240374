// Which reef is being played. It's kept in the page's address, so that it can be shared.
import router
import ./atlas { levels }
import ./progress
import ./rules/level { Level }
import ./rules/wild { wild_level }

pub type Spot = charted(Int) | wild(Int)

// Whether the address names a reef only for the sake of a swim that's under way.
var is_held = false

pub fn Spot.any_wild() -> Spot { :wild(1 + Random.below(9999)) }

pub fn Spot.from_address() -> Spot {
  named_in_address() else :charted(progress.first_unfinished())
}

fn named_in_address() -> Spot? {
  if router.query("wild")?.to_int() is some(number) { return :wild(number) }
  if router.query("reef")?.to_int() is some(number) and 1 <= number <= levels.size {
    return :charted(number - 1)
  }

  none
}

pub fn put_in_address(spot: Spot) {
  @is_held = false
  router.replace(spot.query())
}

fn Spot.query(self) -> Href {
  match self {
    :charted(i) => "?reef={i + 1}"
    :wild(number) => "?wild={number}"
  }
}

pub fn Spot.address_with(self, swim_text: Str) -> Text { "/{@query()}&swim={swim_text}" }

pub fn swim_in_address() -> Text? { router.query("swim") }

pub fn drop_swim_from_address() {
  if named_in_address() is some(spot) { put_in_address(spot) } else { router.replace("/") }
}

// An address with no reef leads to the first unfinished one. A reload mustn't take the player there
// from a swim on a reef that's been finished, so the address names that reef until the swim is
// over.
pub fn hold_address(spot: Spot, is_under_way: Bool) {
  if is_under_way and Spot.from_address() != spot {
    put_in_address(spot)
    @is_held = true
  } else if @is_held and not is_under_way {
    router.replace("/")
    @is_held = false
  }
}

pub fn Spot.level(self) -> Level {
  match self {
    :charted(i) => levels[i]
    :wild(number) => wild_level(number)
  }
}

pub fn Spot.region(self) -> Text {
  match self {
    :charted(i) => "{atlas.chapters[i / atlas.levels_per_chapter]} · {i + 1} of {levels.size}"
    :wild(_) => "The Open Sea"
  }
}

pub fn Spot.next(self) -> Spot {
  match self {
    :charted(i) if i + 1 < levels.size => :charted(i + 1)
    else => Spot.any_wild()
  }
}
