// Which wild reefs keep their swims.

const most_wild_swims = 20

// `kept` has the most recently moved on first.
pub data Shelf { kept: List<Text>, dropped: List<Text> }

// `reefs` are those that have a swim, and `order` is the last shelf's `kept`. Another tab may have
// saved a swim that isn't in that order yet, so such a reef counts as recent.
pub fn Shelf.new(reefs: [Text], order: [Text], moved_on: Text) -> Shelf {
  claim is_permutation(result.kept + result.dropped, reefs)
  claim result.kept.size == min(reefs.size, 20)
  claim if reefs.has(moved_on) { result.kept[0] == moved_on }

  // No swim is dropped while one that was moved on earlier is kept.
  claim every stays in result.kept {
    every goes in result.dropped {
      if stays != moved_on and order.find(stays) is some(a) and order.find(goes) is some(b) {
        a <= b
      }
    }
  }

  newest_first =
    reefs.sorted_by(reef => if reef == moved_on { -2 } else { order.find(reef) else -1 })
  count = min(reefs.size, most_wild_swims)
  Shelf { kept: newest_first[..count], dropped: newest_first[count..] }
}

// The numbers of the wild reefs that have a swim, with the most recently moved on first. A reef is
// known in `reefs` and `order` by `prefix` and then its number.
pub fn latest_numbers(prefix: Str, reefs: [Text], order: [Text]) -> List<Int> {
  claim every number: Int { result.has(number) == reefs.has("{prefix}{number}") }
  claim every later in 0..result.size {
    every earlier in 0..later {
      if order.find("{prefix}{result[earlier]}") is some(a)
          and order.find("{prefix}{result[later]}") is some(b) {
        a <= b
      }
    }
  }

  numbers = reefs.filter_map(reef => number_of(prefix, reef))
  numbers.sorted_by(number => order.find("{prefix}{number}") else -1)
}

// No reef's number is written as "07" or "+7".
fn number_of(prefix: Str, reef: Str) -> Int? {
  claim every number: Int { (result == number) == (reef == "{prefix}{number}") }

  number = try reef.strip_prefix(prefix)?.to_int()
  if reef == "{prefix}{number}" { number } else { none }
}
