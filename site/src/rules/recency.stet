// Which wild reefs keep their swims.

const most_wild_swims = 20

// `kept` has the most recently moved on first.
pub data Shelf { kept: List<Text>, dropped: List<Text> }

// `reefs` are those that have a swim, and `order` is the last shelf's `kept`. Another tab may have
// saved a swim that isn't in that order yet, so such a reef counts as recent.
pub fn Shelf.new(reefs: [Text], order: [Text], moved_on: Text) -> Shelf {
  claim is_permutation(result.kept + result.dropped, reefs)
  claim result.kept.size == min(reefs.size, 20)
  claim if reefs.has(moved_on) { result.kept[0] == moved_on }

  // No swim is dropped while one that was moved on earlier is kept.
  claim every stays in result.kept {
    every goes in result.dropped {
      if stays != moved_on and order.find(stays) is some(a) and order.find(goes) is some(b) {
        a <= b
      }
    }
  }

  newest_first =
    reefs.sorted_by(reef => if reef == moved_on { -2 } else { order.find(reef) else -1 })
  count = min(reefs.size, most_wild_swims)
  Shelf { kept: newest_first[..count], dropped: newest_first[count..] }
}
