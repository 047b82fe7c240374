// The keys that swims are saved under, and which of the wild ones stay. Their order is a list of
// those keys, with the one most recently moved on first.
import ./wild { is_wild_name, wild_number }

pub const key_prefix = "swim/"
const most_wild_swims = 20

pub fn key_of(reef_name: Str) -> Text { key_prefix + reef_name }

pub fn is_wild_key(key: Str) -> Bool {
  claim result == key.starts_with("swim/Wild Reef ")

  key.strip_prefix(key_prefix) is some(name) and is_wild_name(name)
}

fn number_in(key: Str) -> Int? {
  claim every number: Int { (result == number) == (key == "swim/Wild Reef {number}") }

  wild_number(try key.strip_prefix(key_prefix))
}

// Another tab may have saved a swim that isn't in the order yet, so that counts as recent.
fn latest_first(keys: [Text], order: [Text], moved_on: Text? = none) -> List<Text> {
  keys.sorted_by(key => {
    place = order.find(key)
    (key != moved_on, place is not none, place else 0)
  })
}

// `kept` is the new order.
pub data Shelf { kept: List<Text>, dropped: List<Text> }

// `keys` are those of all the wild swims, and `order` is the last shelf's `kept`.
pub fn Shelf.new(keys: [Text], order: [Text], moved_on: Text) -> Shelf {
  claim is_permutation(result.kept + result.dropped, keys)
  claim result.kept.size == min(keys.size, 20)
  claim if keys.has(moved_on) { result.kept[0] == moved_on }

  // No swim is dropped while one that was moved on earlier is kept.
  claim every stays in result.kept {
    every goes in result.dropped {
      if stays != moved_on and order.find(stays) is some(a) and order.find(goes) is some(b) {
        a <= b
      }
    }
  }

  sorted = latest_first(keys, order, moved_on: moved_on)
  count = min(keys.size, most_wild_swims)
  Shelf { kept: sorted[..count], dropped: sorted[count..] }
}

// The numbers of the wild reefs that these keys name, with the most recently moved on first.
pub fn latest_numbers(keys: [Text], order: [Text]) -> List<Int> {
  claim every number: Int { result.has(number) == keys.has("swim/Wild Reef {number}") }
  claim every later in 0..result.size {
    every earlier in 0..later {
      if order.find("swim/Wild Reef {result[earlier]}") is some(a)
          and order.find("swim/Wild Reef {result[later]}") is some(b) {
        a <= b
      }
    }
  }

  sorted = latest_first(keys.filter(key => number_in(key) is not none), order)
  numbers = sorted.filter_map(key => number_in(key))
  prove numbers.size == sorted.size
  prove every i in 0..numbers.size { sorted[i] == "swim/Wild Reef {numbers[i]}" }
  numbers
}
