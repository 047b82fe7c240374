test "the 20 reefs that were moved on last are kept, whatever their names" (moves: List<u8>) {
  var order = List<Text>(), model = List<Text>()
  for move in List.filled_by(20, i => u8(i)) + moves {
    key = "swim/Wild Reef {move % 25}"
    model = [key] + model.filter(other => other != key)
    keys = Set.of(order + [key]).keys().sorted()
    order = Shelf(keys, order, key).kept
    expect order == model[..min(model.size, 20)]
  }
}

test "a swim that the order has missed outlasts the oldest, and stray names take no room" {
  listed = List.filled_by(19, i => "old {i}")
  shelf = Shelf(listed + ["missed", "new"], ["stray", "old 0"] + listed, "new")
  expect shelf.kept[..3] == ["new", "missed", "old 0"] and shelf.dropped == ["old 18"]
}

test "the list has a swim that the order has missed first, and no key that names no wild reef" {
  keys = ["1", "2", "02", "x", "3"].map(name => "swim/Wild Reef {name}") + ["swim/Push Off"]
  expect latest_numbers(keys, ["swim/Wild Reef 2", "swim/Wild Reef 9", "swim/Wild Reef 1"])
    == [3, 2, 1]
}
