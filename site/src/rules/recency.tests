test "the 20 reefs that were moved on last are kept, whatever their names" (moves: List<u8>) {
  var order = List<Text>(), model = List<Text>()
  for move in List.filled_by(20, i => u8(i)) + moves {
    reef = "Wild Reef {move % 25}"
    model = [reef] + model.filter(other => other != reef)
    reefs = Set.of(order + [reef]).keys().sorted()
    order = Shelf(reefs, order, reef).kept
    expect order == model[..min(model.size, 20)]
  }
}

test "a swim that the order has missed outlasts the oldest, and stray names take no room" {
  listed = List.filled_by(19, i => "old {i}")
  shelf = Shelf(listed + ["missed", "new"], ["stray", "old 0"] + listed, "new")
  expect shelf.kept[..3] == ["new", "missed", "old 0"] and shelf.dropped == ["old 18"]
}
