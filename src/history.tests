type Advance = Int where 0 <= it <= 3

test "a history agrees with a list that has a value for each tick" (changes: List<(Advance, u8)>) {
  var history = History(u8(0)), by_tick: List<u8> = [0]
  for (advance, value) in changes {
    by_tick.grow_by(advance, by_tick[by_tick.size - 1])
    by_tick[by_tick.size - 1] = value
    history.set(by_tick.size - 1, value)
    expect history.latest() == value
  }

  for tick, value in by_tick {
    expect history.at(tick) == value
    stretch = history.stretch(tick, by_tick.size)
    expect stretch.end > tick and by_tick[tick..stretch.end].all(each => each == stretch.value)
  }
}

test "a stretch runs to the next change, or to the limit" {
  var history = History(1)
  history.set(10, 2)
  expect history.stretch(3, 50).end == 10
  expect history.stretch(3, 7).end == 7
  expect history.stretch(10, Int.max_value()).end == Int.max_value()
}
