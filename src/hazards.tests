import ./helpers { high, low, mid, recorded }

// Returns each row's task, lock, reason, sleeps and ticks, and then its longest sleep.
fn rows(trace: Str, tasks: [TaskId] = [high, mid, low]) -> List<Text> {
  recording = recorded(trace)
  find(recording, tasks).map(each => {
    Tally { sleeps, ticks, longest } = each.tally
    "{each.task} {each.lock} {each.reason} {sleeps} {ticks} "
      + "{longest.start}..{longest.end}{if longest.is_whole { "" } else { "+" }}"
  })
}

const holding = "0 switch low; 0 lock low a"

test "a sleep with no ticks counts, for just the locks that were held at that moment" {
  trace = "{holding}; 4 lock low b; 4 unlock low a; 4 sleep low dma; 4 wake low; 4 unlock low b;"
    + "4 sleep low dma; 4 wake low; 4 lock low c; 9 end"
  expect rows(trace) == ["low b dma 1 0 4..4"]
}

test "the longest sleep is the earliest of equals, whether or not that one is whole" {
  expect rows("{holding}; 1 sleep low dma; 3 wake low; 3 sleep low dma; 5 end")
    == ["low a dma 2 4 1..3"]
  expect rows(
    "{holding}; 1 sleep low dma; 3 gap; 4 state holds low a; 4 resume low; 4 sleep low dma; 6 wake low"
  ) == ["low a dma 2 4 1..3+"]
}

test "a sleep is ended by a gap or by the end of the trace" {
  ending = each("end", "switch idle", "gap", "gap; 9 end", "gap; 9 resume idle; 12 end")
  expect rows("{holding}; 1 sleep low dma; 5 {ending}") == ["low a dma 1 4 1..5+"]
  expect rows("{holding}; 0 sleep low dma; {Int.max_value()} end")
    == ["low a dma 1 {Int.max_value()} 0..{Int.max_value()}+"]
}

test "after a gap, a sleep and its lock may be stated in either order" {
  stated = each("holds low a; 5 state sleeps low dma", "sleeps low dma; 5 state holds low a")
  expect rows("0 gap; 5 state {stated}; 5 resume idle; 8 wake low") == ["low a dma 1 3 5..8+"]
  expect rows("0 gap; 5 state {stated}") == ["low a dma 1 0 5..5+"]
}

test "rows go by most ticks, and then by the names in ASCII order" {
  trace = "0 switch mid; 0 lock mid a; 0 sleep mid x; 1 wake mid; 1 switch low; 1 lock low b;"
    + "1 lock low Z; 1 sleep low x; 2 wake low; 2 sleep low X; 3 wake low; 3 switch mid;"
    + "3 sleep mid y; 5 wake mid"
  expect rows(trace) == [
    "mid a y 1 2 3..5",
    "low Z X 1 1 2..3",
    "low Z x 1 1 1..2",
    "low b X 1 1 2..3",
    "low b x 1 1 1..2",
    "mid a x 1 1 0..1",
  ]

  expect rows(trace, [mid]) == ["mid a y 1 2 3..5", "mid a x 1 1 0..1"]
}
