import ./helpers { high, recorded, refusal }

// Describes each activation of high, with a ? for a release that the trace doesn't show.
fn rebuilt(trace: Str) -> List<Text> {
  recorded(trace).ledgers[high].closed.map(each => {
    mark = if each.saw_release() { "" } else { "?" }
    "#{each.number} {mark}{each.release} {each.turn} {each.end} {each.ending}"
  })
}

test "an activation that overlaps its successor delays that one's turn" {
  expect rebuilt(
    "0 release high 7; 0 switch high; 5 release high 8; 8 finish high 7; 9 finish high 8"
  ) == ["#7 0 0 8 finished", "#8 5 8 9 finished"]
}

test "what's open at the end stays open" {
  expect rebuilt("0 release high 1; 5 release high 2; 8 end")
    == ["#1 0 0 8 still_open", "#2 5 8 8 still_open"]
  expect rebuilt("0 release high 1; 5 gap; 8 end") == ["#1 0 0 5 lost"]
}

test "a trace that stops between its state lines keeps what they've said" {
  expect rebuilt("0 release high 1; 1 release high 2; 5 gap; 8 state open high 2")
    == ["#1 0 0 5 lost", "#2 1 5 8 still_open"]
}

test "a gap may hide a finish, or a release" {
  trace = "0 release high 1; 2 release high 2; 3 gap; 9 state open high 2; 9 state open high 3;"
    + "9 resume high; 10 finish high 2; 12 finish high 3"
  expect rebuilt(trace) == ["#1 0 0 3 lost", "#2 2 3 10 finished", "#3 ?9 10 12 finished"]
}

test "a finish after a gap isn't paired with a release from before it" {
  trace = "0 release high 1; 1 gap; 50 resume high; 60 release high 5; 62 finish high 5"
  expect rebuilt(trace) == ["#1 0 0 1 lost", "#5 60 60 62 finished"]
  expect recorded(trace).ledgers[high].unseen_count() == 3
}

test "numbers may span their whole range" {
  trace = "0 release high 0; 1 gap; 2 state open high {Int.max_value()}; 2 resume idle"
  expect recorded(trace).ledgers[high].unseen_count() == Int.max_value() - 1
}

test "releases and finishes have to be in order" {
  expect refusal("0 release high 1; 1 release high 3") == "high 3 doesn't follow high 1"
  expect refusal("0 release high 1; 1 release high 1") == "high 1 doesn't follow high 1"
  expect refusal("0 release high 4; 1 gap; 2 resume idle; 3 release high 4")
    == "high 4 doesn't follow high 4"
  expect refusal("0 switch high; 1 finish high 1") == "high has no open activation"
  expect refusal("0 switch high; 0 release high 1; 1 release high 2; 2 finish high 2")
    == "the oldest open activation of high is 1"
  expect refusal("0 release high 1; 1 finish high 1") == "high isn't running"
  expect refusal("0 release high 1; 0 switch high; 0 enter a; 1 finish high 1")
    == "high isn't running"
}

test "a gap excuses one skip in the numbers, and no later one" {
  expect refusal("0 gap; 5 resume idle; 10 release high 4; 30 release high 6")
    == "high 6 doesn't follow high 4"
  expect refusal("0 gap; 5 state open high 4; 5 resume idle; 30 release high 6")
    == "high 6 doesn't follow high 4"
}

test "what's stated after a gap has to fit what came before" {
  before =
    "0 switch high; 0 release high 1; 1 finish high 1; 2 release high 2; 3 release high 3; 4 gap"
  expect refusal("{before}; 5 state open high 1")
    == "high 1 can't be open, since it was over before the gap"
  expect refusal("{before}; 5 state open high 2; 5 state open high 4")
    == "high 4 doesn't follow high 2"
  expect refusal("{before}; 5 state open high 2; 5 resume idle")
    == "high 2 is open, so the activations after it must be too"
  expect refusal("{before}; 5 state open high 3; 5 resume idle; 6 release high 5")
    == "high 5 doesn't follow high 3"
}
