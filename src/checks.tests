import ./helpers { high, low, mid, output_of, recorded }

// Returns the line for high, whose deadline is 10, and whether the run passes on its account.
fn checked(trace: Str) -> (Text, Bool) {
  recording = recorded(trace)
  output = output_of(print => write(recording, [high], print))
  ("{output.trim_prefix("high: ").trim_end()}", all_pass(recording, [high]))
}

const one_met = "0 switch high; 0 release high 1; 4 finish high 1"
const two_open = "{one_met}; 20 release high 2"

test "a task passes with a finish on its deadline, and fails with one after it" {
  expect checked("{two_open}; 30 finish high 2")
    == ("PASS, 2 of 2 met the deadline of 10, worst 10 (#2)", true)
  expect checked("{two_open}; 31 finish high 2")
    == ("FAIL, 1 of 2 missed the deadline of 10, worst 11 (#2)", false)
}

test "an activation that's open at the end counts only if it's already late" {
  expect checked("0 release high 1; 10 end") == ("no activations to check", true)
  expect checked("{two_open}; 30 end")
    == ("PASS, 1 of 1 met the deadline of 10, worst 4 (#1)", true)
  expect checked("{two_open}; 25 release high 3; 31 end")
    == ("FAIL, 1 of 2 missed the deadline of 10, worst 11+ (#2)", false)
}

test "that's so even if a gap touches it" {
  across = "{two_open}; 22 gap; 24 state open high 2; 24 resume high; 25 release high 3"
  expect checked("{across}; 30 end") == ("PASS, 1 of 1 met the deadline of 10, worst 4 (#1)", true)
  expect checked("{across}; 31 end")
    == ("FAIL, 1 of 2 missed the deadline of 10, worst 11+ (#2)", false)
}

test "of equal responses the earliest is the worst, even beside a lower bound" {
  expect checked("0 switch high; 0 release high 1; 12 finish high 1; 20 release high 2; 32 end").0
    == "FAIL, 2 of 2 missed the deadline of 10, worst 12 (#1)"
}

test "a task doesn't pass if a gap touches an activation that finished in time" {
  rest = each(
    "22 gap; 24 state open high 2; 24 resume high; 25 finish high 2",
    "22 gap; 22 state open high 2; 22 resume high; 25 finish high 2",
    "25 finish high 2; 25 gap; 29 resume idle",
  )

  expect checked("{two_open}; {rest}")
    == ("UNKNOWN, 1 met the deadline of 10, 1 unknown, 0 unseen, worst 5 (#2)", false)
}

test "nor if a gap hides a release or a finish, even a gap that lasts to the end" {
  trace = each(
    "{one_met}; 9 gap; 90 state open high 2; 90 resume high; 95 finish high 2",
    "{two_open}; 25 gap; 90 resume idle",
    "{two_open}; 25 gap; 90 end",
  )

  expect checked(trace)
    == ("UNKNOWN, 1 met the deadline of 10, 1 unknown, 0 unseen, worst 5+ (#2)", false)
}

test "nor if a gap hides whole activations" {
  skipped = "{one_met}; 9 gap; 90 resume high; 95 release high 5"
  expect checked("{skipped}; 97 finish high 5")
    == ("UNKNOWN, 2 met the deadline of 10, 0 unknown, 3 unseen, worst 4 (#1)", false)
  expect checked("{skipped}; 97 end")
    == ("UNKNOWN, 1 met the deadline of 10, 0 unknown, 3 unseen, worst 4 (#1)", false)
}

test "the unseen activations may span the whole range of numbers" {
  last = Int.max_value()
  expect checked("0 release high 0; 1 gap; 2 state open high {last}; 2 resume idle; 3 gap").0
    == "UNKNOWN, 0 met the deadline of 10, 2 unknown, {last - 1} unseen, worst 1+ (#0)"
}

test "a gap between two releases, or one that opens the trace, needn't stop a task from passing" {
  expect checked("{one_met}; 9 gap; 15 resume high; 20 release high 2; 22 finish high 2")
    == ("PASS, 2 of 2 met the deadline of 10, worst 4 (#1)", true)
  expect checked("0 gap; 5 resume high; 20 release high 7; 22 finish high 7")
    == ("PASS, 1 of 1 met the deadline of 10, worst 2 (#7)", true)
}

fn may_hide_miss_at(start: Int) -> (Text, Bool) {
  ("UNKNOWN, the gap at {start} may hide a miss", false)
}

test "a gap after a task's last release, or before its first, may hide a miss" {
  expect checked("{one_met}; 6 gap; 1000000 end") == may_hide_miss_at(6)
  expect checked("{one_met}; 6 gap; 6 resume idle; 7 gap; 9 resume idle") == may_hide_miss_at(6)
  expect checked("{two_open}; 22 gap; 24 state open high 2; 24 resume high; 30 end")
    == may_hide_miss_at(22)
  expect checked("1 switch idle; 2 gap; 5 resume high; 6 release high 7; 7 finish high 7; 8 gap")
    == may_hide_miss_at(2)
}

test "a gap on the tick of a release is on the side that its line is" {
  expect checked("{one_met}; 20 gap; 20 resume high; 20 release high 2").1
  expect checked("{two_open}; 20 gap; 20 state open high 2; 20 resume high") == may_hide_miss_at(20)
}

test "a gap that hides a release may hide a miss, wherever it is" {
  expect checked("0 gap; 5 state open high 1; 5 resume high; 6 release high 2")
    == may_hide_miss_at(0)
  expect checked(
    "{one_met}; 6 gap; 9 resume high; 9 gap; 9 state open high 2; 9 resume high; 9 release high 3"
  ) == may_hide_miss_at(9)
}

test "only a gap that's the first event, and has its resume, opens the trace" {
  expect checked("3 gap; 5 resume idle") == ("no activations to check", true)
  trace = each(
    "3 gap",
    "3 gap; 1000000 end",
    "3 gap; 5 state inside timer",
    "3 switch idle; 3 gap; 5 resume idle",
    "3 gap; 3 resume idle; 3 gap; 5 resume idle",
  )

  expect checked(trace) == may_hide_miss_at(3)
}

test "a recorded miss fails the task, whatever the gaps hide" {
  expect checked("{two_open}; 25 gap; 90 resume high; 95 release high 6; 106 finish high 6")
    == ("FAIL, 1 of 3 missed the deadline of 10, worst 11 (#6)", false)
}

test "a run passes only if each of the checked tasks does" {
  recording = recorded("{one_met}; 5 release mid 1; 26 end")
  expect all_pass(recording, [high, low])
  expect not all_pass(recording, [high, mid, low])
}
