import ./helpers { high, low, mid, recorded }

// Returns each episode's start, end and lost ticks.
fn episodes_of(task: TaskId, trace: Str) -> List<(Int, Int, Int)> {
  find(recorded(trace), task).map(each => (each.start, each.end, each.lost))
}

// From 2, mid waits for a, which low holds.
const blocked =
  "0 switch low; 0 lock low a; 1 release mid 1; 1 switch mid; 2 wait mid a; 2 switch low"

test "interrupts and more urgent tasks don't split an episode, or add to its loss" {
  trace = "{blocked}; 3 enter t; 5 exit t; 6 switch high; 9 switch low; 10 switch peer; 12 end"
  expect episodes_of(mid, trace) == [(2, 10, 3)]
}

test "an episode ends when the task runs, or at a gap" {
  expect episodes_of(mid, "{blocked}; 4 switch mid; 5 switch low; 8 end") == [(2, 4, 2), (5, 8, 3)]
  expect episodes_of(mid, "{blocked}; 4 gap; 5 state open mid 1; 5 resume low; 8 end")
    == [(2, 4, 2), (5, 8, 3)]
}

test "a tick of the task's own sleep ends an episode, and is never lost" {
  sleeps = "0 release mid 1; 0 switch low; 2 switch mid; 2 sleep mid dma; 2 switch low"
  expect episodes_of(mid, "{sleeps}; 5 wake mid; 8 end") == [(0, 2, 2), (5, 8, 3)]
  expect episodes_of(mid, "{sleeps}; 2 wake mid; 8 end") == [(0, 8, 8)]
}

test "a tick behind a sleeper goes by the sleeper's urgency, whoever runs" {
  holder = each("high", "peer", "low")
  meanwhile = each("switch idle", "enter t")
  trace = "0 switch {holder}; 0 lock {holder} a; 0 sleep {holder} dma; 0 release mid 1;"
    + "0 switch mid; 0 wait mid a"
  expected: List<(Int, Int, Int)> = if holder == "low" { [(0, 5, 5)] } else { [] }
  other = if holder == "low" { "high" } else { "low" }
  expect episodes_of(mid, "{trace}; 0 switch {other}; 2 {meanwhile}; 5 end") == expected
}

test "of a chain's holders, only the sleeper's urgency counts" {
  trace = "0 switch high; 0 lock high a; 0 sleep high dma; 0 switch low; 0 lock low b;"
    + "0 wait low a; 0 release mid 1; 0 switch mid; 0 wait mid b; 0 switch idle; 3 switch low; 5 end"

  // From 3 the chain stops at low, since it has the processor.
  expect episodes_of(mid, trace) == [(3, 5, 2)]
}

test "a loss is counted once, however many activations are open" {
  expect episodes_of(high, "0 switch low; 1 release high 1; 2 release high 2; 5 end") == [(1, 5, 4)]
}

test "there is no episode without less urgent work in the way" {
  expect episodes_of(low, "0 release low 1; 0 switch high; 5 end").is_empty()
  expect episodes_of(mid, "0 release mid 1; 0 switch peer; 2 switch idle; 5 end").is_empty()
  expect episodes_of(high, "0 switch low; 5 end").is_empty()

  deadlock = "0 release high 1; 0 switch high; 0 lock high a; 0 wait high a; 0 switch low; 5 end"
  expect episodes_of(high, deadlock).is_empty()
}
