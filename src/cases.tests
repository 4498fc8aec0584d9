import ./helpers { high, mid, recorded }

fn explain_last(task: TaskId, trace: Str) -> Text {
  recording = recorded(trace)
  explain(recording, task, recording.ledgers[task].closed.last() else panic("it was released"))
}

test "the longest responses come first, and the earlier of two equal ones" {
  trace = "0 switch high; 0 release high 1; 2 finish high 1; 10 release high 2; 15 finish high 2;"
    + "20 release high 3; 25 finish high 3; 30 release high 4; 33 end"
  closed = recorded(trace).ledgers[high].closed
  expect worst(closed, 3).map(each => each.number) == [2, 3, 4]
  expect worst(closed, 9).size == 4 and worst(closed, 0).is_empty()
}

test "a chain is spelled out, with the largest share first" {
  trace = "0 switch low; 0 lock low a; 0 switch mid; 0 lock mid b; 0 wait mid a; 0 switch high;"
    + "0 release high 1; 1 wait high b; 1 switch peer; 3 switch low; 6 enter dma; 7 exit dma;"
    + "7 switch idle; 8 switch low; 8 wait low b; 8 switch idle; 12 end"
  expect explain_last(high, trace) == """
    high #1: missed its deadline of 10, by at least 2
      released at 0, still open when the trace ends at 12
      response 12+ = 1 running + 11 waiting
      4  33.3%  needs b, held by mid, which needs a, held by low, which needs b, held by mid; deadlock
      3  25.0%  needs b, held by mid, which needs a, held by low; low ran
      2  16.7%  needs b, held by mid, which needs a, held by low; peer ran instead
      1   8.3%  running
      1   8.3%  needs b, held by mid, which needs a, held by low; interrupt dma ran
      1   8.3%  needs b, held by mid, which needs a, held by low; nothing ran

    """
}

test "an overlapping activation says how long it was queued" {
  trace =
    "0 release mid 1; 0 release mid 2; 1 switch high; 2 switch peer; 3 switch low; 3 lock low a;"
      + "3 lock low b; 4 enter dma; 5 exit dma; 5 switch mid; 7 finish mid 1; 10 finish mid 2"
  expect explain_last(mid, trace) == """
    mid #2: met its deadline of 20, with 10 to spare
      released at 0, queued until 7, finished at 10
      response 10 = 3 running + 7 waiting
      3  30.0%  running
      2  20.0%  behind its own earlier activation
      1  10.0%  ready, but the processor was idle
      1  10.0%  preempted by high
      1  10.0%  behind peer, of equal priority
      1  10.0%  ready, but less urgent low ran, holding a and b
      1  10.0%  interrupted by dma

    """
}

test "the end of its time in the queue is a lower bound if the earlier finish wasn't recorded" {
  queued = "0 switch high; 0 release high 1; 2 release high 2"
  across_gap = "{queued}; 3 gap; 90 state open high 2; 90 resume high; 95 finish high 2"
  expect explain_last(high, across_gap)
    .contains("released at 2, queued until at least 3, finished at 95")
  expect explain_last(high, "{queued}; 8 end")
    .contains("released at 2, queued until at least 8, still open when the trace ends at 8")
}

test "an unknown verdict says why" {
  trace =
    "0 gap; 4 state open high 9; 4 resume high; 5 gap; 6 state open high 9; 6 resume high; 7 gap"
  expect explain_last(high, trace) == """
    high #9: unknown, since it touches a trace gap
      released in the gap that ends at 4, lost in the gap that starts at 7
      response 3+ = 2 running + 1 waiting
      2  66.7%  running
      1  33.3%  unknown, in a trace gap

    """

  expect explain_last(high, "0 release high 1")
    .starts_with("high #1: unknown, since the trace ends first")
}

test "a timeline has a row for each change of cause" {
  recording = recorded(
    "0 release mid 1; 0 switch mid; 1 release mid 2; 3 finish mid 1; 4 switch high; 5 switch mid; 5 switch high; 7 switch mid; 12 finish mid 2"
  )

  expect timeline(recording, mid, recording.ledgers[mid].closed[1]) == """
      from  to  ticks
         1   3      2  behind its own earlier activation
         3   4      1  running
         4   7      3  preempted by high
         7  12      5  running

    """
}

test "a timeline starts a new row when the lock changes hands" {
  recording = recorded(
    "0 switch low; 0 lock low a; 0 release high 1; 0 switch high; 0 wait high a; 0 switch idle;"
      + "2 switch low; 2 unlock low a; 2 switch mid; 2 lock mid a; 2 switch idle; 5 end"
  )

  expect timeline(recording, high, recording.ledgers[high].closed[0]) == """
      from  to  ticks
         0   2      2  needs a, held by low; nothing ran
         2   5      3  needs a, held by mid; nothing ran

    """
}
