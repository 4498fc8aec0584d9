import ./helpers { high, recorded }

// high's deadline is 10.
fn verdicts(trace: Str) -> List<Verdict> {
  recording = recorded(trace)
  recording.ledgers[high].closed.map(activation => recording.verdict(high, activation))
}

const start = "100 release high 1; 100 switch high"

test "a finish on the deadline meets it" {
  expect verdicts("{start}; 100 finish high 1") == [:met]
  expect verdicts("{start}; 110 finish high 1") == [:met]
  expect verdicts("{start}; 111 finish high 1") == [:missed]
}

test "an unfinished activation is missed only once its deadline has passed" {
  expect verdicts("{start}; 110 end") == [:unknown]
  expect verdicts("{start}; 111 end") == [:missed]
  expect verdicts("{start}; 110 gap; 500 resume idle") == [:unknown]
  expect verdicts("{start}; 111 gap; 500 resume idle") == [:missed]
}

test "an activation with a gap in it never meets its deadline, even if the gap has no ticks" {
  back = each(102, 104)
  across = "{start}; 102 gap; {back} state open high 1; {back} resume high"
  expect verdicts("{across}; 105 finish high 1") == [:unknown]
  expect verdicts("{across}; 111 finish high 1") == [:missed]
}

test "nor does one that borders a gap" {
  expect verdicts("{start}; 105 finish high 1; 105 gap; 109 resume idle") == [:unknown]
  expect verdicts("{start}; 105 finish high 1; 106 gap; 109 resume idle") == [:met]
  expect verdicts("90 gap; 100 resume idle; {start}; 105 finish high 1") == [:unknown]
  expect verdicts("90 gap; 99 resume idle; {start}; 105 finish high 1") == [:met]
}

test "one that was released in a gap is judged by what was seen of it" {
  back = "0 gap; 100 state open high 1; 100 resume high"
  expect verdicts("{back}; 110 finish high 1") == [:unknown]
  expect verdicts("{back}; 111 finish high 1") == [:missed]
}
