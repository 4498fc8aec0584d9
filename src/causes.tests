import ./helpers { high, low, mid, peer, recorded }

const a = LockId(0)
const b = LockId(1)
const dma = ReasonId(0)

// Returns the shares of the task's last activation.
fn last_shares(task: TaskId, trace: Str) -> List<(Cause, Int)> {
  recording = recorded(trace)
  activation = recording.ledgers[task].closed.last() else panic("the task was released")
  shares(recording, task, activation).map((cause, ticks) => (cause, ticks))
}

test "a ready task's wait goes to whatever had the processor" {
  trace =
    "0 release mid 1; 1 switch high; 3 switch peer; 6 enter timer; 10 exit timer; 10 switch low;"
      + "15 lock low a; 21 switch mid; 28 finish mid 1"
  expect last_shares(mid, trace) == [
    (:idle, 1),
    (:preempted(high), 2),
    (:preempted(peer), 3),
    (:interrupted(InterruptId(0)), 4),
    (:passed_over(low, []), 5),
    (:passed_over(low, [a]), 6),
    (:running, 7),
  ]
}

test "the work of an earlier activation isn't its successor's own" {
  trace = "0 release mid 1; 0 switch mid; 20 release mid 2; 21 switch high; 23 switch mid;"
    + "25 finish mid 1; 29 finish mid 2"
  expect last_shares(mid, trace) == [(:earlier_activation, 3), (:preempted(high), 2), (:running, 4)]
}

test "a blocked task's wait names the chain, and what ran meanwhile" {
  trace = "0 switch low; 0 lock low a; 0 switch mid; 0 lock mid b; 0 wait mid a; 0 switch high;"
    + "0 release high 1; 1 wait high b; 1 switch peer; 3 switch low; 6 wait low b; 6 switch idle; 10 end"
  chain = [Link { lock: b, holder: mid }, Link { lock: a, holder: low }]
  expect last_shares(high, trace) == [
    (:running, 1),
    (:blocked(chain, :task(peer)), 2),
    (:blocked(chain, :task(low)), 3),
    (:deadlocked([chain[0], chain[1], chain[0]]), 4),
  ]
}

test "a sleeper runs while it has the processor, and is then asleep, whoever runs" {
  trace = "0 release mid 1; 0 switch mid; 0 sleep mid dma; 1 enter t; 2 exit t; 3 switch high;"
    + "4 switch idle; 5 switch low; 6 sleep low adc; 7 wake mid; 8 end"
  expect last_shares(mid, trace) == [(:running, 2), (:asleep(dma), 5), (:passed_over(low, []), 1)]
}

test "nobody is blamed for the ticks of a gap" {
  trace =
    "0 switch low; 0 lock low a; 0 switch high; 0 release high 1; 0 wait high a; 0 switch idle;"
      + "1 gap; 3 state open high 1; 3 resume high; 6 finish high 1"
  expect last_shares(high, trace)
    == [(:blocked([Link { lock: a, holder: low }], :idle), 1), (:gap, 2), (:running, 3)]
}

test "an activation may take no time, or all the time there is" {
  expect last_shares(high, "5 switch high; 5 release high 1; 5 finish high 1").is_empty()
  expect last_shares(high, "0 switch high; 0 release high 1; {Int.max_value()} finish high 1")
    == [(:running, Int.max_value())]
}

test "a task that spins in a deadlock is still running in its own case" {
  trace = "0 release low 1; 0 switch low; 0 lock low a; 0 wait low a; 5 switch idle; 7 end"
  expect last_shares(low, trace)
    == [(:running, 5), (:deadlocked([Link { lock: a, holder: low }]), 2)]
}
