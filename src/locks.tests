import sim
import ./helpers { high, low, recorded, refusal }

const a = LockId(0)
const b = LockId(1)

// low holds a from 1, and high waits for it from 2.
const contended = "0 switch low; 1 lock low a; 2 switch high; 2 wait high a; 2 switch low"

test "a lock may be handed to a waiter that isn't running" {
  locks = recorded("{contended}; 5 unlock low a; 6 lock high a").locks
  expect [0, 1, 4, 5, 6].map(tick => locks.holder[a].at(tick)) == [none, low, low, none, high]
  expect [1, 2, 5, 6].map(tick => locks.wanted[high].at(tick)) == [none, a, a, none]
}

test "a wait may be repeated, or time out" {
  locks =
    recorded("{contended}; 3 switch high; 3 wait high a; 4 switch low; 7 timeout high a").locks
  expect [2, 6, 7].map(tick => locks.wanted[high].at(tick)) == [a, a, none]
}

test "locks may be unlocked in any order" {
  locks = recorded("0 switch low; 1 lock low a; 2 lock low b; 3 unlock low a; 4 unlock low b").locks
  expect [1, 2, 3, 4].map(tick => copy locks.held[low].at(tick)) == [[a], [a, b], [b], []]
}

test "holds and waits are carried across a gap only if they're stated again" {
  forgotten = recorded("{contended}; 3 gap; 9 resume low").locks
  expect forgotten.holder[a].at(9) is none and forgotten.wanted[high].at(9) is none
  expect forgotten.held[low].at(9).is_empty()

  stated =
    recorded("{contended}; 3 gap; 9 state waits high a; 9 state holds low a; 9 resume low").locks
  expect stated.holder[a].at(9) == low and stated.wanted[high].at(9) == a
}

test "a lock event that can't have happened is refused" {
  expect refusal("0 lock low a") == "low isn't running"
  expect refusal("0 switch low; 1 wait low a") == "a is free, so there is nothing to wait for"
  expect refusal("{contended}; 3 lock high a") == "a is held by low"
  expect refusal("{contended}; 3 lock low a") == "a is held by low"
  expect refusal("{contended}; 3 unlock low b") == "low doesn't hold b"
  expect refusal("{contended}; 3 switch mid; 3 unlock low a") == "low isn't running"
  expect refusal("{contended}; 3 wait mid a") == "mid isn't running"
  expect refusal("{contended}; 3 timeout mid a") == "mid isn't waiting for a"
  expect refusal("0 gap; 1 state holds low a; 1 state holds mid a") == "a is held by low"
}

test "a task that waits for a lock can do nothing else" {
  event = each("finish high 1", "lock high c", "wait high b", "unlock high d")
  expect refusal(
    "0 release high 1; 0 switch high; 0 lock high d; {contended}; 3 lock low b; 3 switch high; 3 {event}"
  ) == "high is still waiting for a"
}

test "a task that never unlocks doesn't use more memory for each lock that it takes" {
  trace = List.filled_by(4000, n => "{n} lock low buffer{n}").join(";")
  expect sim.bytes_allocated(() => { _ = recorded("0 switch low; {trace}") }) < 4000 * 2000
}
