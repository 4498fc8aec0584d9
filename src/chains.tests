import ./helpers { high, low, mid, recorded }

// Describes what high is behind at `tick`, and until when.
fn chain_at(trace: Str, tick: Tick) -> Text {
  recording = recorded("{trace}; 99 end")
  chain = follow(recording.locks, high, recording.processor.owners.at(tick), tick, 99)
  links = chain.links.map(link => {
    "{recording.locks.name(link.lock)}:{recording.set.name(link.holder)} "
  })

  "{links.join("")}{if chain.is_deadlock { "deadlock " } else { "" }}until {chain.end}"
}

// From 3, high waits for a, which mid holds.
const one_link = "0 switch low; 0 lock low b; 1 switch mid; 1 lock mid a; 2 switch high; 3 wait high a; 3 switch mid"

// From 5, mid waits for b, which low holds. It runs until 6.
const two_links = "{one_link}; 5 wait mid b; 6 switch low"

test "a chain grows and shrinks as its holders wait and unlock" {
  trace = "{two_links}; 8 unlock low b; 9 lock mid b; 9 switch mid; 12 unlock mid a"
  expect chain_at(trace, 0) == "until 3"
  expect chain_at(trace, 6) == "a:mid b:low until 8"
  expect chain_at(trace, 8) == "a:mid until 9"
  expect chain_at(trace, 12) == "until 99"
}

test "a chain stops at a holder that's still running" {
  expect chain_at(two_links, 5) == "a:mid until 99"
}

test "a wait moves to a task that takes the lock first" {
  expect chain_at("{one_link}; 4 unlock mid a; 4 switch low; 4 lock low a", 4) == "a:low until 99"
}

test "a circle is a deadlock, whether or not the task is part of it" {
  expect chain_at("{two_links}; 7 wait low a; 7 switch idle", 7)
    == "a:mid b:low a:mid deadlock until 99"
  expect chain_at("0 switch high; 0 lock high a; 0 wait high a; 0 switch idle", 0)
    == "a:high deadlock until 99"
}

test "a circle is a deadlock even if a holder in it, or on the way to it, has the processor" {
  trace = "{two_links}; 7 wait low a; 8 switch mid; 9 timeout low a"
  expect chain_at(trace, each(7, 8)) == "a:mid b:low a:mid deadlock until 9"
  expect chain_at(trace, 9) == "a:mid until 99"
  expect chain_at("{two_links}; 7 wait low b; 7 switch mid", 7)
    == "a:mid b:low b:low deadlock until 99"
}
