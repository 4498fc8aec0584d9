import ./helpers { high, recorded, refusal }

// Returns what high is asleep on at each tick, or - while it's awake.
fn reasons(trace: Str) -> Text {
  recording = recorded(trace)
  names = List.filled_by(recording.end, tick => {
    id = recording.sleeps.reason[high].at(tick) else return "-"
    "{recording.sleeps.reason_name(id)}"
  })

  names.join(" ")
}

// From 1, high is asleep, but still has the processor.
const asleep = "0 switch high; 1 sleep high dma"

test "a sleep lasts until its wake, whoever has the processor, and a release doesn't end it" {
  meanwhile = each("release high 1", "switch low", "switch idle", "enter dma")
  expect reasons("{asleep}; 2 {meanwhile}; 3 wake high; 4 end") == "- dma dma -"
}

test "a sleep is carried across a gap only if it's stated again" {
  expect reasons("{asleep}; 2 gap; 3 resume idle; 4 end") == "- dma - -"
  expect reasons("{asleep}; 2 gap; 3 state sleeps high adc; 3 resume {each("idle", "high")}; 4 end")
    == "- dma - adc"
}

test "a sleeper can do nothing, even while it has the processor" {
  event = each(
    "finish high 1",
    "lock high c",
    "unlock high b",
    "wait high a",
    "sleep high adc",
    "switch high",
  )

  trace = "0 switch low; 0 lock low a; 0 release high 1; 0 switch high; 0 lock high b; {asleep}"
  expect refusal("{trace}; 2 {event}") == "high is asleep on dma"
  expect refusal("{trace}; 2 wake high; 2 {event}") == "accepted"
}

test "a sleep or a wake that can't have happened is refused" {
  expect refusal("0 sleep high dma") == "high isn't running"
  expect refusal("0 switch high; 0 enter t; 0 sleep high dma") == "high isn't running"
  expect refusal("0 switch low; 0 lock low a; 0 switch high; 0 wait high a; 1 sleep high dma")
    == "high is still waiting for a"
  expect refusal("0 wake high") == "high isn't asleep"
  expect refusal("{asleep}; 2 gap; 3 resume idle; 4 wake high") == "high isn't asleep"
}

test "after a gap, a task sleeps once at most, and doesn't both sleep and wait" {
  sleeps = "5 state sleeps high dma"
  waits = "5 state waits high a"
  expect refusal("0 gap; {sleeps}; {each(sleeps, waits)}") == "high is asleep on dma"
  expect refusal("0 gap; {waits}; {sleeps}") == "high is still waiting for a"
}
