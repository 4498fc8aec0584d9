import random
import ./causes
import ./helpers { four_tasks, high, low, recorded, refusal }
import ./lines { Line, random_line }
import ./listing
import ./processor { InterruptId, Owner }
import ./report

fn owners(trace: Str) -> List<Owner> {
  recording = recorded(trace)
  List.filled_by(
    recording.end - recording.start,
    at => recording.processor.owners.at(recording.start + at),
  )
}

const first_interrupt = Owner.interrupt(InterruptId(0))
const second_interrupt = Owner.interrupt(InterruptId(1))

test "the last switch on a tick gets that tick" {
  expect owners("5 switch low; 6 switch idle; 6 switch high; 7 switch idle; 8 end")
    == [:task(low), :task(high), :idle]
}

test "interrupts nest, and a switch inside one waits for it to exit" {
  expect owners("0 enter a; 1 enter b; 1 switch high; 2 exit b; 3 exit a; 4 end")
    == [first_interrupt, second_interrupt, first_interrupt, :task(high)]
}

test "only what's stated again is carried across a gap" {
  expect owners("0 enter a; 1 gap; 2 resume low; 3 end") == [first_interrupt, :gap, :task(low)]
  expect owners("0 gap; 1 state inside a; 1 resume low; 2 exit a; 3 end")
    == [:gap, first_interrupt, :task(low)]
}

test "a gap may be empty, or last to the end" {
  expect recorded("1 gap; 1 resume idle; 4 gap; 6 end").gaps.all
    == [Gap { start: 1, end: 1 }, Gap { start: 4, end: 6 }]
  expect recorded("4 gap").gaps.all == [Gap { start: 4, end: 4 }]
  expect recorded("4 gap; 6 state inside a").gaps.all == [Gap { start: 4, end: 6 }]
}

test "a line that can't be read is refused" {
  expect refusal("1") == "expected an event after the tick"
  expect refusal("1 jump low") == "'jump' isn't an event"
  expect refusal("1 switch") == "expected TICK switch TASK, or TICK switch idle"
  expect refusal("1 release low") == "expected TICK release TASK NUMBER"
  expect refusal("1 exit") == "expected TICK exit INTERRUPT"
  expect refusal("1 wait low a b") == "expected TICK wait TASK LOCK"
  expect refusal("1 sleep low") == "expected TICK sleep TASK WHAT"
  expect refusal("1 wake low dma") == "expected TICK wake TASK"
  expect refusal("0 gap; 1 state sleeps low").contains("sleeps TASK WHAT or inside")
  expect refusal("1 gap 5") == "expected nothing after gap"
  expect refusal("0 gap; 1 state open low").starts_with("expected open TASK NUMBER, holds")
  expect refusal("1 switch yaw") == "'yaw' isn't in the task file"
  expect refusal("switch low").starts_with("'switch' isn't a whole number")
}

test "no name that would need quoting gets into the report" {
  event = each(
    "enter a,b",
    "lock low a,b",
    "sleep low a,b",
    "state sleeps low a,b",
    "state inside a,b",
    "state holds low a,b",
    "state waits low a,b",
  )
  expect refusal("1 {event}").starts_with("'a,b' isn't a name")
}

test "an event that contradicts earlier ones is refused" {
  expect refusal("5 switch low; 4 end") == "time goes backward, from 5 to 4"
  expect refusal("5 end; 5 switch low") == "the trace has already ended"
  expect refusal("1 enter a; 2 enter a") == "a was already entered, and hasn't exited"
  expect refusal("1 enter a; 2 enter b; 3 exit a") == "a isn't the innermost interrupt in progress"
  expect refusal("1 exit a") == "a isn't the innermost interrupt in progress"
  expect refusal("1 resume low") == "there is no gap to resume from"
  expect refusal("1 gap; 2 switch low") == "expected a resume, since a gap began at 1"
  expect refusal("1 gap; 2 state inside a; 3 resume low")
    == "expected a resume at 2, on the same tick as its state lines"
}

// The bench only writes traces that are true. This keeps whatever nonsense isn't refused, and may
// stop anywhere, even between state lines.
test "any trace that's accepted can be reported on" (seed: u64, length: u8) {
  var replay = Replay(four_tasks()), rng = random.new(seed), lines = List<Line>()
  replay.add_line("0 switch idle")
  for _ in 0..Int(length) * 6 {
    line = random_line(lines, edit rng)
    if line.verb == "end" { continue }  // Nothing would be accepted after it.
    var attempt = copy replay
    attempt.add_line(line.written()) catch _ { continue }
    replay = attempt
    lines.push(line)
  }

  recording = try replay.finish()
  tasks = recording.set.most_urgent_first()
  report.write(recording, report.Contents { tasks, worst_count: 9, episode_count: 9 }, _ => {})
  listing.write(recording, tasks, _ => {})
  for task in tasks {
    for activation in recording.ledgers[task].closed {
      if causes.shares(recording, task, activation).has(:gap) {
        expect recording.verdict(task, activation) != :met
      }
    }
  }
}
