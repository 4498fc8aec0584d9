// A referee that says whether a line may come next in a trace, going by README.md and NOTES.md. It
// keeps no state, but looks back through the lines each time, and calls none of the program's code.
// The program has to accept exactly the lines that it allows.
import random
import ./helpers { four_tasks }
import ./lines { Line, begun, numbers, random_line }
import ./replay { Replay }

// Splits the lines around the last gap. With no gap, they're all in the second part.
fn split_at_gap(lines: [Line]) -> ([Line], [Line]) {
  at = lines.find_last_where(line => line.verb == "gap") else 0
  (lines[..at], lines[at..])
}

// This and the next five are given only the lines since the last gap.
fn still_open(known: [Line], task: Str) -> List<Int> {
  finished = numbers(known, task, ["finish"])
  begun(known, task).filter(number => not finished.has(number))
}

fn interrupts(known: [Line]) -> List<Text> {
  var nested = List<Text>()
  for line in known {
    if line.verb is "enter" | "state inside" { nested.push(line.subject) }
    if line.verb == "exit" { nested.pop() }
  }

  nested
}

fn is_running(known: [Line], task: Str) -> Bool {
  dispatch = known.last_where(line => line.verb is "switch" | "resume") else return false
  dispatch.subject == task and interrupts(known).is_empty()
}

fn holder(known: [Line], lock: Str) -> Text? {
  last = try known.last_where(line => {
    line.lock == lock and line.verb is "lock" | "unlock" | "state holds"
  })

  if last.verb == "unlock" { none } else { last.subject }
}

fn wanted(known: [Line], task: Str) -> Text? {
  last = try known.last_where(line => {
    line.subject == task and line.verb is "wait" | "state waits" | "lock" | "timeout"
  })

  if last.verb is "lock" | "timeout" { none } else { last.lock }
}

fn is_asleep(known: [Line], task: Str) -> Bool {
  last = known.last_where(line => {
    line.subject == task and line.verb is "sleep" | "state sleeps" | "wake"
  })

  last is some(line) and line.verb != "wake"
}

fn may_follow(lines: [Line], line: Line) -> Bool {
  known = split_at_gap(lines).1
  if lines.last() is some(last) {
    if last.verb == "end" or line.tick < last.tick { return false }
    if last.verb.starts_with("state") and line.tick != last.tick { return false }
  }

  if line.verb == "end" { return true }
  is_in_gap = known.any(each => each.verb == "gap") and known.all(each => each.verb != "resume")
  if is_in_gap != (line.verb == "resume" or line.verb.starts_with("state")) { return false }
  if is_asleep(known, line.subject) {
    if line.verb is "finish" | "lock" | "unlock" | "wait" | "switch" { return false }
    if line.verb is "sleep" | "state sleeps" | "state waits" { return false }
  }

  if line.number is some(number) { return is_number_right(lines, line, number) }
  if not line.lock.is_empty() { return is_lock_call_right(known, line) }
  match line.verb {
    "enter" | "state inside" => not interrupts(known).has(line.subject)
    "exit" => interrupts(known).last() == line.subject
    "sleep" => is_running(known, line.subject) and wanted(known, line.subject) is none
    "state sleeps" => wanted(known, line.subject) is none
    "wake" => is_asleep(known, line.subject)

    // If any of a task's activations is open, its newest one is.
    "resume" => known.all(each => {
      each.verb != "state open"
        or begun(known, each.subject).max() == begun(lines, each.subject).max()
    })
    else => true
  }
}

fn is_number_right(lines: [Line], line: Line, number: Int) -> Bool {
  (earlier, known) = split_at_gap(lines)
  task = line.subject
  if line.verb == "finish" {
    return is_running(known, task)
      and wanted(known, task) is none
      and still_open(known, task).first() == number
  }

  // Only a gap can hide an activation.
  if begun(known, task).last() is some(previous) { return number == previous + 1 }
  begun(earlier, task).all(each => each < number)
    or (line.verb == "state open" and still_open(split_at_gap(earlier).1, task).has(number))
}

fn is_lock_call_right(known: [Line], line: Line) -> Bool {
  task = line.subject
  is_free = holder(known, line.lock) is none
  waits_for_it = wanted(known, task) == line.lock
  waits_for_none = wanted(known, task) is none
  match line.verb {
    "lock" => is_free and (waits_for_it or (waits_for_none and is_running(known, task)))
    "unlock" => holder(known, line.lock) == task and waits_for_none and is_running(known, task)
    "wait" => not is_free and (waits_for_it or waits_for_none) and is_running(known, task)
    "timeout" => waits_for_it
    "state holds" => is_free
    "state waits" => waits_for_it or waits_for_none
    else => panic("that isn't a lock call")
  }
}

// A trace that the program and the referee have both accepted so far.
data Trial { lines: List<Line> = [], replay: Replay = Replay(four_tasks()) }

// Returns the longer trace, or none if the line is refused.
fn Trial.extended(self, line: Line) -> Trial? {
  var replay = copy @replay, is_accepted = true
  replay.add_line(line.written()) catch _ { is_accepted = false }
  lines = @lines + [line]
  if is_accepted != may_follow(@lines, line) {
    outcome = if is_accepted { "accepted" } else { "refused" }
    panic("wrongly {outcome}: {lines.map(each => each.written()).join("; ")}")
  }

  if is_accepted { Trial { lines, replay } } else { none }
}

// Tries every way to go on for `depth` more lines, and returns how many reached that depth.
fn Trial.explore(self, choices: [Line], depth: Int) -> Int {
  if depth == 0 { return 1 }
  choices.sum(line => if @extended(line) is some(next) {
    next.explore(choices, depth - 1)
  } else {
    0
  })
}

fn high_running() -> Trial {
  Trial {}.extended(Line { verb: "switch", subject: "high" }) else panic("a switch is allowed")
}

test "every short trace of one task's activations is judged as the referee judges it" {
  var choices: List<Line> = [Line { verb: "gap" }, Line { verb: "resume", subject: "high" }]
  for verb in ["release", "finish", "state open"] {
    for number in 1..=4 { choices.push(Line { verb, subject: "high", number }) }
  }

  expect high_running().explore(choices, 8) > 1000
}

test "a line is refused exactly when it contradicts those before it" (seed: u64) {
  var trial = Trial {}, rng = random.new(seed)
  for _ in 0..460 {
    line = random_line(trial.lines, edit rng)
    next = trial.extended(line) else continue
    if line.verb == "end" {
      expect next.extended(random_line(next.lines, edit rng)) is none
    } else {
      trial = next
    }
  }
}

test "the random lines of each kind are both accepted and refused" {
  var outcomes = Set<(Text, Bool)>(), trial = Trial {}, rng = random.new(1)
  for step in 0..4000 {
    if step % 400 == 0 { trial = Trial {} }
    line = random_line(trial.lines, edit rng)
    next = trial.extended(line)
    outcomes.add((line.verb, next is not none))
    if line.verb != "end" and next is some(longer) { trial = longer }
  }

  expect outcomes.size == 19 * 2
}
