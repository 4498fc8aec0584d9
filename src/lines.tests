// A trace's lines as values, and random ones. This calls none of the program's code.
import random

// `subject` is a task, an interrupt or idle.
pub data Line {
  tick: Int = 0,
  verb: Text,
  subject: Text = "",
  lock: Text = "",
  reason: Text = "",
  number: Int? = none,
}

pub fn Line.written(self) -> Text {
  "{@tick} {@verb} {@subject} {@lock}{@reason}{@number.map(number => "{number}") else ""}"
}

pub fn numbers(lines: [Line], task: Str, verbs: [Str]) -> List<Int> {
  lines.filter_map(line => {
    if line.subject == task and verbs.has(line.verb) { line.number } else { none }
  })
}

// Returns the numbers of the activations that the lines release, or state to be open.
pub fn begun(lines: [Line], task: Str) -> List<Int> {
  numbers(lines, task, ["release", "state open"])
}

// Returns a line to follow `lines`. It can always be read, but more often than not contradicts
// them.
pub fn random_line(lines: [Line], edit rng: random.Rng) -> Line {
  tick = max(0, (lines.last()?.tick else 0) + [-1, 0, 0, 0, 0, 0, 1, 1][rng.below(8)])
  task = ["high", "mid", "low"][rng.below(3)]
  name = ["a", "b"][rng.below(2)]
  match rng.below(23) {
    0..=4 => {
      number = max(0, (begun(lines, task).max() else 2) + rng.below(5) - 2)
      verb = ["release", "finish", "state open"][rng.below(3)]
      Line { tick, verb, subject: task, number }
    }
    5..=13 => {
      verb = ["lock", "unlock", "wait", "timeout", "state holds", "state waits"][rng.below(6)]
      Line { tick, verb, subject: task, lock: name }
    }
    14 | 15 => {
      verb = ["enter", "exit", "exit", "exit", "exit", "state inside"][rng.below(6)]
      Line { tick, verb, subject: name }
    }
    16..=18 => {
      subject = if rng.below(6) == 0 { "idle" } else { task }
      Line { tick, verb: ["switch", "resume"][rng.below(2)], subject }
    }
    19 => Line { tick, verb: ["sleep", "state sleeps"][rng.below(2)], subject: task, reason: name }
    20 | 21 => Line { tick, verb: "wake", subject: task }
    else => Line { tick, verb: if rng.below(3) == 0 { "gap" } else { "end" } }
  }
}
