// The lines of a trace, one at a time. Whether they agree with each other is for the replay.
import ./syntax { Tick, parse_name, parse_number, refuse, words_of }
import ./task_set { TaskId, TaskSet }

pub type Event =
  | release(task: TaskId, number: Tick)
  | finish(task: TaskId, number: Tick)
  | switch(TaskId?)  // With no task, the processor goes idle.
  | enter(interrupt: Str)
  | exit(interrupt: Str)
  | lock_call(call: LockCall, task: TaskId, lock: Str)
  | sleep(task: TaskId, reason: Str)
  | wake(task: TaskId)
  | gap
  | state(Fact)
  | resume(TaskId?)
  | end

pub type LockCall = lock | unlock | wait | timeout

// What the recorder found to be so when it came back from a gap.
pub type Fact =
  | open(task: TaskId, number: Tick)
  | holds(task: TaskId, lock: Str)
  | waits(task: TaskId, lock: Str)
  | sleeps(task: TaskId, reason: Str)
  | inside(interrupt: Str)

// Returns none for a line that's blank or only a comment.
pub fn parse_line(line: [u8], set: TaskSet) -> (Tick, Event)? {
  from line

  // No `gap` line is skipped, or taken for another event, and no other line starts a gap.
  claim if succeeds and words_of(line) returns parts {
    (result is some((_, :gap))) == (parts is [_, "gap"])
      and (result is some((_, :resume(_)))) == (parts is [_, "resume", _])
      and (result is some((_, :end))) == (parts is [_, "end"])
      and if result is some((at, _)) { parts[0].parse_digits(10) == at } else { parts.is_empty() }
  }

  words = words_of(line)
  tick = parse_number(try words.first())
  event: Event = match words[1..] {
    ["release", task, number] => :release(parse_task(task, set), parse_number(number))
    ["finish", task, number] => :finish(parse_task(task, set), parse_number(number))
    ["switch", task] => :switch(parse_task_or_idle(task, set))
    ["enter", interrupt] => :enter(parse_name(interrupt))
    ["exit", interrupt] => :exit(parse_name(interrupt))
    [verb, task, lock] if LockCall.from_name(verb) is some(call) =>
      :lock_call(call, parse_task(task, set), parse_name(lock))
    ["sleep", task, reason] => :sleep(parse_task(task, set), parse_name(reason))
    ["wake", task] => :wake(parse_task(task, set))
    ["gap"] => :gap
    ["state", "open", task, number] => :state(:open(parse_task(task, set), parse_number(number)))
    ["state", "holds", task, lock] => :state(:holds(parse_task(task, set), parse_name(lock)))
    ["state", "waits", task, lock] => :state(:waits(parse_task(task, set), parse_name(lock)))
    ["state", "sleeps", task, reason] => :state(:sleeps(parse_task(task, set), parse_name(reason)))
    ["state", "inside", interrupt] => :state(:inside(parse_name(interrupt)))
    ["resume", task] => :resume(parse_task_or_idle(task, set))
    ["end"] => :end
    [verb, ..] => refuse(advice(verb))
    [] => refuse("expected an event after the tick")
  }

  (tick, event)
}

fn parse_task(word: Str, set: TaskSet) -> TaskId {
  set.find(word) else refuse("'{word}' isn't in the task file")
}

fn parse_task_or_idle(word: Str, set: TaskSet) -> TaskId? {
  if word == "idle" { none } else { parse_task(word, set) }
}

fn advice(verb: Str) -> Text {
  match verb {
    "release" | "finish" => "expected TICK {verb} TASK NUMBER"
    "switch" | "resume" => "expected TICK {verb} TASK, or TICK {verb} idle"
    "enter" | "exit" => "expected TICK {verb} INTERRUPT"
    "lock" | "unlock" | "wait" | "timeout" => "expected TICK {verb} TASK LOCK"
    "sleep" => "expected TICK sleep TASK WHAT"
    "wake" => "expected TICK wake TASK"
    "gap" | "end" => "expected nothing after {verb}"
    "state" => "expected open TASK NUMBER, holds TASK LOCK, waits TASK LOCK, sleeps TASK WHAT "
      + "or inside INTERRUPT after state"
    else => "'{verb}' isn't an event"
  }
}
