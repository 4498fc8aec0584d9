// Picks the worst activations, and explains each.
import ./activations { Activation }
import ./causes { Step, is_true_of }
import ./replay { Recording }
import ./syntax { Tick }
import ./task_set { TaskId }
import ./wording { cause_table, cause_text, indented_table, response_text }

spec fn took(activation: Activation) -> Int { activation.end - activation.release }

// Returns the activation with the longest response, without the cost of ranking the others.
pub fn slowest(activations: [Activation]) -> Activation? {
  claim (result is none) == activations.is_empty()

  // The worst response is never understated.
  claim if result is some(chosen) {
    activations.has(chosen) and every each in activations { took(each) <= took(chosen) }
  }

  activations.max_by(each => each.response())
}

// Returns the `count` activations with the longest responses. Of equal ones, the earliest is first.
pub fn worst(activations: [Activation], count: Size) -> List<Activation> {
  claim result.size == min(count, activations.size)
  claim every each in result { result.count_of(each) <= activations.count_of(each) }
  claim every i in 0..result.size {
    every j in i + 1..result.size { took(result[i]) >= took(result[j]) }
  }

  // No activation is left out in favor of a quicker one.
  claim every each in activations {
    result.has(each) or every shown in result { took(shown) >= took(each) }
  }

  var ranked = copy activations
  ranked.sort_by_int(each => -each.response())
  ranked.truncate(count)
  ranked
}

pub fn explain(recording: Recording, task: TaskId, activation: Activation) -> Text {
  shares = causes.shares(recording, task, activation)
  running = shares.get(:running) else 0
  "{recording.set.name(task)} #{activation.number}: {verdict_text(recording, task, activation)}\n"
    + "  {period_text(activation)}\n"
    + "  response {response_text(activation)} = {running} running + {activation.response() - running} waiting\n"
    + cause_table(recording, task, shares)
}

fn verdict_text(recording: Recording, task: TaskId, activation: Activation) -> Text {
  deadline = recording.set.tasks[task].deadline
  match recording.verdict(task, activation) {
    :met => "met its deadline of {deadline}, with {deadline - activation.response()} to spare"
    :missed => {
      at_least = if activation.is_whole() { "" } else { "at least " }
      "missed its deadline of {deadline}, by {at_least}{activation.response() - deadline}"
    }
    :unknown if recording.gaps.touch(activation.release, activation.end) =>
      "unknown, since it touches a trace gap"
    :unknown => "unknown, since the trace ends first"
  }
}

fn period_text(activation: Activation) -> Text {
  start = if activation.saw_release() { "released at" } else { "released in the gap that ends at" }
  end = match activation.ending {
    :finished => "finished at"
    :lost => "lost in the gap that starts at"
    :still_open => "still open when the trace ends at"
  }

  overlap = match activation.queued_behind {
    none => ""
    some(:finished) => ", queued until {activation.turn}"
    some(:lost | :still_open) => ", queued until at least {activation.turn}"
  }

  "{start} {activation.release}{overlap}, {end} {activation.end}"
}

// Splits the activation's ticks into steps. Neighboring ticks with the same cause share a step.
fn timeline_steps(recording: Recording, task: TaskId, activation: Activation) -> List<Step> {
  claim covers(result, activation.release, activation.end)

  // No row blames a task, a lock or an interrupt for a tick that wasn't its doing.
  claim every step in result { is_true_throughout(recording, task, activation.turn, step) }
  claim every i in 1..result.size { result[i - 1].cause != result[i].cause }

  var steps = List<Step>(), tick = activation.release
  while tick < activation.end {
    step = causes.activation_step(recording, task, activation.turn, tick, activation.end)
    tick = step.end
    if edit steps.last() is some(previous) and previous.cause == step.cause {
      previous.end = tick
    } else {
      steps.push(step)
    }
  }

  steps
}

// Whether the steps go from `start` to `end`, with no tick left out or repeated.
spec fn covers(steps: [Step], start: Tick, end: Tick) -> Bool {
  (steps.last()?.end else start) == end and every i, step in steps {
    step.start < step.end and step.start == if i == 0 { start } else { steps[i - 1].end }
  }
}

spec fn is_true_throughout(recording: Recording, task: TaskId, turn: Tick, step: Step) -> Bool {
  (step.cause is not :running or turn <= step.start)
    and (step.cause is not :earlier_activation or step.end <= turn)
    and every tick in step.start..step.end { is_true_of(recording, task, step.cause, tick) }
}

pub fn timeline(recording: Recording, task: TaskId, activation: Activation) -> Text {
  var rows: List<List<Text>> = [["from", "to", "ticks"]]
  for Step { start, end, cause } in timeline_steps(recording, task, activation) {
    rows.push(["{start}", "{end}", "{end - start}", cause_text(recording, task, cause)])
  }

  indented_table(rows, [:right, :right, :right, :left])
}
