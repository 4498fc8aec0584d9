// Every activation as a row of CSV, with its ticks added up by kind.
import ./activations { Activation }
import ./causes { Cause }
import ./replay { Recording }
import ./syntax { Tick }
import ./task_set { TaskId }

data Totals {
  running: Int = 0,
  earlier_activation: Int = 0,
  preempted: Int = 0,
  interrupted: Int = 0,
  blocked: Int = 0,
  passed_over: Int = 0,
  idle: Int = 0,
  gap: Int = 0,
  asleep: Int = 0,
}

spec fn total(totals: Totals) -> Int {
  totals.running
    + totals.earlier_activation
    + totals.preempted
    + totals.interrupted
    + totals.blocked
    + totals.passed_over
    + totals.idle
    + totals.gap
    + totals.asleep
}

fn Totals.add(edit self, cause: Cause, ticks: Int) {
  claim total(self) == total(old self) + ticks

  match cause {
    :running => @running += ticks
    :earlier_activation => @earlier_activation += ticks
    :preempted(_) => @preempted += ticks
    :interrupted(_) => @interrupted += ticks
    :blocked(_, _) | :behind_sleeper(_, _) | :deadlocked(_) => @blocked += ticks
    :passed_over(_, _) => @passed_over += ticks
    :idle => @idle += ticks
    :gap => @gap += ticks
    :asleep(_) => @asleep += ticks
  }
}

fn Totals.remove(edit self, cause: Cause, ticks: Int) { @add(cause, -ticks) }

// The totals of one task's ticks in `start..end`. The window slides from each activation to the
// next, since starting afresh would take quadratic time once a task has fallen far behind.
type Window { start: Tick = 0, end: Tick = 0, totals: Totals = Totals {} }
  claim @start <= @end and total(@totals) == @end - @start

// Moves the window to `activation`, from the one before it.
fn Window.slide(take self, recording: Recording, task: TaskId, activation: Activation) -> Window {
  require @start <= activation.release and activation.turn == max(activation.release, @end)
  claim terminates

  // The running and waiting ticks add up to the response time.
  claim total(result.totals) == activation.end - activation.release

  var totals = Totals {}
  if activation.release < @end {
    // The two overlap. To this activation, all the running in the old window was for earlier ones.
    totals = Totals {
      ..@totals,
      running: 0,
      earlier_activation: @totals.earlier_activation + @totals.running,
    }

    // Take out the ticks before its release. They're explained again as a queued activation's, so
    // that the running among them comes out of the column that it was just moved to.
    var tick = @start
    while tick < activation.release {
      // The totals cover what's left of the old window.
      invariant tick <= activation.release and total(totals) == @end - tick

      step = causes.queued_step(recording, task, tick, activation.release)
      totals.remove(step.cause, step.end - tick)
      tick = step.end
    }
  }

  // Its own turn is the part that's new.
  var tick = activation.turn
  while tick < activation.end {
    step = causes.task_step(recording, task, tick, activation.end)
    totals.add(step.cause, step.end - tick)
    tick = step.end
  }

  Window { start: activation.release, end: activation.end, totals }
}

const header = "task,activation,verdict,release,end,response,whole,"
  + "running,earlier_activation,preempted,interrupted,blocked,passed_over,idle,gap,asleep\n"

pub fn write<E>(recording: Recording, tasks: [TaskId], print: fn([u8]) fails E) {
  print(header)
  for task in tasks {
    var window = Window {}
    for activation in recording.ledgers[task].closed {
      window = window.slide(recording, task, activation)
      print(row(recording, task, activation, window.totals))
    }
  }
}

fn row(recording: Recording, task: TaskId, activation: Activation, totals: Totals) -> Text {
  "{recording.set.name(task)},{activation.number},{recording.verdict(task, activation).name},"
    + "{activation.release},{activation.end},{activation.response()},{activation.is_whole()},"
    + "{totals.running},{totals.earlier_activation},{totals.preempted},{totals.interrupted},"
    + "{totals.blocked},{totals.passed_over},{totals.idle},{totals.gap},{totals.asleep}\n"
}
