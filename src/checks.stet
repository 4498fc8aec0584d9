// Whether each task passes, for a script that has to decide if a build is good.
import ./activations { Activation }
import ./cases
import ./gaps { Gap }
import ./hidden_misses { first_gap_that_may_hide_miss, may_hide_miss }
import ./replay { Recording }
import ./syntax { Tick }
import ./task_set { TaskId }
import ./wording { response_text }

type Outcome = passed | failed | unknown(Doubt) | nothing_to_check

// Why a task with no recorded miss can't pass.
type Doubt =
  | activations_in_gaps  // A gap touched an activation, or hid a whole one.
  | gap_may_hide_miss(start: Tick)
  | cut_short

// What one task's counted activations come to.
data Check {
  met: Size,
  missed: Size,
  unknown: Size,
  unseen: Int,
  worst: Activation?,
  gap_that_may_hide_miss: Gap?,  // the earliest one
  is_cut_short: Bool,
}

spec fn is_late(recording: Recording, task: TaskId, activation: Activation) -> Bool {
  activation.end - activation.release > recording.set.tasks[task].deadline
}

// A run stops at an arbitrary moment, so what's still open then counts only if it's already late.
fn is_counted(recording: Recording, task: TaskId, activation: Activation) -> Bool {
  activation.ending != :still_open or recording.verdict(task, activation) == :missed
}

fn check(recording: Recording, task: TaskId) -> Check {
  spec closed = recording.ledgers[task].closed

  // A task fails exactly when one of its activations was seen open past its deadline.
  claim (result.outcome() == :failed) == any each in closed { is_late(recording, task, each) }

  // Its activations are in doubt only on account of one that's over, and that the trace doesn't
  // settle.
  claim if result.outcome() == :unknown(:activations_in_gaps) {
    recording.ledgers[task].unseen_count() > 0 or any each in closed {
      each.ending != :still_open and recording.verdict(task, each) == :unknown
    }
  }

  // It has nothing to check only if every activation was still open at the end.
  claim if result.outcome() == :nothing_to_check {
    every each in closed { each.ending == :still_open }
  }

  // The worst is a counted activation, and no counted one took longer.
  claim if result.worst is some(worst) {
    closed.has(worst) and (worst.ending != :still_open or is_late(recording, task, worst))
  }

  claim every each in closed {
    if each.ending != :still_open or is_late(recording, task, each) {
      result.worst is some(worst) and each.end - each.release <= worst.end - worst.release
    }
  }

  ledger = recording.ledgers[task]
  counted = ledger.closed.filter(each => is_counted(recording, task, each))
  var met = 0, missed = 0, unknown = 0
  for at, activation in counted {
    invariant (missed > 0) == any each in counted[..at] { is_late(recording, task, each) }
    invariant (unknown > 0)
      == any each in counted[..at] { recording.verdict(task, each) == :unknown }
    invariant met >= 0 and missed >= 0 and unknown >= 0 and met + missed + unknown == at

    match recording.verdict(task, activation) {
      :met => met += 1
      :missed => missed += 1
      :unknown => unknown += 1
    }
  }

  Check {
    met,
    missed,
    unknown,
    unseen: ledger.unseen_count(),
    worst: cases.slowest(counted),
    gap_that_may_hide_miss: first_gap_that_may_hide_miss(recording, task)
      .map(index => recording.gaps.all[index]),
    is_cut_short: recording.is_cut_short,
  }
}

fn Check.outcome(self) -> Outcome {
  if @missed > 0 { return :failed }
  if @unknown > 0 or @unseen > 0 { return :unknown(:activations_in_gaps) }
  if @gap_that_may_hide_miss is some(gap) { return :unknown(:gap_may_hide_miss(gap.start)) }
  if @is_cut_short { return :unknown(:cut_short) }
  if @met > 0 { :passed } else { :nothing_to_check }
}

// Whether the run is known to have met the deadlines of `tasks`.
pub fn all_pass(recording: Recording, tasks: [TaskId]) -> Bool {
  require every task in tasks {
    Int(task) < recording.set.tasks.size and Int(task) < recording.ledgers.items.size
  }

  // It passes exactly when the trace wasn't cut short, nothing is unseen, no gap may hide a miss,
  // and each activation met its deadline or was still open with time left.
  claim result == every task in tasks {
    not recording.is_cut_short
      and recording.ledgers[task].unseen_count() <= 0
      and (every index in 0..recording.gaps.all.size { not may_hide_miss(recording, task, index) })
      and every each in recording.ledgers[task].closed {
        recording.verdict(task, each) == :met
          or (each.ending == :still_open and not is_late(recording, task, each))
      }
  }

  // A build is never called good with a late activation, or on the word of one that touches a gap.
  claim if result {
    every task in tasks {
      every each in recording.ledgers[task].closed {
        not is_late(recording, task, each)
          and (each.ending == :still_open
            or every gap in recording.gaps.all { gap.end < each.release or each.end < gap.start })
      }
    }
  }

  for task in tasks {
    if check(recording, task).outcome() is not :passed | :nothing_to_check { return false }
  }

  true
}

pub fn write<E>(recording: Recording, tasks: [TaskId], print: fn([u8]) fails E) {
  for id in tasks {
    task = recording.set.tasks[id]
    print("{task.name}: {check(recording, id).summary(task.deadline)}\n")
  }
}

fn Check.summary(self, deadline: Int) -> Text {
  counted = @met + @missed + @unknown
  worst = @worst.map(each => ", worst {response_text(each)} (#{each.number})") else ""
  match @outcome() {
    :passed => "PASS, {@met} of {counted} met the deadline of {deadline}{worst}"
    :failed => "FAIL, {@missed} of {counted} missed the deadline of {deadline}{worst}"
    :unknown(:activations_in_gaps) =>
      "UNKNOWN, {@met} met the deadline of {deadline}, {@unknown} unknown, {@unseen} unseen{worst}"
    :unknown(:gap_may_hide_miss(start)) => "UNKNOWN, the gap at {start} may hide a miss"
    :unknown(:cut_short) => "UNKNOWN, the trace was cut short"
    :nothing_to_check => "no activations to check"
  }
}
