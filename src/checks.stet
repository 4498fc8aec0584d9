// Whether each task passes, for a script that has to decide if a build is good.
import ./activations { Activation }
import ./cases
import ./replay { Recording }
import ./task_set { TaskId }
import ./wording { response_text }

type Outcome =
  | passed
  | failed
  | unknown  // No miss was recorded, but a gap may hide one.
  | nothing_to_check

// What one task's counted activations come to.
data Check { met: Size, missed: Size, unknown: Size, unseen: Int, worst: Activation? }

// A run stops at an arbitrary moment, so what's still open then counts only if it's already late.
fn is_counted(recording: Recording, task: TaskId, activation: Activation) -> Bool {
  activation.ending != :cut_off or recording.verdict(task, activation) == :missed
}

fn check(recording: Recording, task: TaskId) -> Check {
  ledger = recording.ledgers[task]
  counted = ledger.closed.filter(each => is_counted(recording, task, each))
  Check {
    met: counted.count(each => recording.verdict(task, each) == :met),
    missed: counted.count(each => recording.verdict(task, each) == :missed),
    unknown: counted.count(each => recording.verdict(task, each) == :unknown),
    unseen: ledger.unseen_count(),
    worst: cases.slowest(counted),
  }
}

fn Check.outcome(self) -> Outcome {
  if @missed > 0 { return :failed }
  if @unknown > 0 or @unseen > 0 { return :unknown }
  if @met > 0 { :passed } else { :nothing_to_check }
}

// Whether the run is known to have met the deadlines of `tasks`.
pub fn all_pass(recording: Recording, tasks: [TaskId]) -> Bool {
  tasks.all(task => check(recording, task).outcome() is :passed | :nothing_to_check)
}

pub fn write<E>(recording: Recording, tasks: [TaskId], print: fn([u8]) fails E) {
  for id in tasks {
    task = recording.set.tasks[id]
    print("{task.name}: {check(recording, id).summary(task.deadline)}\n")
  }
}

fn Check.summary(self, deadline: Int) -> Text {
  counted = @met + @missed + @unknown
  worst = @worst.map(each => ", worst {response_text(each)} (#{each.number})") else ""
  match @outcome() {
    :passed => "PASS, {@met} of {counted} met the deadline of {deadline}{worst}"
    :failed => "FAIL, {@missed} of {counted} missed the deadline of {deadline}{worst}"
    :unknown =>
      "UNKNOWN, {@met} met the deadline of {deadline}, {@unknown} unknown, {@unseen} unseen{worst}"
    :nothing_to_check => "no activations to check"
  }
}
