// The words and tables that the report's sections share.
import unicode { Align }
import ./activations { Activation }
import ./causes { Cause }
import ./chains { Link }
import ./locks { LockId }
import ./processor { Owner }
import ./replay { Recording }
import ./syntax { Tick }
import ./task_set { TaskId }

// `with_noun` would write "1,200 ticks", but ticks are printed as the trace has them.
pub fn ticks(count: Int) -> Text { count.with_noun("tick").replace(",", "") }

// A + marks a length that may be more than the trace shows, since its start or end wasn't recorded.
pub fn length_text(length: Tick, is_whole: Bool) -> Text {
  if is_whole { "{length}" } else { "{length}+" }
}

pub fn response_text(activation: Activation) -> Text {
  length_text(activation.response(), activation.is_whole())
}

pub fn owner_name(recording: Recording, owner: Owner) -> Text {
  match owner {
    :task(id) => "task {recording.set.name(id)}"
    :interrupt(id) => "interrupt {recording.processor.interrupt_name(id)}"
    :idle => "idle"
    :gap => "trace gap"
  }
}

pub fn cause_text(recording: Recording, task: TaskId, cause: Cause) -> Text {
  match cause {
    :running => "running"
    :earlier_activation => "behind its own earlier activation"
    :preempted(by) if recording.set.is_less_urgent(task, than: by) =>
      "preempted by {recording.set.name(by)}"
    :preempted(by) => "behind {recording.set.name(by)}, of equal priority"
    :passed_over(by, holding) =>
      "ready, but less urgent {recording.set.name(by)} ran{holding_text(recording, holding)}"
    :interrupted(by) => "interrupted by {recording.processor.interrupt_name(by)}"
    :idle => "ready, but the processor was idle"
    :blocked(chain, meanwhile) =>
      "{chain_text(recording, chain)}; {meanwhile_text(recording, chain, meanwhile)}"
    :behind_sleeper(chain, on) =>
      "{chain_text(recording, chain)}, which is asleep on {recording.sleeps.reason_name(on)}"
    :deadlocked(chain) => "{chain_text(recording, chain)}; deadlock"
    :asleep(on) => "asleep on {recording.sleeps.reason_name(on)}"
    :gap => "unknown, in a trace gap"
  }
}

fn holding_text(recording: Recording, locks: [LockId]) -> Text {
  if locks.is_empty() { return "" }
  ", holding {locks.map(lock => recording.locks.name(lock)).join(" and ")}"
}

fn chain_text(recording: Recording, chain: [Link]) -> Text {
  links = chain.map(link => {
    "needs {recording.locks.name(link.lock)}, held by {recording.set.name(link.holder)}"
  })

  links.join(", which ")
}

// A task that isn't the chain's last holder does nothing to end the wait.
fn meanwhile_text(recording: Recording, chain: [Link], owner: Owner) -> Text {
  match owner {
    :task(id) if chain.last()?.holder == id => "{recording.set.name(id)} ran"
    :task(id) => "{recording.set.name(id)} ran instead"
    :interrupt(_) => "{owner_name(recording, owner)} ran"
    :idle => "nothing ran"
    :gap => panic("a task isn't known to be blocked in a gap")
  }
}

// Lines up the rows in columns, indented under their heading. The indent goes into each row's first
// cell, since adding it afterward would copy the whole text, and a timeline can be huge.
pub fn indented_table(take rows: List<List<Text>>, alignments: [Align]) -> Text {
  for edit row in rows { row[0].insert(0, "  ") }
  unicode.format_table(rows, alignments)
}

// Lays out parts of a total, each with its percentage and its label.
pub fn share_table(shares: [(Int, Text)], total: Int) -> Text {
  rows = shares.map(((part, label)) => {
    percent = if total == 0 { "-" } else { "{(100.0 * F64(part) / F64(total)).to_fixed(1)}%" }
    row: List<Text> = ["{part}", percent, label]
    row
  })

  indented_table(rows, [:right, :right, :left])
}

// The largest share comes first.
pub fn cause_table(recording: Recording, task: TaskId, shares: Map<Cause, Int>) -> Text {
  rows = shares.map((cause, count) => (count, cause_text(recording, task, cause)))
  share_table(rows.sorted_by(row => -row.0), shares.values().sum())
}
