// The report that a reviewer reads.
import unicode { Align }
import ./activations { Activation }
import ./processor { InterruptId, Owner }
import ./replay { Recording }
import ./task_set { TaskId }
import ./verdicts { Verdict }

pub fn full_report(recording: Recording) -> Text {
  tasks = recording.set.most_urgent_first()
  [processor_time(recording), deadlines(recording, tasks)].join("\n")
}

fn processor_time(recording: Recording) -> Text {
  var owners = recording.set.most_urgent_first().map(id => Owner.task(id))
  for id: InterruptId, _ in recording.processor.interrupt_names { owners.push(:interrupt(id)) }
  owners.extend([Owner.idle, Owner.gap])

  usage = processor.usage(recording.processor.owners, recording.start, recording.end)
  total = recording.end - recording.start
  rows =
    owners.map(owner => share_row(usage.get(owner) else 0, total, owner_name(recording, owner)))

  "PROCESSOR TIME\n"
    + "{ticks(total)}, from {recording.start} to {recording.end}, "
    + "with {recording.gaps.all.size.with_noun("gap", "gaps")}\n"
    + share_table(rows)
}

fn deadlines(recording: Recording, tasks: [TaskId]) -> Text {
  var rows: List<List<Text>> = [
    ["", "task", "priority", "deadline", "met", "missed", "unknown", "unseen", "worst"],
  ]

  for id in tasks {
    task = recording.set.tasks[id]
    ledger = recording.ledgers[id]
    verdicts = ledger.closed.map(activation => recording.verdict(id, activation))
    counts = Verdict.all.map(verdict => "{verdicts.count(each => each == verdict)}")
    worst = ledger.closed.max_by(each => each.response()).map(each => response_text(each)) else "-"
    rows.push(
      ["", task.name, "{task.priority}", "{task.deadline}"]
        + counts
        + ["{ledger.unseen_count()}", worst]
    )
  }

  "DEADLINES\n" + unicode.format_table(rows, [Align.left, Align.left] + List.filled(7, Align.right))
}

// A + marks a response that may be longer than the trace shows.
fn response_text(activation: Activation) -> Text {
  "{activation.response()}{if activation.is_whole() { "" } else { "+" }}"
}

fn owner_name(recording: Recording, owner: Owner) -> Text {
  match owner {
    :task(id) => "task {recording.set.tasks[id].name}"
    :interrupt(id) => "interrupt {recording.processor.interrupt_names[id]}"
    :idle => "idle"
    :gap => "trace gap"
  }
}

fn ticks(count: Int) -> Text {
  if count == 1 { "1 tick" } else { "{count} ticks" }
}

// The empty first cell indents the row.
fn share_row(part: Int, total: Int, take label: Text) -> List<Text> {
  percent = if total == 0 { "-" } else { "{(100.0 * F64(part) / F64(total)).to_fixed(1)}%" }
  ["", "{part}", percent, label]
}

fn share_table(rows: [List<Text>]) -> Text { unicode.format_table(rows, [:left, :right, :right]) }
