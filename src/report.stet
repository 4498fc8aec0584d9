// The report that a reviewer reads.
import unicode
import ./processor { InterruptId, Owner }
import ./replay { Recording }

pub fn processor_time(recording: Recording) -> Text {
  var owners = recording.set.most_urgent_first().map(id => Owner.task(id))
  for id: InterruptId, _ in recording.processor.interrupt_names { owners.push(:interrupt(id)) }
  owners.extend([Owner.idle, Owner.gap])

  usage = processor.usage(recording.processor.owners, recording.start, recording.end)
  total = recording.end - recording.start
  rows =
    owners.map(owner => share_row(usage.get(owner) else 0, total, owner_name(recording, owner)))

  "PROCESSOR TIME\n"
    + "{ticks(total)}, from {recording.start} to {recording.end}, "
    + "with {recording.gaps.all.size.with_noun("gap", "gaps")}\n"
    + share_table(rows)
}

fn owner_name(recording: Recording, owner: Owner) -> Text {
  match owner {
    :task(id) => "task {recording.set.tasks[id].name}"
    :interrupt(id) => "interrupt {recording.processor.interrupt_names[id]}"
    :idle => "idle"
    :gap => "trace gap"
  }
}

fn ticks(count: Int) -> Text {
  if count == 1 { "1 tick" } else { "{count} ticks" }
}

// The empty first cell indents the row.
fn share_row(part: Int, total: Int, take label: Text) -> List<Text> {
  percent = if total == 0 { "-" } else { "{(100.0 * F64(part) / F64(total)).to_fixed(1)}%" }
  ["", "{part}", percent, label]
}

fn share_table(rows: [List<Text>]) -> Text { unicode.format_table(rows, [:left, :right, :right]) }
