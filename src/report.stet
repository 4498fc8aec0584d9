// The report that a reviewer reads.
import unicode { Align }
import ./cases
import ./episodes { Episode }
import ./hazards { Hazard }
import ./processor { Owner }
import ./replay { Recording }
import ./task_set { TaskId }
import ./verdicts { Verdict }
import ./wording { indented_table, length_text, owner_name, response_text, share_table, ticks }

// What to put in the report.
pub data Contents {
  tasks: List<TaskId>,
  worst_count: Size,    // for each task
  episode_count: Size,  // for each task
}

pub fn write<E>(recording: Recording, contents: Contents, print: fn([u8]) fails E) {
  print(processor_time(recording))
  print("\n{deadlines(recording, contents.tasks)}")
  if contents.worst_count > 0 { write_worst_cases(recording, contents, print) }
  write_episodes(recording, contents, print)
  found = hazards.find(recording, contents.tasks)
  if not found.is_empty() { print("\n{hazard_table(found)}") }
}

fn processor_time(recording: Recording) -> Text {
  var owners = recording.set.most_urgent_first().map(id => Owner.task(id))
  for id in recording.processor.interrupts() { owners.push(:interrupt(id)) }
  owners.extend([Owner.idle, Owner.gap])

  usage = processor.usage(recording.processor.owners, recording.start, recording.end)
  total = recording.end - recording.start
  "PROCESSOR TIME\n"
    + "{ticks(total)}, from {recording.start} to {recording.end}, "
    + "with {recording.gaps.all.size.with_noun("gap")}\n"
    + share_table(
      owners.map(owner => (usage.get(owner) else 0, owner_name(recording, owner))),
      total,
    )
}

fn deadlines(recording: Recording, tasks: [TaskId]) -> Text {
  var rows: List<List<Text>> = [
    ["task", "priority", "deadline", "met", "missed", "unknown", "unseen", "worst"],
  ]
  for id in tasks {
    task = recording.set.tasks[id]
    ledger = recording.ledgers[id]
    verdicts = ledger.closed.map(activation => recording.verdict(id, activation))
    counts = Verdict.all.map(verdict => "{verdicts.count(each => each == verdict)}")
    worst = cases.slowest(ledger.closed).map(each => response_text(each)) else "-"
    rows.push(
      [task.name, "{task.priority}", "{task.deadline}"]
        + counts
        + ["{ledger.unseen_count()}", worst]
    )
  }

  "DEADLINES\n" + indented_table(rows, [Align.left] + List.filled(7, Align.right))
}

fn write_worst_cases<E>(recording: Recording, contents: Contents, print: fn([u8]) fails E) {
  print("\nWORST CASES")
  if contents.tasks.all(task => recording.ledgers[task].closed.is_empty()) { print("\nnone\n") }
  for task in contents.tasks {
    for activation in cases.worst(recording.ledgers[task].closed, contents.worst_count) {
      print("\n{cases.explain(recording, task, activation)}")
    }
  }
}

fn write_episodes<E>(recording: Recording, contents: Contents, print: fn([u8]) fails E) {
  var rows: List<List<Text>> = [["task", "episodes", "ticks lost", "worst"]]
  var shown = List<Episode>()
  for task in contents.tasks {
    found = episodes.worst_first(episodes.find(recording, task))
    worst = found.first() else continue
    lost = found.sum(episode => episode.lost)
    rows.push([recording.set.name(task), "{found.size}", "{lost}", "{worst.lost}"])
    shown.extend(found.first_items(contents.episode_count))
  }

  print("\nDELAYS BY LESS URGENT WORK\n")
  if rows.size == 1 { return print("none\n") }
  print(indented_table(rows, [:left, :right, :right, :right]))
  for episode in shown { print("\n{episodes.explain(recording, episode)}") }
}

fn hazard_table(found: [Hazard]) -> Text {
  var rows: List<List<Text>> = [["task", "lock", "asleep on", "sleeps", "ticks", "longest", "from"]]
  for Hazard { task, lock, reason, tally } in found {
    longest = length_text(tally.longest.ticks(), tally.longest.is_whole)
    rows.push([
      task,
      lock,
      reason,
      "{tally.sleeps}",
      "{tally.ticks}",
      longest,
      "{tally.longest.start}",
    ])
  }

  "SLEEPS WITH A LOCK HELD\n"
    + indented_table(rows, List.filled(3, Align.left) + List.filled(4, Align.right))
}
