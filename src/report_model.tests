// Compares what a reviewer reads with the tick-by-tick model: every word and number of the report
// and of each timeline. Spacing is left to the examples.
import ./bench { Bench, deadlines, lock_names, priorities, run_bench, task_names }
import ./cases
import ./helpers { output_of, recording_of }
import ./model {
  ExpectedEpisode, Seen, account, expected_verdict, length, owner_of, seen_jobs, tally,
}
import ./report
import ./task_set { TaskId }

fn squeezed(text: Str) -> List<Text> {
  text.lines().filter(line => not line.is_blank()).map(line => line.words().list().join(" "))
}

// Picks the largest again and again, and the earliest of equal ones. It returns their positions.
fn largest_first(sizes: [Int], count: Int) -> List<Int> {
  var picked = List<Int>()
  for _ in 0..min(count, sizes.size) {
    var best: Int? = none
    for at, size in sizes {
      if not picked.has(at) and not (best is some(other) and sizes[other] >= size) { best = at }
    }

    picked.push(best else panic("one is left"))
  }

  picked
}

fn share_line(ticks: Int, total: Int, words: Str) -> Text {
  "{ticks} {(100.0 * F64(ticks) / F64(total)).to_fixed(1)}% {words}"
}

fn expected_table(words: [Text]) -> List<Text> {
  shares = tally(words).entry_list()
  largest_first(shares.map(share => share.value), shares.size)
    .map(at => share_line(shares[at].value, words.size, shares[at].key))
}

fn expected_time(bench: Bench) -> List<Text> {
  var owners = task_names.map(name => "task {name}")
  for line in bench.lines {
    words = line.words().list()
    if words is [_, "enter", name] | [_, "state", "inside", name] {
      owners.push_unique("interrupt {name}")
    }
  }

  owners.push("idle")
  owners.push("trace gap")
  gaps = bench.lines.count(line => line.ends_with(" gap"))
  heading: List<Text> = [
    "PROCESSOR TIME",
    "{length} ticks, from 0 to {length}, with {gaps} {if gaps == 1 { "gap" } else { "gaps" }}",
  ]

  heading + owners.map(owner => {
    share_line(bench.ticks.count(machine => owner_of(machine) == owner), length, owner)
  })
}

pub fn response(seen: Seen) -> Text {
  "{seen.accounts.size}{if seen.is_whole() { "" } else { "+" }}"
}

pub fn slowest(jobs: [Seen], count: Int) -> List<Int> {
  largest_first(jobs.map(seen => seen.accounts.size), count)
}

fn expected_deadlines(bench: Bench, task: Int, jobs: [Seen]) -> Text {
  counts = ["met", "missed", "unknown"].map(
    verdict => "{jobs.count(seen => expected_verdict(bench, seen) == verdict)}"
  )
  worst = slowest(jobs, 1).first().map(at => response(jobs[at])) else "-"
  "{task_names[task]} {priorities[task]} {deadlines[task]} {counts.join(" ")} "
    + "{model.expected_unseen(bench, task, jobs)} {worst}"
}

fn expected_outcome(bench: Bench, seen: Seen) -> Text {
  deadline = deadlines[seen.job.task]
  took = seen.accounts.size
  match expected_verdict(bench, seen) {
    "met" => "met its deadline of {deadline}, with {deadline - took} to spare"
    "missed" if seen.is_whole() => "missed its deadline of {deadline}, by {took - deadline}"
    "missed" => "missed its deadline of {deadline}, by at least {took - deadline}"
    _ if model.touches_gap(bench, seen) => "unknown, since it touches a trace gap"
    else => "unknown, since the trace ends first"
  }
}

fn expected_case(bench: Bench, jobs: [Seen], at: Int) -> List<Text> {
  Seen { job, start, end, accounts } = jobs[at]
  released = if job.saw_release { "released at" } else { "released in the gap that ends at" }
  queued = if at > 0 and jobs[at - 1].end > start {
    ", queued until {if jobs[at - 1].job.saw_finish { "" } else { "at least " }}{jobs[at - 1].end}"
  } else {
    ""
  }

  ended = if job.saw_finish {
    "finished at"
  } else if job.finish is none and bench.now.is_recording {
    "still open when the trace ends at"
  } else {
    "lost in the gap that starts at"
  }

  running = accounts.count(tick => tick.column == "running")
  waiting = accounts.count(tick => tick.column != "running")
  heading: List<Text> = [
    "{task_names[job.task]} #{job.number}: {expected_outcome(bench, jobs[at])}",
    "{released} {start}{queued}, {ended} {end}",
    "response {response(jobs[at])} = {running} running + {waiting} waiting",
  ]

  heading + expected_table(accounts.map(tick => tick.words))
}

fn expected_delays(bench: Bench, count: Int) -> List<Text> {
  var rows = List<Text>(), shown = List<Text>()
  for task, name in task_names {
    found = model.expected_episodes(bench, task)
    losses = found.map(episode => episode.lost)
    worst = losses.max() else continue
    rows.push("{name} {found.size} {losses.sum()} {worst}")
    for at in largest_first(losses, count) {
      ExpectedEpisode { activation, start, end, lost } = found[at]
      unit = if lost == 1 { "tick" } else { "ticks" }
      shown.push(
        "{name} #{activation}: lost {lost} {unit} to less urgent work, from {start} to {end}"
      )
      shown.append(
        expected_table(
          bench.ticks[start..end].map(
            machine => account(machine, task, machine.open[task][0]).words
          )
        )
      )
    }
  }

  heading = if rows.is_empty() { "none" } else { "task episodes ticks lost worst" }
  squeezed("DELAYS BY LESS URGENT WORK\n{heading}") + rows + shown
}

fn expected_sleeps(bench: Bench) -> List<Text> {
  var rows = List<Text>(), totals = List<Int>()
  for name in task_names.sorted() {
    for lock, lock_name in lock_names {
      for reason in ["adc", "dma"] {
        naps = bench.naps.filter(nap => {
          task_names[nap.task] == name and nap.locks.has(lock) and nap.reason == reason
        })

        lengths = naps.map(nap => nap.ticks)
        longest = naps[largest_first(lengths, 1).first() else continue]
        plus = if longest.saw_sleep and longest.saw_wake { "" } else { "+" }
        rows.push(
          "{name} {lock_name} {reason} {naps.size} {lengths.sum()} {longest.ticks}{plus} {longest.start}"
        )

        totals.push(lengths.sum())
      }
    }
  }

  if rows.is_empty() { return [] }
  squeezed("SLEEPS WITH A LOCK HELD\ntask lock asleep on sleeps ticks longest from")
    + largest_first(totals, rows.size).map(at => rows[at])
}

fn expected_report(bench: Bench, worst_count: Int, episode_count: Int) -> List<Text> {
  var rows = squeezed("DEADLINES\ntask priority deadline met missed unknown unseen worst")
  var worst = squeezed("WORST CASES")
  for task in 0..4 {
    jobs = seen_jobs(bench, task)
    rows.push(expected_deadlines(bench, task, jobs))
    for at in slowest(jobs, worst_count) { worst.append(expected_case(bench, jobs, at)) }
  }

  if worst.size == 1 { worst.push("none") }
  if worst_count == 0 { worst.clear() }
  expected_time(bench)
    + rows
    + worst
    + expected_delays(bench, episode_count)
    + expected_sleeps(bench)
}

test "the whole report matches the model" (seed: u64) {
  bench = run_bench(seed, length)
  recording = recording_of(bench)
  tasks = recording.set.most_urgent_first()
  for (worst_count, episode_count) in [(0, 2), (2, 0), (length, length)] {
    contents = report.Contents { tasks, worst_count, episode_count }
    output = output_of(print => report.write(recording, contents, print))
    expect squeezed(output) == expected_report(bench, worst_count, episode_count)
  }
}

fn expected_timeline(seen: Seen) -> List<Text> {
  var rows = squeezed("from to ticks"), tick = seen.start
  for run in seen.accounts.map(each => each.words).chunks_by(words => words) {
    rows.push("{tick} {tick + run.size} {run.size} {run[0]}")
    tick += run.size
  }

  rows
}

test "every timeline matches the model" (seed: u64) {
  bench = run_bench(seed, length)
  recording = recording_of(bench)
  for task in 0..4 {
    id = TaskId(task)
    expect recording.ledgers[id].closed.map(each => squeezed(cases.timeline(recording, id, each)))
      == seen_jobs(bench, task).map(seen => expected_timeline(seen))
  }
}
