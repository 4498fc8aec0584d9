// Compares the program with a plain model, which looks at the bench's own state one tick at a time.
import ./bench { Bench, Job, Machine, deadlines, lock_names, priorities, run_bench, task_names }
import ./cases
import ./causes
import ./episodes
import ./helpers { output_of, recording_of }
import ./listing
import ./processor
import ./task_set { TaskId }
import ./wording

pub const length = 180

pub fn owner_of(machine: Machine) -> Text {
  if not machine.is_recording { return "trace gap" }
  if machine.interrupts.last() is some(name) { return "interrupt {name}" }
  if machine.running is some(task) { "task {task_names[task]}" } else { "idle" }
}

// One tick of a task that has an open job: its CSV column, its words, and whether it's lost to
// less urgent work.
pub data Account { column: Text, words: Text, is_lost: Bool = false }

pub fn account(machine: Machine, task: Int, job: Int) -> Account {
  if not machine.is_recording {
    return Account { column: "gap", words: "unknown, in a trace gap" }
  }

  runner = if machine.interrupts.is_empty() { machine.running } else { none }
  if runner == task {
    if machine.open[task][0] == job { return Account { column: "running", words: "running" } }
    return Account { column: "earlier_activation", words: "behind its own earlier activation" }
  }

  if machine.asleep_on[task] is some(reason) {
    return Account { column: "asleep", words: "asleep on {reason}" }
  }

  var chain: List<Int> = [task], needs = List<Text>()
  while machine.wanted[chain[chain.size - 1]] is some(lock)
      and machine.holder(lock) is some(holder) {
    needs.push("needs {lock_names[lock]}, held by {task_names[holder]}")
    if chain.has(holder) {
      return Account { column: "blocked", words: "{needs.join(", which ")}; deadlock" }
    }

    chain.push(holder)
  }

  // With no circle, nobody beyond the runner is named.
  if chain.find_where(each => runner == each) is some(at) {
    chain.truncate(at + 1)
    needs.truncate(at)
  }

  if needs.is_empty() { return account_when_ready(machine, task) }
  last = chain[chain.size - 1]
  if runner != last and machine.asleep_on[last] is some(reason) {
    return Account {
      column: "blocked",
      words: "{needs.join(", which ")}, which is asleep on {reason}",
      is_lost: priorities[last] < priorities[task],
    }
  }

  meanwhile = if runner is some(other) {
    "{task_names[other]} ran{if chain.has(other) { "" } else { " instead" }}"
  } else if machine.interrupts.is_empty() {
    "nothing ran"
  } else {
    "{owner_of(machine)} ran"
  }

  is_lost = runner is some(other) and priorities[other] < priorities[task]
  Account { column: "blocked", words: "{needs.join(", which ")}; {meanwhile}", is_lost }
}

fn account_when_ready(machine: Machine, task: Int) -> Account {
  if machine.interrupts.last() is some(name) {
    return Account { column: "interrupted", words: "interrupted by {name}" }
  }

  other = machine.running
    else return Account { column: "idle", words: "ready, but the processor was idle" }
  name = task_names[other]
  if priorities[other] > priorities[task] {
    return Account { column: "preempted", words: "preempted by {name}" }
  }

  if priorities[other] == priorities[task] {
    return Account { column: "preempted", words: "behind {name}, of equal priority" }
  }

  locks = machine.held[other].map(lock => lock_names[lock]).join(" and ")
  holding = if locks.is_empty() { "" } else { ", holding {locks}" }
  Account {
    column: "passed_over",
    words: "ready, but less urgent {name} ran{holding}",
    is_lost: true,
  }
}

// A job that the trace shows, with an account of each tick that it shows.
pub data Seen { job: Job, start: Int, end: Int, accounts: List<Account> }

pub fn seen_jobs(bench: Bench, task: Int) -> List<Seen> {
  var seen = List<Seen>()
  for at, job in bench.jobs {
    if job.task == task and job.first_seen is some(start) and job.last_seen is some(end) {
      accounts = bench.ticks[start..end].map(machine => account(machine, task, at))
      seen.push(Seen { job, start, end, accounts })
    }
  }

  seen
}

pub fn Seen.is_whole(self) -> Bool { @job.saw_release and @job.saw_finish }

pub fn touches_gap(bench: Bench, seen: Seen) -> Bool {
  bench.gap_ticks.any(tick => seen.start <= tick <= seen.end)
}

pub fn expected_verdict(bench: Bench, seen: Seen) -> Text {
  if seen.end - seen.start > deadlines[seen.job.task] { return "missed" }
  if seen.is_whole() and not touches_gap(bench, seen) { "met" } else { "unknown" }
}

pub fn expected_unseen(bench: Bench, task: Int, seen: [Seen]) -> Int {
  bench.jobs.count(job => {
    job.task == task
      and job.first_seen is none
      and seen.any(each => each.job.number < job.number)
      and seen.any(each => each.job.number > job.number)
  })
}

fn expected_row(bench: Bench, seen: Seen, columns: [Str]) -> Text {
  Seen { job, start, end, accounts } = seen
  is_whole = seen.is_whole()
  verdict = expected_verdict(bench, seen)
  counts = columns.map(column => "{accounts.count(each => each.column == column)}").join(",")
  "{task_names[job.task]},{job.number},{verdict},{start},{end},{end - start},{is_whole},{counts}"
}

// The ticks in `start..end`, of which `lost` went to less urgent work.
pub data ExpectedEpisode { activation: Int, start: Int, end: Int, lost: Int }

pub fn expected_episodes(bench: Bench, task: Int) -> List<ExpectedEpisode> {
  var found = List<ExpectedEpisode>(), in_episode = false
  for tick, machine in bench.ticks {
    job = machine.open[task].first() else continue
    activation = bench.jobs[job].number
    now = account(machine, task, job)
    if now.column is "running" | "asleep" | "gap" or found.last()?.activation != activation {
      in_episode = false
    }

    if not now.is_lost { continue }
    if not in_episode {
      found.push(ExpectedEpisode { activation, start: tick, end: tick, lost: 0 })
    }

    in_episode = true
    edit episode = found[found.size - 1]
    episode.end = tick + 1
    episode.lost += 1
  }

  found
}

pub fn tally(words: [Text]) -> Map<Text, Int> {
  var counts = Map<Text, Int>()
  for each in words { counts.increment(each) }
  counts
}

fn listed(bench: Bench, task: Int) -> List<Text> {
  output = output_of(print => listing.write(recording_of(bench), [TaskId(task)], print))
  output.lines().map(line => "{line}")
}

test "the processor's time, each cause and each episode match the model" (seed: u64) {
  bench = run_bench(seed, length)
  recording = recording_of(bench)
  usage = processor.usage(recording.processor.owners, recording.start, recording.end)
  expect Map.of_pairs(usage.map((owner, ticks) => (wording.owner_name(recording, owner), ticks)))
    == tally(bench.ticks.map(machine => owner_of(machine)))

  for task in 0..4 {
    id = TaskId(task)
    explained = recording.ledgers[id].closed.map(activation => {
      shares = causes.shares(recording, id, activation)
      Map.of_pairs(shares.map((cause, ticks) => (wording.cause_text(recording, id, cause), ticks)))
    })

    seen = seen_jobs(bench, task)
    expect explained == seen.map(each => tally(each.accounts.map(tick => tick.words)))
    found = episodes.find(recording, id).map(each => {
      ExpectedEpisode {
        activation: each.activation,
        start: each.start,
        end: each.end,
        lost: each.lost,
      }
    })

    expect found == expected_episodes(bench, task)

    expect recording.ledgers[id].unseen_count() == expected_unseen(bench, task, seen)
  }
}

test "the list matches the model" (seed: u64) {
  bench = run_bench(seed, length)
  for task in 0..4 {
    rows = listed(bench, task)
    columns = rows[0].split(',').list()[7..]
    expect rows[1..] == seen_jobs(bench, task).map(seen => expected_row(bench, seen, columns))
  }
}

test "no verdict is contradicted by what really happened in the gaps" (seed: u64) {
  bench = run_bench(seed, length)
  recording = recording_of(bench)
  for job in bench.jobs {
    task = TaskId(job.task)
    activation =
      recording.ledgers[task].closed.first_where(each => each.number == job.number) else continue
    took = (job.finish else length) - job.release
    expect activation.response() <= took
    match recording.verdict(task, activation) {
      :met => {
        expect job.finish is not none and took <= deadlines[job.task]
        expect bench.ticks[job.release..job.release + took].all(machine => machine.is_recording)
      }
      :missed => expect took > deadlines[job.task]
      :unknown => {}
    }
  }
}

// Whether a phrase such as "finished at 9" is true of `job`, going by the bench's own record.
fn is_true_phrase(bench: Bench, job: Job, phrase: Str) -> Bool {
  (words, some(digits)) = phrase.cut_last(' ') else return false
  tick = digits.to_int() else return false
  previous = bench.jobs.first_where(each => each.task == job.task and each.number == job.number - 1)
  match words {
    "released at" => job.release == tick
    "released in the gap that ends at" => job.release <= tick and bench.gap_ticks.has(job.release)
    "queued until" => previous?.finish == tick
    "queued until at least" => previous is some(earlier) and (earlier.finish else length) >= tick
    "finished at" => job.finish == tick
    "lost in the gap that starts at" =>
      (job.finish else length) >= tick and bench.gap_ticks.has(tick)
    "still open when the trace ends at" => job.finish is none and tick == length
    else => false
  }
}

test "no time that a case gives is contradicted by what really happened" (seed: u64) {
  bench = run_bench(seed, length)
  recording = recording_of(bench)
  for job in bench.jobs {
    task = TaskId(job.task)
    activation =
      recording.ledgers[task].closed.first_where(each => each.number == job.number) else continue
    explanation = cases.explain(recording, task, activation)
    for phrase in explanation.lines()[1].split(',') {
      expect is_true_phrase(bench, job, phrase.trim())
    }
  }
}

test "the bench reaches the hard cases" {
  var words = Set<Text>(), rows = List<Text>()
  for seed in 0..20 {
    bench = run_bench(u64(seed), length)
    rows.append(listed(bench, 1))
    for seen in seen_jobs(bench, 1) { words.extend(seen.accounts.map(each => each.words)) }
  }

  for part in ["which needs", "deadlock", "ran instead", "earlier", " and ", "gap", "equal"] {
    expect words.any(each => each.contains(part))
  }

  expect words.has("asleep on dma") and words.has("asleep on adc")
  for holder in ["high", "peer", "low"] {
    expect words.any(each => each.contains("held by {holder}, which is asleep"))
  }

  for part in [",met,", ",missed,", ",unknown,", ",false,"] {
    expect rows.any(row => row.contains(part))
  }
}
