// Compares --check with the tick-by-tick model, and with what really happened in the gaps.
import ./bench { Bench, deadlines, run_bench, task_names }
import ./checks
import ./helpers { output_of, recording_of }
import ./model { expected_unseen, expected_verdict, seen_jobs }
import ./report_model { response, slowest }
import ./task_set { TaskId }

// Nearly every long run has a miss, so most of these are short.
const lengths = [15, 30, 60, 180]

// Goes by the trace's own lines.
fn gap_that_may_hide_miss(bench: Bench, task: Int) -> Text? {
  lines = bench.lines
  release = " release {task_names[task]} "
  hidden = bench.jobs.filter(job => job.task == task and not job.saw_release)
  first_mentions = hidden.filter_map(job => {
    lines.find_where(line => line.ends_with(" state open {task_names[task]} {job.number}"))
  })

  for at, line in lines {
    start = line.strip_suffix(" gap") else continue
    resume = lines[at..].find_where(each => each.contains(" resume ")) else return start
    if first_mentions.any(mention => at < mention < at + resume) { return start }
    is_between = lines[..at].any(each => each.contains(release))
      and lines[at..].any(each => each.contains(release))
    if at > 0 and not is_between { return start }
  }

  none
}

fn expected_summary(bench: Bench, task: Int) -> Text {
  summary = summary_of_jobs(bench, task)
  if summary.starts_with("FAIL") or summary.starts_with("UNKNOWN") { return summary }
  gap_that_may_hide_miss(bench, task).map(start => "UNKNOWN, the gap at {start} may hide a miss")
    else summary
}

fn summary_of_jobs(bench: Bench, task: Int) -> Text {
  deadline = deadlines[task]
  jobs = seen_jobs(bench, task)
  counted = jobs.filter(seen => {
    is_open_at_end = seen.job.finish is none and bench.now.is_recording
    not is_open_at_end or seen.accounts.size > deadline
  })

  at = slowest(counted, 1).first() else return "no activations to check"
  worst = "worst {response(counted[at])} (#{counted[at].job.number})"
  missed = counted.count(seen => expected_verdict(bench, seen) == "missed")
  if missed > 0 {
    return "FAIL, {missed} of {counted.size} missed the deadline of {deadline}, {worst}"
  }

  met = counted.count(seen => expected_verdict(bench, seen) == "met")
  unseen = expected_unseen(bench, task, jobs)
  if met == counted.size + unseen {
    return "PASS, {met} of {met} met the deadline of {deadline}, {worst}"
  }

  "UNKNOWN, {met} met the deadline of {deadline}, {counted.size - met} unknown, {unseen} unseen, {worst}"
}

test "each line of the check, and whether the run passes, match the model" (seed: u64) {
  joins_late = each(false, true)
  for length in lengths {
    bench = run_bench(seed, length, joins_late)
    recording = recording_of(bench)
    tasks = recording.set.most_urgent_first()
    var expected = ""
    for task, name in task_names { expected.add("{name}: {expected_summary(bench, task)}\n") }
    expect output_of(print => checks.write(recording, tasks, print)) == expected
    expect checks.all_pass(recording, tasks)
      == not (expected.contains("FAIL") or expected.contains("UNKNOWN"))
  }
}

test "a task that passes really missed nothing, except before the recorder joined" (seed: u64) {
  joins_late = each(false, true)
  for length in lengths {
    bench = run_bench(seed, length, joins_late)
    recording = recording_of(bench)
    joined_at = bench.lines.first_where(line => line.contains(" resume "))?.cut(' ').0.to_int()
    for job in bench.jobs {
      if (job.finish else length) - job.release <= deadlines[job.task] { continue }
      if joins_late and job.first_seen is none and joined_at is some(tick) {
        if job.finish is some(finish) and finish <= tick { continue }
      }

      expect not checks.all_pass(recording, [TaskId(job.task)])
    }
  }
}

test "the bench reaches every form of the check's line" {
  var summaries = List<Text>()
  for seed in 0..20 {
    for length in lengths {
      bench = run_bench(u64(seed), length)
      for task in 0..4 { summaries.push(expected_summary(bench, task)) }
    }
  }

  for part in ["PASS", "FAIL", "unseen", "may hide", "no activations", "+ (#"] {
    expect summaries.any(each => each.contains(part))
  }
}
