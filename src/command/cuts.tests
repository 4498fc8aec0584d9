// Traces that are cut short within a line: first some examples, and then a cut at any byte.
import random
import server/scenarios { CommandResult }
import ../bench { deadlines, priorities, run_bench, task_names }
import ./harness { printed, run_on, run_piped, stopped }
import ./samples { example_tasks, example_trace, high_low, log_pitch, pitch_roll_nav_logger }

fn cut_short_at(line_number: Int) -> Text {
  "whylate: trace.txt:{line_number}: the trace was cut short, so this line wasn't read\n"
}

test "a trace that's cut short in a line is answered from the lines before it" with scenarios {
  trace = "0 release high 1\n0 switch high\n20 finish high 1\n21 rel"
  expect run_on(high_low, trace, "--list") == CommandResult {
    stdout: """
      task,activation,verdict,release,end,response,whole,running,earlier_activation,preempted,interrupted,blocked,passed_over,idle,gap,asleep
      high,1,missed,0,20,20,true,20,0,0,0,0,0,0,0,0

      """,
    stderr: cut_short_at(4),
  }
}

test "a number that's cut short doesn't make up a miss" with scenarios {
  trace = "0 release high 1\n0 switch high\n2 gap\n111 state open high 1"
  expect run_on(high_low, trace, "--check") == CommandResult {
    exit_code: 4,
    stdout: """
      high: UNKNOWN, 0 met the deadline of 10, 1 unknown, 0 unseen, worst 2+ (#1)
      low: UNKNOWN, the gap at 2 may hide a miss

      """,
    stderr: cut_short_at(4),
  }
}

test "a last line with no newline isn't read even if it looks whole, and no task passes"
    with scenarios {
  trace = "0 release high 1\n0 switch high\n5 finish high 1\n20 release high 2\n40 finish high 2"
  expect run_on(high_low, trace, "--check") == CommandResult {
    exit_code: 4,
    stdout: "high: UNKNOWN, the trace was cut short\nlow: UNKNOWN, the trace was cut short\n",
    stderr: cut_short_at(5),
  }
}

test "a last line needs no newline if it's blank, a comment, an end or after one" with scenarios {
  last = each("", " \t", "# 9 rel", "9 end", "9 end\r", "9 end # do", "9 end\n# done")
  expect run_piped(log_pitch, "5 switch log\n{last}", "--check --task log")
    == printed("log: no activations to check\n")
  expect run_piped(log_pitch, "5 switch log\n4 end")
    == stopped(1, "-:2: time goes backward, from 5 to 4")
  expect run_piped(log_pitch, "5 end\n6 gap") == stopped(1, "-:2: the trace has already ended")
  expect run_piped(log_pitch, "5 end\n6 ga") == stopped(1, "-:2: 'ga' isn't an event")
  expect run_on(pitch_roll_nav_logger, "0 release pitch 1\n5 end\n6 gap", "--check")
    == stopped(1, "trace.txt:3: the trace has already ended")
}

test "any other last line needs its newline, even if it's the only one" with scenarios {
  last = each("9", "9 en", "9 end 1", "end", "9 gap # why", "9 gap\r")
  warning = "whylate: -:2: the trace was cut short, so this line wasn't read\n"
  expect run_piped(log_pitch, "5 switch log\n{last}", "--check --task log") == CommandResult {
    exit_code: 4,
    stdout: "log: UNKNOWN, the trace was cut short\n",
    stderr: warning,
  }

  expect run_piped(log_pitch, "# bench 4\n{last}")
    == CommandResult { exit_code: 1, stderr: "{warning}whylate: -: there are no events\n" }
}

// Returns the task and the number of each activation that's listed as missed.
fn misses(csv: Str) -> List<Text> {
  csv.lines().filter_map(row => {
    if row.split(',').list() is [task, number, "missed", ..] { "{task} {number}" } else { none }
  })
}

fn check_cut(tasks: [u8], trace: [u8], size: Size, real_misses: [Text]) {
  whole_lines = trace[..1 + (trace[..size].find_last('\n') else panic("a line is whole"))]
  words = trace[whole_lines.size..size].utf8_lossy().words().map(word => "{word}")
  outcome = run_on(tasks, trace[..size], "--list")
  expect outcome.exit_code == 0
  expect misses(outcome.stdout).all(miss => real_misses.has(miss))

  if words.get(1) == "end" {
    expect outcome == run_on(tasks, trace, "--list")
  } else if words.is_empty() or words[0].starts_with("#") {
    expect outcome == run_on(tasks, whole_lines, "--list") and outcome.stderr == ""
  } else {
    expect run_on(tasks, trace[..size], "--check").exit_code == 4
    expect outcome.stdout == run_on(tasks, whole_lines, "--list").stdout
    line_number = whole_lines.count(c => c == '\n') + 1
    expect outcome.stderr.starts_with("whylate: trace.txt:{line_number}: ")
  }
}

test "the example can be cut at every byte after its first event" with scenarios {
  real_misses = misses(run_on(example_tasks, example_trace, "--list").stdout)
  first_event = "0 release pitch 1\n"
  start = example_trace.find_bytes(first_event) else panic("the example begins with that")
  for size in start + first_event.size..=example_trace.size {
    check_cut(example_tasks, example_trace, size, real_misses)
  }
}

test "a cut never gets a trace refused or makes up a miss" (seed: u64) with scenarios {
  var rng = random.new(seed)
  bench = run_bench(seed, 40, joins_late: rng.below(2) == 0)
  real_misses = bench.jobs
    .filter(job => (job.finish else 40) - job.release > deadlines[job.task])
    .map(job => "{task_names[job.task]} {job.number}")

  var tasks = "", trace = "{bench.lines[0]}\n"
  for at, name in task_names {
    tasks.add("{name} priority {priorities[at]} deadline {deadlines[at]}\n")
  }

  first_size = trace.size
  endings: List<Text> = ["\n", "\r\n", " # 5 µs\n", "\n\n  ", "\n# 9 end\n"]
  for line in bench.lines[1..] { trace.add("{line}{endings[rng.below(endings.size)]}") }
  for _ in 0..10 {
    check_cut(tasks, trace, first_size + rng.below(trace.size - first_size + 1), real_misses)
  }
}
