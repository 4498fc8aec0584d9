// Cuts valid traces at any byte, and runs what's left through the real main.
import random
import server/scenarios
import ./bench { deadlines, priorities, run_bench, task_names }
import ./command/harness { run_on }
import ./command/samples { example_tasks, example_trace }

// Returns the task and the number of each activation that's listed as missed.
fn misses(csv: Str) -> List<Text> {
  csv.lines().filter_map(row => {
    if row.split(',').list() is [task, number, "missed", ..] { "{task} {number}" } else { none }
  })
}

fn check_cut(tasks: [u8], trace: [u8], size: Size, real_misses: [Text]) {
  whole_lines = trace[..1 + (trace[..size].find_last('\n') else panic("a line is whole"))]
  words = trace[whole_lines.size..size].utf8_lossy().words().map(word => "{word}")
  outcome = run_on(tasks, trace[..size], "--list")
  expect outcome.exit_code == 0
  expect misses(outcome.stdout).all(miss => real_misses.has(miss))

  if words.get(1) == "end" {
    expect outcome == run_on(tasks, trace, "--list")
  } else if words.is_empty() or words[0].starts_with("#") {
    expect outcome == run_on(tasks, whole_lines, "--list") and outcome.stderr == ""
  } else {
    expect run_on(tasks, trace[..size], "--check").exit_code == 4
    expect outcome.stdout == run_on(tasks, whole_lines, "--list").stdout
    line_number = whole_lines.count(c => c == '\n') + 1
    expect outcome.stderr.starts_with("whylate: trace.txt:{line_number}: ")
  }
}

test "the example can be cut at every byte after its first event" with scenarios {
  real_misses = misses(run_on(example_tasks, example_trace, "--list").stdout)
  first_event = "0 release pitch 1\n"
  start = example_trace.find_bytes(first_event) else panic("the example begins with that")
  for size in start + first_event.size..=example_trace.size {
    check_cut(example_tasks, example_trace, size, real_misses)
  }
}

test "a cut never gets a trace refused or makes up a miss" (seed: u64) with scenarios {
  var rng = random.new(seed)
  bench = run_bench(seed, 40, joins_late: rng.below(2) == 0)
  real_misses = bench.jobs
    .filter(job => (job.finish else 40) - job.release > deadlines[job.task])
    .map(job => "{task_names[job.task]} {job.number}")

  var tasks = "", trace = "{bench.lines[0]}\n"
  for at, name in task_names {
    tasks.add("{name} priority {priorities[at]} deadline {deadlines[at]}\n")
  }

  first_size = trace.size
  endings: List<Text> = ["\n", "\r\n", " # 5 µs\n", "\n\n  ", "\n# 9 end\n"]
  for line in bench.lines[1..] { trace.add("{line}{endings[rng.below(endings.size)]}") }
  for _ in 0..10 {
    check_cut(tasks, trace, first_size + rng.below(trace.size - first_size + 1), real_misses)
  }
}
