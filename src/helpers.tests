// What the tests of the modules share. A short trace has `;` between its lines.
import ./bench { Bench }
import ./replay { Recording, Replay }
import ./syntax { BadLine }
import ./task_set { TaskId, TaskSet }

pub fn four_tasks() -> TaskSet {
  var set = TaskSet()
  set.add_line("high priority 3 deadline 10")
  set.add_line("mid priority 2 deadline 20")
  set.add_line("peer priority 2 deadline 20")
  set.add_line("low priority 1 deadline 50")
  set
}

pub const high = TaskId(0)
pub const mid = TaskId(1)
pub const peer = TaskId(2)
pub const low = TaskId(3)

pub fn recorded(trace: Str) -> Recording {
  var replay = Replay(four_tasks())
  for line in trace.split(';') { replay.add_line(line) }
  replay.finish() else panic("the trace is empty")
}

pub fn recording_of(bench: Bench) -> Recording { recorded(bench.lines.join(";")) }

// Returns why the trace is refused.
pub fn refusal(trace: Str) -> Text {
  _ = recorded(trace) catch BadLine(bad) { return bad.reason }
  "accepted"
}

// Returns all that `write` passes to the `print` that it's given.
pub fn output_of(write: fn(fn([u8]))) -> Text {
  var output = List<u8>()
  write(bytes => output.extend(bytes))
  output.utf8_lossy()
}
