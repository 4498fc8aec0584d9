// Short traces for tests, with `;` between the lines.
import ./replay { Recording, Replay }
import ./syntax { BadLine }
import ./task_set { TaskId, TaskSet }

pub fn four_tasks() -> TaskSet {
  var set = TaskSet()
  set.add_line("high priority 3 deadline 10")
  set.add_line("mid priority 2 deadline 20")
  set.add_line("peer priority 2 deadline 20")
  set.add_line("low priority 1 deadline 50")
  set
}

pub const high = TaskId(0)
pub const mid = TaskId(1)
pub const peer = TaskId(2)
pub const low = TaskId(3)

pub fn recorded(trace: Str) -> Recording {
  var replay = Replay(four_tasks())
  for line in trace.split(';') { replay.add_line(line) }
  replay.finish() else panic("the trace is empty")
}

// Returns why the trace is refused.
pub fn refusal(trace: Str) -> Text {
  _ = recorded(trace) catch BadLine(bad) { return bad.reason }
  "accepted"
}
