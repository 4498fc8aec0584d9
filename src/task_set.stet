// The tasks on the processor, as the task file declares them.
import ./syntax { Tick, parse_name, parse_number, refuse, words_of }

pub type TaskId = index of TaskSet.tasks

pub data Task {
  name: Text,
  priority: Int,   // A higher number is more urgent.
  deadline: Tick,  // This counts from the release.
}

pub type TaskSet { pub readonly tasks: List<Task> = [], ids: Map<Text, TaskId> = Map() }

pub fn TaskSet.new() -> TaskSet { TaskSet {} }

// Reads a line such as "pitch priority 30 deadline 40".
pub fn TaskSet.add_line(edit self, line: [u8]) {
  words = words_of(line)
  if words.is_empty() { return }
  [name, "priority", priority, "deadline", deadline] = words else {
    refuse("expected NAME priority NUMBER deadline TICKS")
  }

  if name == "idle" {
    refuse("a task can't be called idle, which in a trace means no task")
  }

  if @ids.has(name) { refuse("{name} is declared twice") }
  @tasks.push(Task {
    name: parse_name(name),
    priority: parse_number(priority),
    deadline: parse_number(deadline),
  })

  @ids[name] = TaskId.at(@tasks, @tasks.size - 1)
}

pub fn TaskSet.find(self, name: Str) -> TaskId? { @ids.get(name) }

pub fn TaskSet.name(self, task: TaskId) -> Str { @tasks[task].name }

// Tasks of equal priority stay in the task file's order.
pub fn TaskSet.most_urgent_first(self) -> List<TaskId> {
  List.filled_by(@tasks.size, at => TaskId(at)).sorted_by(id => -@tasks[id].priority)
}

// This goes by the task file, whatever priority a task has inherited from a lock.
pub fn TaskSet.is_less_urgent(self, task: TaskId, than: TaskId) -> Bool {
  @tasks[task].priority < @tasks[than].priority
}
