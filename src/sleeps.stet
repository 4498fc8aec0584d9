// Which tasks were asleep at each tick, and on what.
import ./history { History }
import ./syntax { Tick, refuse }
import ./task_set { TaskId, TaskSet }

// What a task sleeps on, such as a transfer or a timer.
pub type ReasonId = index of Sleeps.reason_names

pub type Sleeps {
  pub readonly reason_names: List<Text> = [],
  reason_ids: Map<Text, ReasonId> = Map(),
  pub readonly reason: SideTable<TaskId, History<ReasonId?>>,  // This is none while it's awake.
}

pub fn Sleeps.new(set: TaskSet) -> Sleeps {
  Sleeps { reason: SideTable.filled(set.tasks, History<ReasonId?>.new(none)) }
}

// What `task` is asleep on at `tick`, if anything.
pub spec fn Sleeps.at(self, task: TaskId, tick: Tick) -> ReasonId? {
  (try @reason.get(task)).at(tick)
}

pub fn Sleeps.begin(edit self, set: TaskSet, tick: Tick, task: TaskId, name: Str) {
  @check_awake(set, task)
  id = @reason_ids.get_or_insert(name, ReasonId(@reason_names.size))
  if Int(id) == @reason_names.size { @reason_names.push(name) }
  @reason[task].set(tick, id)
}

pub fn Sleeps.wake(edit self, set: TaskSet, tick: Tick, task: TaskId) {
  if @reason[task].latest() is none { refuse("{set.tasks[task].name} isn't asleep") }
  @reason[task].set(tick, none)
}

// Ends every sleep, at a gap or at the end of the trace.
pub fn Sleeps.cut_off(edit self, tick: Tick) {
  for edit reason in @reason.items {
    if reason.latest() is not none { reason.set(tick, none) }
  }
}

pub fn Sleeps.check_awake(self, set: TaskSet, task: TaskId) {
  if @reason[task].latest() is some(id) {
    refuse("{set.tasks[task].name} is asleep on {@reason_names[id]}")
  }
}
