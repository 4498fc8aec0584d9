// Which tasks were asleep at each tick, and on what.
import ./history { History }
import ./holdings { View }
import ./locks { Locks }
import ./names { Names }
import ./syntax { Tick, refuse }
import ./task_set { TaskId, TaskSet }

// What a task sleeps on, such as a transfer or a timer.
pub type ReasonId = distinct u32

// If the `sleep` line was lost in a gap, the tick is where that gap ends.
pub data Start { tick: Tick, saw_sleep: Bool }

// The ticks in `start..end`, in which a task slept with at least one lock held.
pub data SleepWithLock {
  reason: ReasonId,
  start: Tick,
  end: Tick,
  is_whole: Bool,  // Both its `sleep` and its `wake` were recorded.
  held: View,
} where start <= end

pub fn SleepWithLock.ticks(self) -> Tick { @end - @start }

pub type Sleeps {
  pub readonly reason_names: Names = Names(),
  pub readonly reason: SideTable<TaskId, History<ReasonId?>>,  // This is none while it's awake.
  latest_start: SideTable<TaskId, Start>,
  pub readonly with_locks: SideTable<TaskId, List<SleepWithLock>>,  // in order of time
}
  claim every method {
    (old @reason_names).in_order().is_prefix_of(@reason_names.in_order())
  }

pub fn Sleeps.new(set: TaskSet) -> Sleeps {
  Sleeps {
    reason: SideTable.filled(set.tasks, History<ReasonId?>.new(none)),
    latest_start: SideTable.filled(set.tasks, Start { tick: 0, saw_sleep: false }),
    with_locks: SideTable.filled(set.tasks, List<SleepWithLock>()),
  }
}

pub fn Sleeps.reason_name(self, reason: ReasonId) -> Str { @reason_names.name(u32(reason)) }

// What `task` is asleep on at `tick`, if anything.
pub spec fn Sleeps.at(self, task: TaskId, tick: Tick) -> ReasonId? {
  (try @reason.get(task)).at(tick)
}

// Whether nothing has been recorded for a later tick than `now`.
pub spec fn Sleeps.is_up_to(self, now: Tick) -> Bool {
  every history in @reason.items { history.last_change() <= now }
}

pub fn Sleeps.begin(edit self, set: TaskSet, start: Start, task: TaskId, name: Str) {
  @check_awake(set, task)
  reason = ReasonId(@reason_names.number(name))
  @reason[task].set(start.tick, reason)
  @latest_start[task] = start
}

pub fn Sleeps.wake(edit self, set: TaskSet, locks: Locks, tick: Tick, task: TaskId) {
  if @reason[task].latest() is none { refuse("{set.name(task)} isn't asleep") }
  @end(locks, tick, task, saw_wake: true)
}

// Ends every sleep, at a gap or at the end of the trace. The locks mustn't be forgotten yet.
pub fn Sleeps.end_all(edit self, locks: Locks, tick: Tick) {
  proved require @is_up_to(tick)
  claim @is_up_to(tick) and identical(@reason_names, old @reason_names)
  claim every task: TaskId {
    every t: Tick {
      @at(task, t) == if t < tick { (old self).at(task, t) } else { none }
    }
  }

  for index in 0..@reason.items.size {
    invariant every task: TaskId {
      every t: Tick {
        @at(task, t) == if t < tick or Int(task) >= index { (old self).at(task, t) } else { none }
      }
    }

    @end(locks, tick, TaskId(index), saw_wake: false)
  }
}

// A sleeper's locks don't change, but after a gap they may be stated later than its sleep is. So
// they're looked at here, and not as the sleep begins.
fn Sleeps.end(edit self, locks: Locks, tick: Tick, task: TaskId, saw_wake: Bool) {
  reason = @reason[task].latest() else return
  @reason[task].set(tick, none)

  held = locks.held[task].latest_view() else return
  start = @latest_start[task]
  is_whole = start.saw_sleep and saw_wake
  @with_locks[task].push(SleepWithLock { reason, start: start.tick, end: tick, is_whole, held })
}

pub fn Sleeps.check_awake(self, set: TaskSet, task: TaskId) {
  if @reason[task].latest() is some(id) {
    refuse("{set.name(task)} is asleep on {@reason_name(id)}")
  }
}
