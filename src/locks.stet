// Who held each lock at each tick, and who waited for it.
import ./history { History }
import ./holdings { Holdings }
import ./names { Names }
import ./syntax { Tick, refuse }
import ./task_set { TaskId, TaskSet }

pub type LockId = index of Locks.holder

pub type Locks {
  names: Names = Names(),
  pub readonly holder: List<History<TaskId?>> = [],
  pub readonly wanted: SideTable<TaskId, History<LockId?>>,
  pub readonly held: SideTable<TaskId, Holdings>,
}

pub fn Locks.new(set: TaskSet) -> Locks {
  Locks {
    wanted: SideTable.filled(set.tasks, History<LockId?>.new(none)),
    held: SideTable.filled(set.tasks, Holdings()),
  }
}

// Returns the id of the lock with this name. A lock exists from the first time that it's named.
pub fn Locks.named(edit self, name: Str) -> LockId {
  lock = LockId(@names.number(name))
  if Int(lock) == @holder.size { @holder.push(History<TaskId?>.new(none)) }
  lock
}

pub fn Locks.name(self, lock: LockId) -> Str { @names.name(u32(Int(lock))) }

pub fn Locks.is_free(self, lock: LockId) -> Bool { @holder[lock].latest() is none }

pub fn Locks.is_waiting_for(self, task: TaskId, lock: LockId) -> Bool {
  @wanted[task].latest() == lock
}

pub fn Locks.acquire(edit self, set: TaskSet, tick: Tick, task: TaskId, lock: LockId) {
  if @holder[lock].latest() is some(holder) {
    refuse("{@name(lock)} is held by {set.name(holder)}")
  }

  @holder[lock].set(tick, task)
  @held[task].add(tick, lock)
}

// Locks may be unlocked in any order.
pub fn Locks.unlock(edit self, set: TaskSet, tick: Tick, task: TaskId, lock: LockId) {
  if @holder[lock].latest() != task { refuse("{set.name(task)} doesn't hold {@name(lock)}") }
  @holder[lock].set(tick, none)
  @held[task].remove(tick, lock)
}

// A task that was woken, and finds that the lock has been taken again, may repeat its wait.
pub fn Locks.wait(edit self, set: TaskSet, tick: Tick, task: TaskId, lock: LockId) {
  if @is_waiting_for(task, lock) { return }
  @check_not_waiting(set, task)
  @wanted[task].set(tick, lock)
}

pub fn Locks.end_wait(edit self, set: TaskSet, tick: Tick, task: TaskId, lock: LockId) {
  if not @is_waiting_for(task, lock) { refuse("{set.name(task)} isn't waiting for {@name(lock)}") }

  @wanted[task].set(tick, none)
}

pub fn Locks.check_not_waiting(self, set: TaskSet, task: TaskId) {
  if @wanted[task].latest() is some(lock) {
    refuse("{set.name(task)} is still waiting for {@name(lock)}")
  }
}

// Forgets every hold and every wait.
pub fn Locks.begin_gap(edit self, tick: Tick) {
  for edit wanted in @wanted.items {
    if wanted.latest() is not none { wanted.set(tick, none) }
  }

  for edit held in @held.items {
    for lock in held.latest() {
      @holder[lock].set(tick, none)
      held.remove(tick, lock)
    }
  }
}
