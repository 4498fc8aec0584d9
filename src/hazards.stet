// Adds up the sleeps with a lock held, which are a hazard even if nobody waited for the lock.
import ./locks { LockId }
import ./replay { Recording }
import ./sleeps { ReasonId, SleepWithLock }
import ./task_set { TaskId }

// The sleeps of one task, with one lock held, on one thing.
pub data Hazard { task: Str, lock: Str, reason: Str, tally: Tally }

pub data Tally { sleeps: Int = 0, ticks: Int = 0, longest: SleepWithLock }

// Those with the most ticks come first, and then they go by name.
pub fn find(recording: Recording, tasks: [TaskId]) -> List<Hazard> {
  from recording

  var hazards = List<Hazard>()
  for task in tasks {
    for (lock, reason), tally in tallies(recording, task) {
      hazards.push(Hazard {
        task: recording.set.name(task),
        lock: recording.locks.name(lock),
        reason: recording.sleeps.reason_name(reason),
        tally,
      })
    }
  }

  hazards.sort_by(each => (-each.tally.ticks, each.task, each.lock, each.reason))
  hazards
}

fn tallies(recording: Recording, task: TaskId) -> Map<(LockId, ReasonId), Tally> {
  var found = Map<(LockId, ReasonId), Tally>()
  for sleep in recording.sleeps.with_locks[task] {
    for lock in recording.locks.held[task].locks_in(sleep.held) {
      found.get_or_insert((lock, sleep.reason), Tally { longest: sleep }).add(sleep)
    }
  }

  found
}

// Of equally long sleeps, the earliest stays the longest.
fn Tally.add(edit self, sleep: SleepWithLock) {
  @sleeps += 1
  @ticks += sleep.ticks()
  if sleep.ticks() > @longest.ticks() { @longest = sleep }
}
