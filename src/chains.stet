// Follows a wait through whoever holds the needed lock, and whoever that task waits for in turn.
import ./locks { LockId, Locks }
import ./processor { Owner }
import ./syntax { Tick }
import ./task_set { TaskId }

pub data Link { lock: LockId, holder: TaskId }

pub data Chain {
  links: List<Link>,  // This is empty if the task isn't blocked.
  is_deadlock: Bool,  // The last holder is already in the chain, or is the task itself.
  end: Tick,          // The chain stays the same until this tick.
}

// The lock that stops `task` at `tick`. A task isn't stopped by a lock that has come free.
pub spec fn blocker(locks: Locks, task: TaskId, tick: Tick) -> Link? {
  lock = try (try locks.wanted.get(task)).at(tick)
  Link { lock, holder: try (try locks.holder.get(Int(lock))).at(tick) }
}

// The task that's reached by following the first `count` links.
pub spec fn reached(task: TaskId, links: [Link], count: Int) -> TaskId {
  if 0 < count <= links.size { links[count - 1].holder } else { task }
}

pub spec fn last_holder(task: TaskId, links: [Link]) -> TaskId { reached(task, links, links.size) }

// Whether each link is what stops the task before it.
pub spec fn is_chain(locks: Locks, task: TaskId, links: [Link], tick: Tick) -> Bool {
  every i, link in links { blocker(locks, reached(task, links, i), tick) == link }
}

// Whether the chain leads to a task that's running, or that no lock stops.
pub spec fn is_complete(
  locks: Locks,
  task: TaskId,
  links: [Link],
  owner: Owner,
  tick: Tick,
) -> Bool {
  last = last_holder(task, links)
  owner == :task(last) or blocker(locks, last, tick) is none
}

// Whether the chain comes back to a task that it has already passed.
pub spec fn is_circle(task: TaskId, links: [Link]) -> Bool {
  any i in 0..links.size { reached(task, links, i) == last_holder(task, links) }
}

// Whether the waits that `task` is behind come round in a circle, whoever has the processor.
pub spec fn is_deadlocked(locks: Locks, task: TaskId, tick: Tick) -> Bool {
  any links: List<Link> {
    is_chain(locks, task, links, tick) and is_circle(task, links)
  }
}

// A task waits for one lock, and a lock has one holder, so two chains from a task can't part ways.
pub proof fn chains_agree(
  locks: Locks,
  task: TaskId,
  a: [Link],
  b: [Link],
  tick: Tick,
  count: Int,
) {
  require is_chain(locks, task, a, tick), is_chain(locks, task, b, tick)
  require 0 <= count <= min(a.size, b.size)
  claim reached(task, a, count) == reached(task, b, count)

  if count > 0 { chains_agree(locks, task, a, b, tick, count - 1) }
}

// A chain that shares its start with a circle never leaves that circle's tasks.
proof fn stays_in_circle(
  locks: Locks,
  task: TaskId,
  circle: [Link],
  links: [Link],
  tick: Tick,
  count: Int,
) {
  require is_chain(locks, task, circle, tick), is_circle(task, circle)
  require is_chain(locks, task, links, tick), 0 <= count <= links.size
  claim any i in 0..circle.size { reached(task, circle, i) == reached(task, links, count) }

  if count > 0 { stays_in_circle(locks, task, circle, links, tick, count - 1) }
}

// So a chain that reaches a task that no lock stops rules out a deadlock.
proof fn has_no_circle(locks: Locks, task: TaskId, links: [Link], tick: Tick) {
  require is_chain(locks, task, links, tick), blocker(locks, last_holder(task, links), tick) is none
  claim not is_deadlocked(locks, task, tick)

  prove every circle: List<Link> {
    if is_chain(locks, task, circle, tick) and is_circle(task, circle) { false }
  } by {
    stays_in_circle(locks, task, circle, links, tick, links.size)
  }
}

// Returns the chain that `task` is behind at `start`. `owner` has the processor until `limit`, and
// isn't `task`, since a task that has the processor is running and not behind anything.
pub fn follow(locks: Locks, task: TaskId, owner: Owner, start: Tick, limit: Tick) -> Chain {
  require start < limit
  proved require owner != :task(task)
  claim terminates
  claim start < result.end <= limit
  claim every tick in start..result.end { is_chain(locks, task, result.links, tick) }

  // The chain is followed all the way: to a task that runs, one that's free to, or a circle.
  claim if result.is_deadlock {
    is_circle(task, result.links)
  } else {
    every tick in start..result.end { is_complete(locks, task, result.links, owner, tick) }
  }

  // No deadlock is shown as an ordinary wait.
  claim every tick in start..result.end {
    if is_deadlocked(locks, task, tick) { result.is_deadlock }
  }

  // Only a deadlock is followed through the task that has the processor.
  claim result.is_deadlock
    or every i in 0..result.links.size { owner != :task(reached(task, result.links, i)) }

  spec task_ids = 1 << 32
  var links = List<Link>(), waiter = task, end = limit
  loop {
    invariant start < end <= limit and waiter == last_holder(task, links)
    invariant every tick in start..end { is_chain(locks, task, links, tick) }

    // The walk ends, since it never passes a holder twice, and there are only so many.
    invariant links.all_distinct(link => Int(link.holder))
    decreases task_ids - links.size

    wanted = locks.wanted[waiter].stretch(start, end)
    end = wanted.end
    lock = wanted.value else break
    held = locks.holder[lock].stretch(start, end)
    end = held.end
    holder = held.value else break

    is_deadlock = holder == task or links.any(link => link.holder == holder)
    links.push(Link { lock, holder })
    if is_deadlock { return Chain { links, is_deadlock, end } }
    proof pigeonhole_in_range(links, link => Int(link.holder), 0, task_ids)
    waiter = holder
  }

  prove every tick in start..end { not is_deadlocked(locks, task, tick) } by {
    has_no_circle(locks, task, links, tick)
  }

  // With no circle, the chain stops at a holder that has the processor.
  if links.find_where(link => owner == :task(link.holder)) is some(at) { links.truncate(at + 1) }
  Chain { links, is_deadlock: false, end }
}
