// Why an activation was, or wasn't, running at each of its ticks.
import ./activations { Activation }
import ./chains {
  Chain, Link, is_chain, is_circle, is_complete, is_deadlocked, last_holder, reached,
}
import ./locks { LockId }
import ./processor { InterruptId, Owner, count_stretch, ticks_owned }
import ./replay { Recording }
import ./sleeps { ReasonId }
import ./syntax { Tick }
import ./task_set { TaskId }

pub type Cause =
  | running
  | earlier_activation  // The task ran, but for an earlier activation.
  | preempted(by: TaskId)  // It was ready, and a task at least as urgent ran.
  | passed_over(by: TaskId, holding: List<LockId>)  // It was ready, and a less urgent task ran.
  | interrupted(by: InterruptId)
  | idle  // It was ready, and nothing ran.
  | blocked(chain: List<Link>, meanwhile: Owner)
  | behind_sleeper(chain: List<Link>, on: ReasonId)  // The chain's last holder is asleep.
  | deadlocked(chain: List<Link>)
  | asleep(on: ReasonId)
  | gap

// The ticks in `start..end`, which have one cause.
pub data Step { start: Tick, end: Tick, cause: Cause }

// Whether the recording bears out that `cause` applied to `task` at `tick`.
pub spec fn is_true_of(recording: Recording, task: TaskId, cause: Cause, tick: Tick) -> Bool {
  owner = recording.processor.owners.at(tick)
  is_awake = recording.sleeps.at(task, tick) is none
  is_ready = is_awake and chains.blocker(recording.locks, task, tick) is none
  match cause {
    :running | :earlier_activation => owner == :task(task)
    :preempted(by) =>
      is_ready and owner == :task(by) and by != task and not is_less_urgent(recording, by, task)
    :passed_over(by, holding) => is_ready
      and owner == :task(by)
      and is_less_urgent(recording, by, task)
      and recording.locks.held.get(by) is some(held)
      and held.at(tick) == holding
    :interrupted(by) => is_ready and owner == :interrupt(by)
    :idle => is_ready and owner == :idle
    :blocked(chain, meanwhile) => is_awake
      and not chain.is_empty()
      and is_chain(recording.locks, task, chain, tick)
      and is_complete(recording.locks, task, chain, owner, tick)
      and not is_deadlocked(recording.locks, task, tick)
      and (owner == :task(last_holder(task, chain))
        or recording.sleeps.at(last_holder(task, chain), tick) is none)
      and owner == meanwhile
      and owner != :task(task)
      and owner != :gap
    :behind_sleeper(chain, on) => is_awake
      and not chain.is_empty()
      and is_chain(recording.locks, task, chain, tick)
      and is_complete(recording.locks, task, chain, owner, tick)
      and not is_deadlocked(recording.locks, task, tick)
      and recording.sleeps.at(last_holder(task, chain), tick) == on
      and every i in 0..=chain.size { owner != :task(reached(task, chain, i)) }
      and owner != :gap
    :deadlocked(chain) => is_awake
      and is_chain(recording.locks, task, chain, tick)
      and is_circle(task, chain)
      and owner != :task(task)
      and owner != :gap
    :asleep(on) => recording.sleeps.at(task, tick) == on and owner != :task(task) and owner != :gap
    :gap => owner == :gap
  }
}

pub spec fn is_less_urgent(recording: Recording, task: TaskId, than: TaskId) -> Bool {
  recording.set.tasks.get(Int(task)) is some(a)
    and recording.set.tasks.get(Int(than)) is some(b)
    and a.priority < b.priority
}

// Returns what a task with an open activation is doing from `start` on. It doesn't tell the task's
// activations apart, so it calls all of the task's own ticks `running`.
pub fn task_step(recording: Recording, task: TaskId, start: Tick, limit: Tick) -> Step {
  require start < limit
  claim result.start == start and start < result.end <= limit
  claim result.cause is not :earlier_activation
  claim every tick in start..result.end { is_true_of(recording, task, result.cause, tick) }
  claim every tick in start..result.end {
    recording.processor.owners.at(tick) == recording.processor.owners.at(start)
  }

  claim (result.cause is :running) == (recording.processor.owners.at(start) == :task(task))

  // Several causes may fit one tick, and the order here is the rule for which is given. Running
  // comes first, even for a task that spins on a lock or has begun to sleep. Then come a gap, the
  // task's own sleep, a deadlock and any other chain. Only a ready task is behind whoever ran.
  stretch = recording.processor.owners.stretch(start, limit)
  owner = stretch.value
  if owner == :task(task) { return Step { start, end: stretch.end, cause: :running } }
  if owner == :gap { return Step { start, end: stretch.end, cause: :gap } }

  sleep = recording.sleeps.reason[task].stretch(start, stretch.end)
  if sleep.value is some(reason) {
    return Step { start, end: sleep.end, cause: :asleep(reason) }
  }

  Chain { links, is_deadlock, end } = chains.follow(recording.locks, task, owner, start, sleep.end)
  if is_deadlock { return Step { start, end, cause: :deadlocked(links) } }
  if links.last()?.holder is some(holder) {
    holder_sleep = recording.sleeps.reason[holder].stretch(start, end)
    if owner != :task(holder) and holder_sleep.value is some(reason) {
      return Step { start, end: holder_sleep.end, cause: :behind_sleeper(links, reason) }
    }

    return Step { start, end: holder_sleep.end, cause: :blocked(links, owner) }
  }

  match owner {
    :task(other) if recording.set.is_less_urgent(other, than: task) => {
      held = recording.locks.held[other]
      Step { start, end: held.same_until(start, end), cause: :passed_over(other, held.at(start)) }
    }
    :task(other) => Step { start, end, cause: :preempted(other) }
    :interrupt(interrupt) => Step { start, end, cause: :interrupted(interrupt) }
    :idle => Step { start, end, cause: :idle }
    :gap => panic("a gap was answered above")
  }
}

// Like `task_step`, for an activation that's queued until at least `limit`. So whenever the task
// runs, that's for an earlier activation.
pub fn queued_step(recording: Recording, task: TaskId, start: Tick, limit: Tick) -> Step {
  require start < limit

  var step = task_step(recording, task, start, limit)
  if step.cause is :running { step.cause = :earlier_activation }
  step
}

// Like `task_step`, for an activation whose turn comes at `turn`.
pub fn activation_step(
  recording: Recording,
  task: TaskId,
  turn: Tick,
  start: Tick,
  limit: Tick,
) -> Step {
  require start < limit, turn <= limit
  claim result.start == start and start < result.end <= limit
  claim every tick in start..result.end { is_true_of(recording, task, result.cause, tick) }
  claim if result.cause is :running { turn <= start }
  claim if result.cause is :earlier_activation { result.end <= turn }

  if start < turn { return queued_step(recording, task, start, turn) }
  task_step(recording, task, start, limit)
}

// Counts the ticks in `start..end` at which the recording bears out `cause`.
pub spec fn ticks_true(
  recording: Recording,
  task: TaskId,
  cause: Cause,
  start: Int,
  end: Int,
) -> Int {
  claim result >= 0

  if end <= start or end <= 0 or end > Int.max_value() { return 0 }
  ticks_true(recording, task, cause, start, end - 1)
    + Int(is_true_of(recording, task, cause, end - 1))
}

// Returns how many of an activation's ticks had each cause, in the order that they first came up.
pub fn shares(recording: Recording, task: TaskId, activation: Activation) -> Map<Cause, Int> {
  // The running and waiting ticks add up to the response time.
  claim result.values().sum() == activation.end - activation.release
  claim every _, ticks in result { ticks > 0 }

  // It ran for exactly the ticks that its task had the processor, once it was its turn.
  claim (result.get(:running) else 0)
    == ticks_owned(recording.processor.owners, :task(task), activation.turn, activation.end)

  // Its task's ticks before that, and no others, were for earlier activations.
  claim (result.get(:earlier_activation) else 0)
    == ticks_owned(recording.processor.owners, :task(task), activation.release, activation.turn)

  // Nothing is blamed for more ticks than it was really in the way.
  claim every cause, ticks in result {
    ticks <= ticks_true(recording, task, cause, activation.release, activation.end)
  }

  shares_between(recording, task, activation.release, activation.turn, activation.end)
}

// Like `shares`, for the ticks in `start..end`. Those before `turn` are spent in the queue.
pub fn shares_between(
  recording: Recording,
  task: TaskId,
  start: Tick,
  turn: Tick,
  end: Tick,
) -> Map<Cause, Int> {
  require start <= turn <= end
  claim result.values().sum() == end - start
  claim every _, ticks in result { ticks > 0 }
  claim (result.get(:running) else 0)
    == ticks_owned(recording.processor.owners, :task(task), turn, end)
  claim (result.get(:earlier_activation) else 0)
    == ticks_owned(recording.processor.owners, :task(task), start, turn)
  claim every cause, ticks in result { ticks <= ticks_true(recording, task, cause, start, end) }

  var ticks = Map<Cause, Int>(), tick = start
  while tick < end {
    invariant start <= tick <= end and ticks.values().sum() == tick - start
    invariant every _, count in ticks { count > 0 }
    invariant (ticks.get(:running) else 0)
      == ticks_owned(recording.processor.owners, :task(task), turn, tick)
    invariant (ticks.get(:earlier_activation) else 0)
      == ticks_owned(recording.processor.owners, :task(task), start, min(tick, turn))
    invariant every cause, count in ticks {
      count <= ticks_true(recording, task, cause, start, tick)
    }

    step = activation_step(recording, task, turn, tick, end)
    prove every cause: Cause {
      ticks_true(recording, task, cause, start, step.end)
        >= ticks_true(recording, task, cause, start, tick)
          + if cause == step.cause { step.end - tick } else { 0 }
    } by {
      count_step(recording, task, cause, start, tick, step.end)
    }

    if tick >= turn {
      proof count_stretch(recording.processor.owners, :task(task), turn, tick, step.end)
    } else {
      proof count_stretch(recording.processor.owners, :task(task), start, tick, step.end)
    }

    ticks.get_or_insert(step.cause, 0) += step.end - tick
    tick = step.end
  }

  ticks
}

// More ticks never lower a cause's count, and add their whole number if it's true of them all.
proof fn count_step(
  recording: Recording,
  task: TaskId,
  cause: Cause,
  start: Tick,
  from: Tick,
  to: Tick,
) {
  require start <= from <= to

  spec added =
    ticks_true(recording, task, cause, start, to) - ticks_true(recording, task, cause, start, from)
  claim added >= 0
  claim if every tick in from..to { is_true_of(recording, task, cause, tick) } {
    added == to - from
  }

  if from < to { count_step(recording, task, cause, start, from, to - 1) }
}
