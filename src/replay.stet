// Replays a trace's events in order, and refuses any that contradicts those before it.
import ./activations { Activation, Ledger }
import ./events { Event, Fact, LockCall }
import ./gaps { Gap, Gaps }
import ./locks { LockId, Locks }
import ./processor { Processor }
import ./syntax { Tick, refuse }
import ./task_set { TaskId, TaskSet }
import ./verdicts { Verdict }

// All that a trace shows. It covers the ticks in `start..end`.
pub data Recording {
  set: TaskSet,
  ledgers: SideTable<TaskId, Ledger>,
  locks: Locks,
  start: Tick = 0,
  end: Tick = 0,
  processor: Processor = Processor(),
  gaps: Gaps = Gaps(),
}

pub fn Recording.verdict(self, task: TaskId, activation: Activation) -> Verdict {
  verdicts.verdict(activation, @set.tasks[task].deadline, @gaps)
}

type Phase =
  | not_started
  | recording
  | in_gap(start: Tick)
  | restating(gap_start: Tick)  // The gap is over, and its `resume` is due on this tick.
  | ended

pub type Replay { recording: Recording, phase: Phase = :not_started }

pub fn Replay.new(take set: TaskSet) -> Replay {
  ledgers = SideTable<TaskId, Ledger>.filled_by(set.tasks, task => Ledger(task.name))
  Replay { recording: Recording { locks: Locks(set), set, ledgers } }
}

pub fn Replay.add_line(edit self, line: [u8]) {
  (tick, event) = events.parse_line(line, @recording.set) else return
  @advance_to(tick)
  match @phase {
    :not_started | :recording => @apply(tick, event)
    :in_gap(start) | :restating(start) => @apply_in_gap(start, tick, event)
    :ended => refuse("the trace has already ended")
  }
}

// Returns none if the trace had no events.
pub fn Replay.finish(take self) -> Recording? {
  if @phase is :not_started { return none }
  if @phase is not :ended { @end(@recording.end) }
  take @recording
}

fn Replay.advance_to(edit self, tick: Tick) {
  if @phase is :not_started {
    @recording.start = tick
    @phase = :recording
  }

  if tick < @recording.end {
    refuse("time goes backward, from {@recording.end} to {tick}")
  }

  if @phase is :restating(_) and tick > @recording.end {
    refuse("expected a resume at {@recording.end}, on the same tick as its state lines")
  }

  @recording.end = tick
}

fn Replay.apply(edit self, tick: Tick, event: Event) {
  match event {
    :release(task, number) => @recording.ledgers[task].release(tick, number)
    :finish(task, number) => {
      @check_can_act(task)
      @recording.ledgers[task].finish(tick, number)
    }
    :switch(task) => @recording.processor.switch(tick, task)
    :enter(interrupt) => @recording.processor.enter(tick, interrupt)
    :exit(interrupt) => @recording.processor.exit(tick, interrupt)
    :lock_call(call, task, lock) => @apply_lock_call(tick, call, task, @recording.locks.named(lock))
    :gap => @begin_gap(tick)
    :state(_) | :resume(_) => refuse("there is no gap to resume from")
    :end => @end(tick)
  }
}

fn Replay.apply_lock_call(edit self, tick: Tick, call: LockCall, task: TaskId, lock: LockId) {
  match call {
    :lock => {
      // A waiter needn't be running, since the kernel may hand it the lock.
      if @recording.locks.is_waiting_for(task, lock) {
        @recording.locks.end_wait(@recording.set, tick, task, lock)
      } else {
        @check_can_act(task)
      }

      @recording.locks.acquire(@recording.set, tick, task, lock)
    }
    :unlock => {
      @check_can_act(task)
      @recording.locks.unlock(@recording.set, tick, task, lock)
    }
    :wait => {
      @check_running(task)
      if @recording.locks.is_free(lock) {
        refuse("{@recording.locks.names[lock]} is free, so there is nothing to wait for")
      }

      @recording.locks.wait(@recording.set, tick, task, lock)
    }
    :timeout => @recording.locks.end_wait(@recording.set, tick, task, lock)
  }
}

fn Replay.apply_in_gap(edit self, start: Tick, tick: Tick, event: Event) {
  match event {
    :state(fact) => @restate(start, tick, fact)
    :resume(task) => @resume(Gap { start, end: tick }, task)
    :end => @end(tick)
    else => refuse("expected a resume, since a gap began at {start}")
  }
}

// Anything may happen in a gap, so nothing is carried across one unless it's stated again.
fn Replay.begin_gap(edit self, tick: Tick) {
  @recording.processor.begin_gap(tick)
  @recording.locks.begin_gap(tick)
  @phase = :in_gap(tick)
}

fn Replay.restate(edit self, gap_start: Tick, tick: Tick, fact: Fact) {
  edit locks = @recording.locks
  match fact {
    :open(task, number) => @recording.ledgers[task].restate(gap_start, tick, number)
    :holds(task, lock) => locks.acquire(@recording.set, tick, task, locks.named(lock))
    :waits(task, lock) => locks.wait(@recording.set, tick, task, locks.named(lock))
    :inside(interrupt) => @recording.processor.enter(tick, interrupt)
  }

  @phase = :restating(gap_start)
}

fn Replay.resume(edit self, gap: Gap, task: TaskId?) {
  for edit ledger in @recording.ledgers.items { ledger.resume(gap.start) }
  @recording.gaps.add(gap)
  @recording.processor.switch(gap.end, task)
  @phase = :recording
}

fn Replay.end(edit self, tick: Tick) {
  gap_start: Tick? = if @phase is :in_gap(start) | :restating(start) { start } else { none }
  if gap_start is some(start) { @recording.gaps.add(Gap { start, end: tick }) }
  for edit ledger in @recording.ledgers.items { ledger.end(tick, gap_start) }
  @phase = :ended
}

fn Replay.check_running(self, task: TaskId) {
  if @recording.processor.owners.latest() != :task(task) {
    refuse("{@recording.set.tasks[task].name} isn't running")
  }
}

fn Replay.check_can_act(self, task: TaskId) {
  @check_running(task)
  @recording.locks.check_not_waiting(@recording.set, task)
}
