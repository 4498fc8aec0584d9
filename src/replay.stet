// Replays a trace's events in order, and refuses any that contradicts those before it.
import ./activations { Activation, Ledger, Mark }
import ./events { Event, Fact, LockCall }
import ./gaps { Gap, Gaps }
import ./locks { LockId, Locks }
import ./processor { Processor }
import ./sleeps { Sleeps, Start }
import ./syntax { Tick, refuse }
import ./task_set { TaskId, TaskSet }
import ./verdicts { Verdict }

// All that a trace shows. It covers the ticks in `start..end`.
pub type Recording {
  pub readonly set: TaskSet,
  pub readonly ledgers: SideTable<TaskId, Ledger>,
  pub readonly locks: Locks,
  pub readonly sleeps: Sleeps,
  pub readonly start: Tick,
  pub readonly end: Tick,
  pub readonly processor: Processor,
  pub readonly gaps: Gaps,
  pub readonly joined_late: Bool,   // The first event is a gap, and that has its `resume`.
  pub readonly is_cut_short: Bool,  // The last line was unfinished, and wasn't read.
}
  // The gaps that verdicts go by are exactly the ticks that the report gives to a gap.
  claim every tick in 0..@end { (@processor.owners.at(tick) == :gap) == @gaps.has_tick(tick) }

pub fn Recording.verdict(self, task: TaskId, activation: Activation) -> Verdict {
  // An activation never meets its deadline if a tick of it, or the one on either side, is in a gap.
  claim every tick in 0..@end {
    if @processor.owners.at(tick) == :gap and activation.release - 1 <= tick <= activation.end {
      result != :met
    }
  }

  // Nor does it if it touches a gap that has no ticks.
  claim every gap in @gaps.all {
    if gap.start <= activation.end and activation.release <= gap.end { result != :met }
  }

  // It's met only if the trace has its release and its finish, within its own task's deadline.
  claim if result == :met and @ledgers.get(task) is some(ledger) and ledger.closed.has(activation) {
    ledger.marks.has(:release(activation.number, activation.release))
      and ledger.marks.has(:finish(activation.number, activation.end))
  }

  claim (result == :missed) == (activation.end - activation.release > @set.tasks[task].deadline)

  verdicts.verdict(activation, @set.tasks[task].deadline, @gaps)
}

type Phase =
  | not_started
  | recording
  | in_gap(start: Tick)
  | restating(gap_start: Tick)  // The gap is over, and its `resume` is due on this tick.
  | ended

pub type Replay {
  set: TaskSet,
  ledgers: SideTable<TaskId, Ledger>,
  locks: Locks,
  sleeps: Sleeps,
  start: Tick = 0,
  now: Tick = 0,  // the tick of the latest line
  processor: Processor = Processor(),
  gaps: Gaps = Gaps(),
  joined_late: Bool = false,  // The first event is a gap, and the trace hasn't ended in that gap.
  pub readonly is_cut_short: Bool = false,
  phase: Phase = :not_started,
}
  claim @processor.owners.last_change() <= @now and @sleeps.is_up_to(@now)
  claim (@gap_start() else @now) <= @now
    and every gap in @gaps.all { gap.end <= (@gap_start() else @now) }

  // So far, the gap has owned the ticks of the gaps that are over and of any that isn't, and no
  // others.
  claim every tick in 0..@now {
    (@processor.owners.at(tick) == :gap)
      == (@gaps.has_tick(tick) or (@gap_start() else @now) <= tick)
  }

  // That stays true as time goes on, which it can't in the other phases.
  claim match @phase {
    :not_started | :recording => @processor.is_known()
    :in_gap(_) => @processor.owners.latest() == :gap
    :restating(_) | :ended => true
  }

// Where each gap so far starts, including one that isn't over.
spec fn Replay.gap_starts(self) -> [Tick] {
  if @gap_start() is some(start) { @gaps.starts() + [start] } else { @gaps.starts() }
}

// What a line adds to the marks of the task at `index`.
spec fn marks_of(tick: Tick, event: Event, index: Int) -> [Mark] {
  match event {
    :release(task, number) if Int(task) == index => [Mark.release(number, tick)]
    :finish(task, number) if Int(task) == index => [Mark.finish(number, tick)]
    else => []
  }
}

spec fn adds_marks(before: [Ledger], after: [Ledger], tick: Tick, event: Event) -> Bool {
  after.size == before.size
    and every i, ledger in after { ledger.marks == before[i].marks + marks_of(tick, event, i) }
}

// Whether `after` is what a line at `at` makes of the sleeps in `before`. Earlier ticks don't
// change.
spec fn updates_sleeps(before: Sleeps, after: Sleeps, at: Tick, event: Event) -> Bool {
  names = after.reason_names.in_order()
  before.reason_names.in_order().is_prefix_of(names) and every task: TaskId {
    every tick: Tick {
      reason = after.at(task, tick)
      match event {
        _ if tick < at => reason == before.at(task, tick)
        :sleep(sleeper, name) | :state(:sleeps(sleeper, name)) if sleeper == task =>
          reason is some(id) and names.get(Int(id)) == name
        :wake(sleeper) if sleeper == task => reason is none
        :gap | :end => reason is none
        else => reason == before.at(task, tick)
      }
    }
  }
}

pub fn Replay.new(take set: TaskSet) -> Replay {
  claim result.gap_starts().is_empty()
  claim every ledger in result.ledgers.items { ledger.marks.is_empty() }
  claim every task: TaskId {
    every tick: Tick { result.sleeps.at(task, tick) is none }
  }

  ledgers = SideTable<TaskId, Ledger>.filled_by(set.tasks, task => Ledger(task.name))
  Replay { locks: Locks(set), sleeps: Sleeps(set), set, ledgers }
}

pub fn Replay.add_line(edit self, line: [u8]) {
  claim terminates

  // Each `gap` line starts a gap on its tick, which lasts until a `resume` or an `end`. No other
  // line adds a gap, removes one or moves one.
  claim if succeeds and events.parse_line(line, old @set) returns parsed {
    if parsed is some((at, what)) {
      ends_gap = what is :resume(_) or (what is :end and (old self).gap_start() is not none)
      @now == at
        and @gap_starts() == (old self).gap_starts() + if what is :gap { [at] } else { [] }
        and @gaps.ends() == (old @gaps).ends() + if ends_gap { [at] } else { [] }
    } else {
      identical(self, old self)
    }
  }

  // A task's marks are exactly its `release` and `finish` lines.
  claim if succeeds and events.parse_line(line, old @set) returns some((at, what)) {
    adds_marks(old @ledgers.items, @ledgers.items, at, what)
  }

  // A task is asleep from its `sleep` or `state sleeps` line, on what that names, until its `wake`,
  // a `gap` or the `end`, and at no other tick.
  claim if succeeds and events.parse_line(line, old @set) returns some((at, what)) {
    updates_sleeps(old @sleeps, @sleeps, at, what)
  }

  (tick, event) = events.parse_line(line, @set) else return
  if @phase is :not_started { @joined_late = event is :gap }
  @advance_to(tick)
  if @gap_start() is some(start) { @apply_in_gap(start, event) } else { @apply(event) }
}

// Takes a last line that lacks its newline. Unless the trace has an `end`, that may be only the
// start of what the recorder was writing, however whole it looks.
pub fn Replay.add_unfinished_line(edit self, line: [u8]) {
  // What's left of an event is never refused, and adds nothing to the record.
  claim old @phase is :ended
    or events.parse_line(line, old @set) returns some((_, :end))
    or (succeeds and identical(self, Replay { ..old self, is_cut_short: @is_cut_short }))

  is_end_or_blank = (events.parse_line(line, @set) is none | some((_, :end))) catch _ { false }
  if is_end_or_blank or @phase is :ended { @add_line(line) } else { @is_cut_short = true }
}

// Returns none if the trace had no events.
pub fn Replay.finish(take self) -> Recording? {
  claim terminates

  // The recording has every gap. One that's still open lasts to the end.
  claim if result is some(recording) {
    recording.end == old @now
      and recording.gaps.starts() == (old self).gap_starts()
      and recording.gaps.ends()
        == (old @gaps).ends() + if (old self).gap_start() is none { [] } else { [old @now] }
  }

  claim if result is some(recording) {
    recording.ledgers.items.size == old @ledgers.items.size
      and every i, ledger in recording.ledgers.items {
        ledger.marks == (old @ledgers).items[i].marks
      }
  }

  claim if result is some(recording) {
    identical(recording.sleeps.reason_names, old @sleeps.reason_names) and every task: TaskId {
      every tick in 0..recording.end {
        recording.sleeps.at(task, tick) == (old @sleeps).at(task, tick)
      }
    }
  }

  if @phase is :not_started { return none }
  if @phase is not :ended { @end() }
  Replay {
    set,
    ledgers,
    locks,
    sleeps,
    start,
    now,
    processor,
    gaps,
    joined_late,
    is_cut_short,
    ..,
  } = take self

  Recording {
    set,
    ledgers,
    locks,
    sleeps,
    start,
    end: now,
    processor,
    gaps,
    joined_late,
    is_cut_short,
  }
}

// Returns none unless the trace is in a gap.
fn Replay.gap_start(self) -> Tick? {
  if @phase is :in_gap(start) | :restating(start) { start } else { none }
}

fn Replay.advance_to(edit self, tick: Tick) {
  if @phase is :not_started {
    @start = tick
    @phase = :recording
  }

  if tick < @now { refuse("time goes backward, from {@now} to {tick}") }

  if @phase is :ended { refuse("the trace has already ended") }
  if @phase is :restating(_) and tick > @now {
    refuse("expected a resume at {@now}, on the same tick as its state lines")
  }

  @now = tick
}

fn Replay.apply(edit self, event: Event) {
  proved require @phase is :recording
  claim if succeeds { adds_marks(old @ledgers.items, @ledgers.items, @now, event) }
  claim if succeeds { updates_sleeps(old @sleeps, @sleeps, @now, event) }
  claim @gaps.all == old @gaps.all and (@gap_start() is not none) == (event is :gap)

  match event {
    :release(task, number) => @ledgers[task].release(@now, number, @gaps.all.size)
    :finish(task, number) => {
      @check_can_act(task)
      @ledgers[task].finish(@now, number)
    }
    :switch(task) => {
      if task is some(id) { @sleeps.check_awake(@set, id) }
      @processor.switch(@now, task)
    }
    :enter(interrupt) => @processor.enter(@now, interrupt)
    :exit(interrupt) => @processor.exit(@now, interrupt)
    :lock_call(call, task, lock) => @apply_lock_call(call, task, @locks.named(lock))
    :sleep(task, reason) => {
      @check_can_act(task)
      @sleeps.begin(@set, Start { tick: @now, saw_sleep: true }, task, reason)
    }
    :wake(task) => @sleeps.wake(@set, @locks, @now, task)
    :gap => @begin_gap()
    :state(_) | :resume(_) => refuse("there is no gap to resume from")
    :end => @end()
  }
}

fn Replay.apply_lock_call(edit self, call: LockCall, task: TaskId, lock: LockId) {
  match call {
    :lock => {
      // A waiter needn't be running, since the kernel may hand it the lock.
      if @locks.is_waiting_for(task, lock) {
        @locks.end_wait(@set, @now, task, lock)
      } else {
        @check_can_act(task)
      }

      @locks.acquire(@set, @now, task, lock)
    }
    :unlock => {
      @check_can_act(task)
      @locks.unlock(@set, @now, task, lock)
    }
    :wait => {
      @check_running(task)
      if @locks.is_free(lock) {
        refuse("{@locks.name(lock)} is free, so there is nothing to wait for")
      }

      @locks.wait(@set, @now, task, lock)
    }
    :timeout => @locks.end_wait(@set, @now, task, lock)
  }
}

fn Replay.apply_in_gap(edit self, start: Tick, event: Event) {
  proved require @gap_start() == start
  claim @gap_starts() == (old self).gap_starts()
  claim if succeeds {
    @gaps.ends() == (old @gaps).ends() + if event is :resume(_) | :end { [@now] } else { [] }
  }

  claim if succeeds { adds_marks(old @ledgers.items, @ledgers.items, @now, event) }
  claim if succeeds { updates_sleeps(old @sleeps, @sleeps, @now, event) }

  match event {
    :state(fact) => @restate(start, fact)
    :resume(task) => @resume(start, task)
    :end => @end()
    else => refuse("expected a resume, since a gap began at {start}")
  }
}

// Anything may happen in a gap, so nothing is carried across one unless it's stated again.
fn Replay.begin_gap(edit self) {
  proved require @phase is :recording

  @processor.begin_gap(@now)
  @sleeps.end_all(@locks, @now)
  @locks.begin_gap(@now)
  @phase = :in_gap(@now)
}

fn Replay.restate(edit self, gap_start: Tick, fact: Fact) {
  proved require @gap_start() == gap_start

  match fact {
    :open(task, number) => {
      gap = @gaps.all.size  // This gap isn't in the list until it's over.
      @ledgers[task].restate(gap, gap_start, @now, number)
    }
    :holds(task, lock) => @locks.acquire(@set, @now, task, @locks.named(lock))
    :waits(task, lock) => {
      @sleeps.check_awake(@set, task)
      @locks.wait(@set, @now, task, @locks.named(lock))
    }
    :sleeps(task, reason) => {
      @locks.check_not_waiting(@set, task)
      @sleeps.begin(@set, Start { tick: @now, saw_sleep: false }, task, reason)
    }
    :inside(interrupt) => @processor.enter(@now, interrupt)
  }

  @phase = :restating(gap_start)
}

fn Replay.resume(edit self, gap_start: Tick, task: TaskId?) {
  proved require @gap_start() == gap_start

  for edit ledger in @ledgers.items { ledger.resume(gap_start) }
  @gaps.add(Gap { start: gap_start, end: @now })
  @processor.switch(@now, task)
  @phase = :recording
}

fn Replay.end(edit self) {
  gap_start = @gap_start()
  if gap_start is some(start) {
    // A recorder that never came back from its first gap didn't join anything.
    if @gaps.all.is_empty() { @joined_late = false }
    @gaps.add(Gap { start, end: @now })
  }

  for edit ledger in @ledgers.items { ledger.end(@now, gap_start) }
  @sleeps.end_all(@locks, @now)
  @phase = :ended
}

// A sleeper can do nothing, even while it still has the processor.
fn Replay.check_running(self, task: TaskId) {
  @sleeps.check_awake(@set, task)
  if @processor.owners.latest() != :task(task) { refuse("{@set.name(task)} isn't running") }
}

fn Replay.check_can_act(self, task: TaskId) {
  @check_running(task)
  @locks.check_not_waiting(@set, task)
}
