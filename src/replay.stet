// Replays a trace's events in order, and refuses any that contradicts those before it.
import ./events { Event, Fact }
import ./gaps { Gap, Gaps }
import ./processor { Processor }
import ./syntax { Tick, refuse }
import ./task_set { TaskId, TaskSet }

// All that a trace shows. It covers the ticks in `start..end`.
pub data Recording {
  set: TaskSet,
  start: Tick = 0,
  end: Tick = 0,
  processor: Processor = Processor(),
  gaps: Gaps = Gaps(),
}

type Phase =
  | not_started
  | recording
  | in_gap(start: Tick)
  | restating(gap_start: Tick)  // The gap is over, and its `resume` is due on this tick.
  | ended

pub type Replay { recording: Recording, phase: Phase = :not_started }

pub fn Replay.new(take set: TaskSet) -> Replay { Replay { recording: Recording { set } } }

pub fn Replay.add_line(edit self, line: [u8]) {
  (tick, event) = events.parse_line(line, @recording.set) else return
  @advance_to(tick)
  match @phase {
    :not_started | :recording => @apply(tick, event)
    :in_gap(start) | :restating(start) => @apply_in_gap(start, tick, event)
    :ended => refuse("the trace has already ended")
  }
}

// Returns none if the trace had no events.
pub fn Replay.finish(take self) -> Recording? {
  match @phase {
    :not_started => return none
    :in_gap(start) | :restating(start) => @recording.gaps.add(Gap { start, end: @recording.end })
    :recording | :ended => {}
  }

  take @recording
}

fn Replay.advance_to(edit self, tick: Tick) {
  if @phase is :not_started {
    @recording.start = tick
    @phase = :recording
  }

  if tick < @recording.end {
    refuse("time goes backward, from {@recording.end} to {tick}")
  }

  if @phase is :restating(_) and tick > @recording.end {
    refuse("expected a resume at {@recording.end}, on the same tick as its state lines")
  }

  @recording.end = tick
}

fn Replay.apply(edit self, tick: Tick, event: Event) {
  match event {
    :switch(task) => @recording.processor.switch(tick, task)
    :enter(interrupt) => @recording.processor.enter(tick, interrupt)
    :exit(interrupt) => @recording.processor.exit(tick, interrupt)
    :gap => @begin_gap(tick)
    :state(_) | :resume(_) => refuse("there is no gap to resume from")
    :end => @phase = :ended
  }
}

fn Replay.apply_in_gap(edit self, start: Tick, tick: Tick, event: Event) {
  match event {
    :state(fact) => {
      @restate(tick, fact)
      @phase = :restating(start)
    }
    :resume(task) => @resume(Gap { start, end: tick }, task)
    :end if @phase is :in_gap(_) => {
      @recording.gaps.add(Gap { start, end: tick })
      @phase = :ended
    }
    else => refuse("expected a resume, since a gap began at {start}")
  }
}

// Anything may happen in a gap, so nothing is carried across one unless it's stated again.
fn Replay.begin_gap(edit self, tick: Tick) {
  @recording.processor.begin_gap(tick)
  @phase = :in_gap(tick)
}

fn Replay.restate(edit self, tick: Tick, fact: Fact) {
  match fact {
    :inside(interrupt) => @recording.processor.enter(tick, interrupt)
  }
}

fn Replay.resume(edit self, gap: Gap, task: TaskId?) {
  @recording.gaps.add(gap)
  @recording.processor.switch(gap.end, task)
  @phase = :recording
}
