// Who had the processor at each tick.
import ./history { History }
import ./names { Names }
import ./syntax { Tick, refuse }
import ./task_set { TaskId }

pub type InterruptId = distinct u32

pub type Owner = task(TaskId) | interrupt(InterruptId) | idle | gap

pub type Processor {
  pub readonly owners: History<Owner>,
  interrupt_names: Names = Names(),
  dispatched: Owner = :idle,       // This runs whenever no interrupt does.
  nested: List<InterruptId> = [],  // The innermost interrupt is last.
}

pub fn Processor.new() -> Processor { Processor { owners: History(Owner.idle) } }

// Returns every interrupt, in the order that the trace first names them.
pub fn Processor.interrupts(self) -> List<InterruptId> {
  List.filled_by(@interrupt_names.count(), number => InterruptId(u32(number)))
}

pub fn Processor.interrupt_name(self, id: InterruptId) -> Str { @interrupt_names.name(u32(id)) }

// Whether it's known what's running, as it isn't in a gap.
pub spec fn Processor.is_known(self) -> Bool { @dispatched != :gap and @owners.latest() != :gap }

// Inside an interrupt, the switch takes effect when the outermost one exits.
pub fn Processor.switch(edit self, tick: Tick, task: TaskId?) {
  @dispatched = if task is some(id) { :task(id) } else { :idle }
  @record_owner(tick)
}

pub fn Processor.enter(edit self, tick: Tick, name: Str) {
  id = InterruptId(@interrupt_names.number(name))
  if @nested.has(id) { refuse("{name} was already entered, and hasn't exited") }
  @nested.push(id)
  @record_owner(tick)
}

pub fn Processor.exit(edit self, tick: Tick, name: Str) {
  if not (@nested.last() is some(id) and @interrupt_name(id) == name) {
    refuse("{name} isn't the innermost interrupt in progress")
  }

  @nested.pop()
  @record_owner(tick)
}

// Forgets what was running. The ticks belong to the gap until the next switch.
pub fn Processor.begin_gap(edit self, tick: Tick) {
  @dispatched = :gap
  @nested.clear()
  @record_owner(tick)
}

fn Processor.record_owner(edit self, tick: Tick) {
  owner: Owner = if @nested.last() is some(id) { :interrupt(id) } else { @dispatched }
  if owner != @owners.latest() { @owners.set(tick, owner) }
}

// Counts the ticks in `start..end` one at a time.
pub spec fn ticks_owned(owners: History<Owner>, owner: Owner, start: Int, end: Int) -> Int {
  if end <= start or end <= 0 or end > Int.max_value() { return 0 }
  ticks_owned(owners, owner, start, end - 1) + Int(owners.at(end - 1) == owner)
}

// Returns how many of the ticks in `start..end` each owner had.
pub fn usage(owners: History<Owner>, start: Tick, end: Tick) -> Map<Owner, Int> {
  require start <= end

  // Every tick is counted once, and for the owner that had it.
  claim result.values().sum() == end - start
  claim every owner: Owner {
    (result.get(owner) else 0) == ticks_owned(owners, owner, start, end)
  }

  var ticks = Map<Owner, Int>(), tick = start
  while tick < end {
    invariant start <= tick <= end and ticks.values().sum() == tick - start
    invariant every owner: Owner {
      (ticks.get(owner) else 0) == ticks_owned(owners, owner, start, tick)
    }

    stretch = owners.stretch(tick, end)
    prove every owner: Owner {
      ticks_owned(owners, owner, start, stretch.end)
        == ticks_owned(owners, owner, start, tick)
          + if owner == stretch.value { stretch.end - tick } else { 0 }
    } by {
      count_stretch(owners, owner, start, tick, stretch.end)
    }

    ticks.get_or_insert(stretch.value, 0) += stretch.end - tick
    tick = stretch.end
  }

  ticks
}

// A stretch with one owner adds its whole length to that owner's count, and nothing to another's.
pub proof fn count_stretch(
  owners: History<Owner>,
  owner: Owner,
  start: Tick,
  from: Tick,
  to: Tick,
) {
  require start <= from <= to, every tick in from..to { owners.at(tick) == owners.at(from) }
  claim ticks_owned(owners, owner, start, to)
    == ticks_owned(owners, owner, start, from)
      + if owners.at(from) == owner { to - from } else { 0 }

  if from < to { count_stretch(owners, owner, start, from, to - 1) }
}
