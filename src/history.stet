// A value that changes over time, such as who has the processor or who holds a lock.
import ./syntax { Tick }

pub data Change<T> { tick: Tick, value: T }

// Each value lasts from its change's tick until the next change. Only the ticks at which something
// changes are stored, so the length of a quiet period costs nothing.
pub type History<T> { pub readonly changes: List<Change<T>> }
  claim @changes.size > 0 and @changes[0].tick == 0
  claim every i in 0..@changes.size {
    every j in i + 1..@changes.size { @changes[i].tick < @changes[j].tick }
  }

pub fn History.new<T>(take initial: T) -> History<T> {
  History { changes: [Change { tick: 0, value: initial }] }
}

// Whether the change at `index` is the one in force at `tick`.
pub spec fn History.covers(self, index: Int, tick: Int) -> Bool {
  0 <= index < @changes.size
    and @changes[index].tick <= tick
    and (index + 1 == @changes.size or tick < @changes[index + 1].tick)
}

fn History.index_at(self, tick: Tick) -> Size {
  // Every tick has exactly one value.
  claim @covers(result, tick)
  claim every other in 0..@changes.size {
    if @covers(other, tick) { other == result }
  }

  @changes.partition_point(change => change.tick <= tick) - 1
}

pub fn History.at(self, tick: Tick) -> read T { @changes[@index_at(tick)].value }

pub spec fn History.last_change(self) -> Tick { @changes[@changes.size - 1].tick }

pub fn History.latest(self) -> read T {
  claim every tick: Tick {
    if tick >= @last_change() { identical(@at(tick), result) }
  }

  @changes[@changes.size - 1].value
}

// A value, and the tick until which it's known to last.
pub data Stretch<T> { value: read T, end: Tick }

// Returns the value at `start`, which lasts until the next change or else until `limit`.
pub fn History.stretch(self, start: Tick, limit: Tick) -> Stretch<T> {
  require start < limit
  claim start < result.end <= limit
  claim every tick in start..result.end { identical(@at(tick), result.value) }

  index = @index_at(start)
  end = if @changes.get(index + 1) is some(next) { min(next.tick, limit) } else { limit }
  Stretch { value: @changes[index].value, end }
}

// Sets the value from `tick` on. Of several values that are set on one tick, the last has the tick.
pub fn History.set(edit self, tick: Tick, take value: T) {
  require @changes[@changes.size - 1].tick <= tick
  claim every t: Tick {
    identical(@at(t), if t < tick { (old self).at(t) } else { old value })
  }

  last = @changes.size - 1
  if @changes[last].tick == tick {
    @changes[last].value = value
  } else {
    @changes.push(Change { tick, value })
  }
}
