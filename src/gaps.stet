// The periods in which the recorder lost events.
import ./syntax { Tick }

// A gap with no ticks is still a gap, since events were lost at that moment.
pub data Gap { start: Tick, end: Tick } where start <= end

pub type Gaps { pub readonly all: List<Gap> = [] }
  claim every i in 0..@all.size {
    every j in i + 1..@all.size { @all[i].end <= @all[j].start }
  }

pub fn Gaps.new() -> Gaps { Gaps {} }

pub spec fn Gaps.has_tick(self, tick: Int) -> Bool {
  any gap in @all { gap.start <= tick < gap.end }
}

pub spec fn Gaps.starts(self) -> [Tick] { @all.map(gap => gap.start) }
pub spec fn Gaps.ends(self) -> [Tick] { @all.map(gap => gap.end) }

pub fn Gaps.add(edit self, gap: Gap) {
  require @all.is_empty() or @all[@all.size - 1].end <= gap.start
  claim @all == old @all + [gap]

  @all.push(gap)
}

// Whether a gap overlaps the period from `start` to `end`, or even borders it.
pub fn Gaps.touch(self, start: Tick, end: Tick) -> Bool {
  claim result == any gap in @all { gap.start <= end and start <= gap.end }

  next = @all.partition_point(gap => gap.end < start)
  next < @all.size and @all[next].start <= end
}
