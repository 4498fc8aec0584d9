// The locks that one task held at each tick. The ticks share one list of holds, since a list for
// each would take memory by the square of the number held.
import ./history { History }
import ./locks { LockId }
import ./syntax { Tick }

// `removal` is its place in the order of removals. A tick wouldn't do, since a lock may be held for
// only a moment within one.
data Hold { lock: LockId, removal: Size? = none }

// The locks that were held at one moment: the holds in `first..end` that were left after that many
// removals.
pub type View { first: Size, end: Size, removals: Size }

pub type Holdings {
  holds: List<Hold> = [],
  views: History<View> = History(View { first: 0, end: 0, removals: 0 }),
  places: Map<LockId, Size> = Map(),  // where in `holds` each lock is that's held now
  removals: Size = 0,
}
  claim every tick: Tick { @views.at(tick).first <= @views.at(tick).end <= @holds.size }

pub fn Holdings.new() -> Holdings { Holdings {} }

// The locks are in the order that they were taken.
pub fn Holdings.at(self, tick: Tick) -> List<LockId> { @locks_in(@views.at(tick)) }

pub fn Holdings.latest(self) -> List<LockId> { @locks_in(@views.latest()) }

// Returns a view of the locks that are held now, if any. No later change affects it.
pub fn Holdings.latest_view(self) -> View? {
  if @places.is_empty() { none } else { @views.latest() }
}

// Returns the tick until which the locks at `start` are known to last, which is at most `limit`.
pub fn Holdings.same_until(self, start: Tick, limit: Tick) -> Tick {
  require start < limit
  claim start < result <= limit
  claim every tick in start..result { @at(tick) == @at(start) }

  @views.stretch(start, limit).end
}

pub fn Holdings.add(edit self, tick: Tick, lock: LockId) {
  @push_hold(lock)
  @show_from(@views.latest().first, tick)
}

pub fn Holdings.remove(edit self, tick: Tick, lock: LockId) {
  place = @places.swap_remove(lock) else panic("the task holds the lock")
  @holds[place].removal = @removals
  @removals += 1
  @show_from(@views.latest().first, tick)

  // Once most of a view's holds are over, the rest are copied to start a new one. That keeps a view
  // quick to read, and makes fewer copies than there were unlocks.
  if @holds.size - @views.latest().first > 2 * @places.size {
    first = @holds.size
    for each in @latest() { @push_hold(each) }
    @show_from(first, tick)
  }
}

fn Holdings.push_hold(edit self, lock: LockId) {
  @places[lock] = @holds.size
  @holds.push(Hold { lock })
}

fn Holdings.show_from(edit self, first: Size, tick: Tick) {
  proved require first <= @holds.size

  @views.set(tick, View { first, end: @holds.size, removals: @removals })
}

pub fn Holdings.locks_in(self, view: View) -> List<LockId> {
  @holds[view.first..view.end].filter_map(hold => {
    if hold.removal is some(removal) and removal < view.removals { none } else { hold.lock }
  })
}
