import random

test "the locks at each tick, and at each moment within one, are those of a plain list" (
  seed: u64,
) {
  var holdings = Holdings(), held = List<LockId>(), ticks = List<List<LockId>>()
  var rng = random.new(seed), moments = List<(View?, List<LockId>)>()
  lock_count = 1 + rng.below(12)
  for tick in 0..100 {
    for _ in 0..rng.below(4) {
      lock = LockId(rng.below(lock_count))
      if held.has(lock) {
        held.retain(each => each != lock)
        holdings.remove(tick, lock)
      } else {
        held.push(lock)
        holdings.add(tick, lock)
      }

      expect holdings.latest() == held
      moments.push((holdings.latest_view(), held))
    }

    ticks.push(held)
  }

  expect List.filled_by(100, tick => holdings.at(tick)) == ticks
  for (view, locks) in moments {
    expect view.map(each => holdings.locks_in(each)) == if locks.is_empty() { none } else { locks }
  }

  // Reading them never has to pass over more holds than it finds.
  for change in holdings.views.changes {
    expect change.value.end - change.value.first <= 2 * ticks[change.tick].size
  }
}
