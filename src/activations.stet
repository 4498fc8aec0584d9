// Pairs one task's releases with its finishes. A task works through its activations in order, so
// one that's released while another is open has to wait for it.
import ./syntax { Tick, refuse }

pub type Ending =
  | finished
  | lost        // It wasn't seen again after a gap, and ends here where that gap starts.
  | still_open  // It hadn't finished when the trace ended.

// Where an activation's release falls among the trace's gaps. This goes by the order of the lines,
// since a gap may share its tick with a release on either side.
pub type Origin =
  | recorded(gaps_before: Size)  // Its `release` line comes after this many gaps.
  | hidden(gap: Size)            // Its release was lost in the gap at this position in `Gaps.all`.

// The part of an activation that the trace shows, which is the ticks in `release..end`.
pub data Activation {
  number: Int,
  release: Tick,  // If the release was in a gap, this is where that gap ends.
  turn: Tick,     // Until this tick, the task's running is for earlier activations.
  end: Tick,
  origin: Origin,
  ending: Ending,
  queued_behind: Ending?,  // how the one before it ended, if that was after this one's release
} where release <= turn <= end

// Unless the activation is whole, its real response time is at least this.
pub fn Activation.response(self) -> Tick { @end - @release }

pub fn Activation.saw_release(self) -> Bool { @origin is :recorded(_) }

pub fn Activation.is_whole(self) -> Bool { @saw_release() and @ending == :finished }

data Open { number: Int, release: Tick, origin: Origin }

// A `release` or a `finish` line of the trace.
pub type Mark = release(number: Int, tick: Tick) | finish(number: Int, tick: Tick)

pub type Ledger {
  name: Text,
  pub readonly closed: List<Activation> = [],
  open: Deque<Open> = Deque(),
  newest: Int? = none,  // the highest number so far
  may_skip: Bool = false,  // Numbers after `newest` may have been used up in a gap.
  restated: Int? = none,  // the last number that was stated to be open after the current gap
  pub readonly marks: ProofOnly<List<Mark>> = proof_only([]),  // the task's lines so far
}
  // No release or finish is made up, moved, or given to another activation.
  claim every each in @open {
    each.origin is :hidden(_) or @marks.has(:release(each.number, each.release))
  }
  claim every each in @closed {
    (each.origin is :hidden(_) or @marks.has(:release(each.number, each.release)))
      and (each.ending != :finished or @marks.has(:finish(each.number, each.end)))
  }
  claim every method except [release, finish] { @marks == old @marks }

  // Only a gap can excuse a skipped number, and not once an activation has been seen after it.
  claim every method except [restate, resume] {
    if @may_skip { old @may_skip }
  }
  claim @restated is none or not @may_skip

  // No tick is in the turns of two activations, so none counts as running for both.
  claim every i in 0..@closed.size {
    every j in i + 1..@closed.size { @closed[i].end <= @closed[j].turn }
  }

  // An activation is queued only while the one before it is open, so none of its own running is put
  // down to that one.
  claim every i, each in @closed {
    if i > 0 and each.release < @closed[i - 1].end {
      each.turn == @closed[i - 1].end and each.queued_behind == @closed[i - 1].ending
    } else {
      each.turn == each.release and each.queued_behind is none
    }
  }

pub fn Ledger.new(take name: Text) -> Ledger { Ledger { name } }

// Whether `number` may be the task's next new activation.
spec fn Ledger.may_come_next(self, number: Int) -> Bool {
  newest = @newest else return true
  number == newest + 1 or (@may_skip and number > newest)
}

pub fn Ledger.release(edit self, tick: Tick, number: Tick, gaps_before: Size) {
  claim succeeds == (old self).may_come_next(number)

  // Whatever came before, the release after this one can't skip a number or repeat one.
  claim if succeeds {
    every next: Tick { @may_come_next(next) == (next == number + 1) }
  }

  @marks = proof_only(@marks + [Mark.release(number, tick)])
  @admit(Open { number, release: tick, origin: :recorded(gaps_before) })
}

pub fn Ledger.finish(edit self, tick: Tick, number: Tick) {
  // Only the oldest open activation can finish, and that has no effect on which may come next.
  claim succeeds == (old @open.first()?.number == number)
  claim every next: Tick { @may_come_next(next) == (old self).may_come_next(next) }

  oldest = @open.first() else refuse("{@name} has no open activation")
  if oldest.number != number {
    refuse("the oldest open activation of {@name} is {oldest.number}")
  }

  @marks = proof_only(@marks + [Mark.finish(number, tick)])
  @close_oldest(tick, :finished)
}

// Notes that an activation is open at the end of a gap, so those before it have finished.
// `gap` is that gap's position among the trace's gaps.
pub fn Ledger.restate(edit self, gap: Size, gap_start: Tick, tick: Tick, number: Tick) {
  claim if succeeds { not @may_skip }

  if @restated is some(previous) {
    if number - 1 != previous { refuse("{@name} {number} doesn't follow {@name} {previous}") }
  } else {
    while @open.first() is some(oldest) and oldest.number < number {
      @close_oldest(gap_start, :lost)
    }

    @may_skip = @open.is_empty()
  }

  if @newest is some(newest) and number <= newest {
    if not (@open.first() is some(oldest) and oldest.number <= number) {
      refuse("{@name} {number} can't be open, since it was over before the gap")
    }
  } else {
    @admit(Open { number, release: tick, origin: :hidden(gap) })
  }

  @restated = number
}

// Ends a gap. If nothing was stated to be open, everything finished in the gap.
pub fn Ledger.resume(edit self, gap_start: Tick) {
  if @restated.take() is some(last) {
    if last != @newest {
      refuse("{@name} {last} is open, so the activations after it must be too")
    }
  } else {
    @close_all(gap_start, :lost)
    @may_skip = true
  }
}

// Ends the trace, which may stop in a gap. An activation that's open after a gap keeps those behind
// it open, even if the trace stops before it says so.
pub fn Ledger.end(edit self, tick: Tick, gap_start: Tick?) {
  if gap_start is some(start) and @restated is none { @close_all(start, :lost) }
  @close_all(tick, :still_open)
}

fn Ledger.close_all(edit self, tick: Tick, ending: Ending) {
  proved require ending != :finished

  while not @open.is_empty() { @close_oldest(tick, ending) }
}

// Counts the activations that began and ended inside gaps, as far as the numbers show.
pub fn Ledger.unseen_count(self) -> Int {
  [first, .., last] = @closed else return 0
  last.number - first.number - (@closed.size - 1)
}

fn Ledger.admit(edit self, activation: Open) {
  proved require activation.origin is :hidden(_)
    or @marks.has(:release(activation.number, activation.release))

  number = activation.number
  if @newest is some(newest) and (number <= newest or (number - 1 > newest and not @may_skip)) {
    refuse("{@name} {number} doesn't follow {@name} {newest}")
  }

  @open.push_back(activation)
  @newest = number
  @may_skip = false
}

fn Ledger.close_oldest(edit self, end: Tick, ending: Ending) {
  proved require ending != :finished
    or (@open.first() is some(oldest) and @marks.has(:finish(oldest.number, end)))

  Open { number, release, origin } = @open.pop_front() else panic("an activation is open")
  var turn = release, queued_behind: Ending? = none
  if @closed.last() is some(previous) and previous.end > release {
    turn = previous.end
    queued_behind = previous.ending
  }

  @closed.push(Activation { number, release, turn, end, origin, ending, queued_behind })
}
