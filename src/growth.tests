// A replay's memory has to be in proportion to its trace, whatever the trace lets pile up.
import random
import sim
import ./helpers { recorded }

// Each of these can be repeated for ever, in any mix. Every name and number in it is a new one.
type Move = lock | unlock_oldest | unlock_newest | time_out | release | finish | nest | sleep | gap

data Writer {
  lines: List<Text> = ["0 switch low"],
  held: Deque<Int> = Deque(),
  released: Int = 0,
  finished: Int = 0,
}

fn Writer.log(edit self, event: Str) { @lines.push("{@lines.size} {event}") }

fn Writer.make(edit self, move: Move) {
  new = @lines.size
  match move {
    :lock => {
      @held.push_back(new)
      @log("lock low {new}")
    }
    :unlock_oldest => if @held.pop_front() is some(lock) { @log("unlock low {lock}") }
    :unlock_newest => if @held.pop_back() is some(lock) { @log("unlock low {lock}") }
    :time_out => if @held.last() is some(lock) {
      for event in ["switch high", "wait high {lock}", "timeout high {lock}", "switch low"] {
        @log(event)
      }
    }
    :release => {
      @released += 1
      @log("release low {@released}")
    }
    :finish => if @finished < @released {
      @finished += 1
      @log("finish low {@finished}")
    }
    :nest => for event in ["enter a{new}", "enter b{new}", "exit b{new}", "exit a{new}"] {
      @log(event)
    }
    :sleep => {
      @log("sleep low {new}")
      @log("wake low")
    }
    :gap => {
      @held = Deque()
      @finished = @released
      @log("gap")
      @log("resume low")
    }
  }
}

test "no pattern of events uses memory faster than it uses lines" (seed: u64) {
  var writer = Writer {}, rng = random.new(seed)

  // What one pattern piles up, the next may keep, churn or clear.
  for _ in 0..2 {
    pattern = List.filled_by(1 + rng.below(4), _ => Move.all[rng.below(Move.all.size)])
    for _ in 0..1000 {
      for move in pattern { writer.make(move) }
    }
  }

  trace = writer.lines.join(";")
  expect sim.bytes_allocated(() => { _ = recorded(trace) }) < 10_000 + writer.lines.size * 1500
}
