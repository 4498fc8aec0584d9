// Whether an activation met its deadline.
import ./activations { Activation }
import ./gaps { Gaps }
import ./syntax { Tick }

pub type Verdict = met | missed | unknown

pub fn verdict(activation: Activation, deadline: Tick, gaps: Gaps) -> Verdict {
  // It's met if all of it was recorded, and in time, and missed if it was seen open past its
  // deadline.
  spec took = activation.end - activation.release
  claim (result == :met)
    == (activation.origin is :recorded(_)
      and activation.ending == :finished
      and took <= deadline
      and every gap in gaps.all { gap.end < activation.release or activation.end < gap.start })
  claim (result == :missed) == (took > deadline)

  // Nobody is told that a deadline was met if the recorder was away at any moment of the
  // activation.
  claim every gap in gaps.all {
    every tick in gap.start..=gap.end {
      if activation.release <= tick <= activation.end { result != :met }
    }
  }

  if activation.response() > deadline { return :missed }
  if activation.is_whole() and not gaps.touch(activation.release, activation.end) { return :met }
  :unknown
}
