// Finds the gaps that may hide a task's missed deadline. Between two of a task's `release` lines,
// the numbers show whether a gap took any activations. Before the first or after the last, nothing
// does. A gap is known here by its position in `Gaps.all`.
import ./activations { Activation }
import ./replay { Recording }
import ./task_set { TaskId }

// Whether the gap at `index` may hide a miss. One that opens the trace needn't lie between two
// releases, or a recording that joins a running system could never pass.
pub spec fn may_hide_miss(recording: Recording, task: TaskId, index: Int) -> Bool {
  closed = recording.ledgers[task].closed
  hides_release = any each in closed { each.origin is :hidden(gap) and gap == index }
  follows_release = any each in closed {
    each.origin is :recorded(gaps_before) and gaps_before <= index
  }

  precedes_release = any each in closed {
    each.origin is :recorded(gaps_before) and gaps_before > index
  }

  opens_trace = index == 0 and recording.joined_late
  hides_release or not (opens_trace or (follows_release and precedes_release))
}

pub fn first_gap_that_may_hide_miss(recording: Recording, task: TaskId) -> Size? {
  claim if result is some(index) {
    index < recording.gaps.all.size and may_hide_miss(recording, task, index)
  }

  claim every index in 0..(result else recording.gaps.all.size) {
    not may_hide_miss(recording, task, index)
  }

  // A gap may hide a miss in either of two ways, so take whichever comes up first.
  closed = recording.ledgers[task].closed
  outside = first_gap_outside_releases(closed, from: if recording.joined_late { 1 } else { 0 })
  first = min(outside, first_gap_that_hides_release(closed) else outside)
  if first < recording.gaps.all.size { first } else { none }
}

// Returns the first position, from `from` on, that isn't between two `release` lines. The trace
// may not have that many gaps.
fn first_gap_outside_releases(activations: [Activation], from: Size) -> Size {
  counts = activations.filter_map(each => {
    if each.origin is :recorded(gaps_before) { gaps_before } else { none }
  })

  // If a release comes before that gap, so it does before the later ones. Then the first that's
  // outside is the one after the last release, unless that's still before `from`.
  if counts.any(count => count <= from) and counts.max() is some(after_last_release) {
    return max(from, after_last_release)
  }

  from
}

fn first_gap_that_hides_release(activations: [Activation]) -> Size? {
  activations.filter_map(each => if each.origin is :hidden(gap) { gap } else { none }).min()
}
