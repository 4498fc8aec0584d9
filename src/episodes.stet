// Finds the episodes in which a task lost ticks to less urgent work.
import ./activations { Activation }
import ./causes { Cause, is_less_urgent, is_true_of }
import ./chains { is_deadlocked, last_holder }
import ./replay { Recording }
import ./syntax { Tick }
import ./task_set { TaskId }
import ./wording { cause_table, ticks }

// An episode runs from the first tick that a task loses to less urgent work, to the last such tick
// before it next runs or sleeps. Interrupts and more urgent tasks may come between them.
pub data Episode {
  task: TaskId,
  activation: Int,  // the number of the task's oldest open activation
  start: Tick,
  end: Tick,
  lost: Tick,  // the ticks that went to less urgent work, except those behind a deadlock
}

spec fn is_less_urgent_running(recording: Recording, task: TaskId, tick: Int) -> Bool {
  0 <= tick <= Int.max_value()
    and recording.processor.owners.at(tick) is :task(other)
    and is_less_urgent(recording, other, task)
}

// Whether `task` is behind a chain that ends at `holder`, which is asleep.
spec fn is_behind_sleeper(recording: Recording, task: TaskId, holder: TaskId, tick: Int) -> Bool {
  0 <= tick <= Int.max_value() and any cause: Cause {
    cause is :behind_sleeper(chain, _)
      and last_holder(task, chain) == holder
      and is_true_of(recording, task, cause, tick)
  }
}

// Behind a sleeping holder, it's that holder's urgency that counts, and otherwise that of who ran.
spec fn is_less_urgent_work(recording: Recording, task: TaskId, tick: Int) -> Bool {
  if any holder: TaskId { is_behind_sleeper(recording, task, holder, tick) } {
    any holder: TaskId {
      is_behind_sleeper(recording, task, holder, tick) and is_less_urgent(recording, holder, task)
    }
  } else {
    is_less_urgent_running(recording, task, tick)
  }
}

// Whether `tick` went to less urgent work, and `task` was neither asleep nor behind a circle of
// waits.
spec fn is_lost(recording: Recording, task: TaskId, tick: Int) -> Bool {
  0 <= tick <= Int.max_value()
    and is_less_urgent_work(recording, task, tick)
    and recording.sleeps.at(task, tick) is none
    and not is_deadlocked(recording.locks, task, tick)
}

spec fn lost_ticks(recording: Recording, task: TaskId, start: Int, end: Int) -> Int {
  decreases max(0, end - start)

  if end <= start { return 0 }
  lost_ticks(recording, task, start, end - 1) + Int(is_lost(recording, task, end - 1))
}

// Whether each tick that `task` lost in `start..end` is in one of the episodes.
spec fn misses_none(
  recording: Recording,
  task: TaskId,
  episodes: [Episode],
  start: Tick,
  end: Tick,
) -> Bool {
  every tick in start..end {
    if is_lost(recording, task, tick) {
      any episode in episodes { episode.start <= tick < episode.end }
    }
  }
}

// Whether the recording bears out that `activation` of `task` lost `episode.lost` ticks.
spec fn is_real(
  recording: Recording,
  task: TaskId,
  activation: Activation,
  episode: Episode,
) -> Bool {
  Episode { start, end, lost, .. } = episode
  episode.task == task
    and episode.activation == activation.number
    and activation.turn <= start < end <= activation.end
    and lost > 0
    and lost == lost_ticks(recording, task, start, end)
    and is_less_urgent_work(recording, task, start)
    and is_less_urgent_work(recording, task, end - 1)
    and is_waiting(recording, task, start, end)
}

// Whether the trace shows all the ticks in `start..end`, and `task` neither ran nor slept in any.
spec fn is_waiting(recording: Recording, task: TaskId, start: Tick, end: Tick) -> Bool {
  every tick in start..end {
    owner = recording.processor.owners.at(tick)
    owner != :task(task) and owner != :gap and recording.sleeps.at(task, tick) is none
  }
}

// Whether the episodes follow one another without overlapping, and are all over by `tick`.
spec fn are_in_order(episodes: [Episode], tick: Int) -> Bool {
  every i, episode in episodes {
    episode.end <= tick and every j in i + 1..episodes.size { episode.end <= episodes[j].start }
  }
}

// Whether a less urgent task is running in place of `task`, or sleeping at the end of its chain.
// Asleep or in a deadlock, `task` couldn't run anyway.
pub fn is_loss(recording: Recording, task: TaskId, cause: Cause) -> Bool {
  // No tick is called a loss unless it went to less urgent work, outside a sleep or a deadlock.
  claim every tick: Tick {
    if result and is_true_of(recording, task, cause, tick) { is_lost(recording, task, tick) }
  }

  // Any tick that did is a loss, except in a sleep or a deadlock.
  claim every tick: Tick {
    if is_lost(recording, task, tick) and is_true_of(recording, task, cause, tick) { result }
  }

  prove every tick: Tick {
    if is_true_of(recording, task, cause, tick) and cause is not :deadlocked(_) {
      is_less_urgent_work(recording, task, tick)
        == if cause is :behind_sleeper(chain, _) {
          is_less_urgent(recording, last_holder(task, chain), task)
        } else {
          is_less_urgent_running(recording, task, tick)
        }
    }
  } by {
    only_sleeper(recording, task, cause, tick)
    if cause is :behind_sleeper(chain, _) {
      prove is_behind_sleeper(recording, task, last_holder(task, chain), tick)
    }
  }

  match cause {
    :passed_over(_, _) => true
    :blocked(_, meanwhile) =>
      meanwhile is :task(other) and recording.set.is_less_urgent(other, than: task)
    :behind_sleeper(chain, _) =>
      recording.set.is_less_urgent(chain[chain.size - 1].holder, than: task)
    :running
      | :earlier_activation
      | :preempted(_)
      | :interrupted(_)
      | :idle
      | :deadlocked(_)
      | :asleep(_)
      | :gap => false
  }
}

// A task is behind the sleeper that its cause names, if any, and no other.
proof fn only_sleeper(recording: Recording, task: TaskId, cause: Cause, tick: Tick) {
  require is_true_of(recording, task, cause, tick), cause is not :deadlocked(_)
  claim every holder: TaskId {
    if is_behind_sleeper(recording, task, holder, tick) {
      cause is :behind_sleeper(chain, _) and last_holder(task, chain) == holder
    }
  }

  prove every other: Cause {
    if other is :behind_sleeper(ahead, _) and is_true_of(recording, task, other, tick) {
      cause is :behind_sleeper(chain, _) and last_holder(task, chain) == last_holder(task, ahead)
    }
  } by {
    if other is :behind_sleeper(ahead, _)
        and cause is :blocked(chain, _) | :behind_sleeper(chain, _) {
      chains.chains_agree(recording.locks, task, ahead, chain, tick, min(ahead.size, chain.size))
    }
  }
}

// Returns the task's episodes in order of time.
pub fn find(recording: Recording, task: TaskId) -> List<Episode> {
  claim terminates

  // An episode counts only ticks that went to less urgent work while a more urgent task waited.
  spec closed = recording.ledgers[task].closed
  claim every episode in result {
    any activation in closed { is_real(recording, task, activation, episode) }
  }

  // No lost tick goes unreported.
  claim every activation in closed {
    misses_none(recording, task, result, activation.turn, activation.end)
  }

  // A task's own sleep is never counted as lost.
  claim every episode in result {
    every tick in episode.start..episode.end { recording.sleeps.at(task, tick) is none }
  }

  // No tick is in two episodes.
  claim are_in_order(result, Int.max_value())

  var episodes = List<Episode>()
  for at, activation in recording.ledgers[task].closed {
    // Each episode lies in its activation's turn, and the ledger keeps the turns apart.
    invariant are_in_order(episodes, if at == 0 { 0 } else { closed[at - 1].end })

    add_episodes(recording, task, activation, edit episodes)
  }

  episodes
}

// This looks only at the activation's own turn, so no tick is counted again for those behind it.
fn add_episodes(
  recording: Recording,
  task: TaskId,
  activation: Activation,
  edit episodes: List<Episode>,
) {
  proved require are_in_order(episodes, activation.turn)
  claim (old episodes).is_prefix_of(episodes) and are_in_order(episodes, activation.end)
  claim every i in old episodes.size..episodes.size {
    is_real(recording, task, activation, episodes[i])
  }

  claim misses_none(recording, task, episodes, activation.turn, activation.end)

  var current: Episode? = none, tick = activation.turn
  while tick < activation.end {
    invariant activation.turn <= tick <= activation.end and (old episodes).is_prefix_of(episodes)
    invariant are_in_order(episodes, current?.start else tick)
    invariant misses_none(recording, task, episodes, activation.turn, current?.start else tick)
    invariant if current is some(episode) {
      is_real(recording, task, activation, episode)
        and episode.end <= tick
        and is_waiting(recording, task, episode.start, tick)
        and every later in episode.end..tick { not is_lost(recording, task, later) }
    }

    step = causes.task_step(recording, task, tick, activation.end)
    if is_loss(recording, task, step.cause) {
      so_far = current
        else Episode { task, activation: activation.number, start: tick, end: tick, lost: 0 }
      proof count_more(recording, task, so_far.start, tick, step.end)
      current = Episode { ..so_far, end: step.end, lost: so_far.lost + (step.end - tick) }
    } else if step.cause is :running | :asleep(_) | :gap and current.take() is some(episode) {
      episodes.push(episode)
    }

    tick = step.end
  }

  if current is some(episode) { episodes.push(episode) }
}

// What the ticks in `from..to` add to an episode's loss.
proof fn count_more(recording: Recording, task: TaskId, start: Tick, from: Tick, to: Tick) {
  require start <= from <= to

  spec lost = lost_ticks(recording, task, start, to) - lost_ticks(recording, task, start, from)
  claim if every tick in from..to { not is_lost(recording, task, tick) } { lost == 0 }
  claim if every tick in from..to { is_lost(recording, task, tick) } { lost == to - from }

  if from < to { count_more(recording, task, start, from, to - 1) }
}

// Ranks episodes by the ticks lost, and not by their length. Of equal ones, the earliest is first.
pub fn worst_first(take episodes: List<Episode>) -> List<Episode> {
  claim is_permutation(result, old episodes)
  claim every i in 0..result.size {
    every j in i + 1..result.size { result[i].lost >= result[j].lost }
  }

  episodes.sort_by_int(episode => -episode.lost)
  episodes
}

// Lists all that the task waited for in the episode, and not only the less urgent work.
pub fn explain(recording: Recording, episode: Episode) -> Text {
  Episode { task, activation, start, end, lost } = episode
  "{recording.set.name(task)} #{activation}: lost {ticks(lost)} to less urgent work, from {start} to {end}\n"
    + cause_table(recording, task, causes.shares_between(recording, task, start, start, end))
}
