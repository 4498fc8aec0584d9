// Finds the episodes in which less urgent work delayed more urgent work.
import ./activations { Activation }
import ./causes { Cause, is_less_urgent, is_true_of }
import ./replay { Recording }
import ./syntax { Tick }
import ./task_set { TaskId }
import ./wording { cause_table, task_name, ticks }

// An episode runs from the first tick that a task loses to less urgent work, to the last such tick
// before it next runs. Interrupts and more urgent tasks may come between them.
pub data Episode {
  task: TaskId,
  activation: Int,  // the number of the task's oldest open activation
  start: Tick,
  end: Tick,
  delay: Int,  // the ticks in which less urgent tasks ran
}

// Whether a less urgent task is running in place of `task`. In a deadlock, `task` couldn't run
// anyway.
pub fn is_inversion(recording: Recording, task: TaskId, cause: Cause) -> Bool {
  // No tick is called an inversion unless a less urgent task had the processor.
  claim every tick: Tick {
    if result and is_true_of(recording, task, cause, tick) {
      recording.processor.owners.at(tick) is :task(other) and is_less_urgent(recording, other, task)
    }
  }

  match cause {
    :passed_over(_, _) => true
    :blocked(_, meanwhile) =>
      meanwhile is :task(other) and recording.set.is_less_urgent(other, than: task)
    :running
      | :earlier_activation
      | :preempted(_)
      | :interrupted(_)
      | :idle
      | :deadlocked(_)
      | :gap => false
  }
}

// Returns the task's episodes in order of time.
pub fn find(recording: Recording, task: TaskId) -> List<Episode> {
  var episodes = List<Episode>()
  for activation in recording.ledgers[task].closed {
    add_episodes(recording, task, activation, edit episodes)
  }

  episodes
}

// This looks only at the activation's own turn, so no tick is counted again for those behind it.
fn add_episodes(
  recording: Recording,
  task: TaskId,
  activation: Activation,
  edit episodes: List<Episode>,
) {
  var current: Episode? = none, tick = activation.turn
  while tick < activation.end {
    step = causes.task_step(recording, task, tick, activation.end)
    if is_inversion(recording, task, step.cause) {
      so_far = current
        else Episode { task, activation: activation.number, start: tick, end: tick, delay: 0 }
      current = Episode { ..so_far, end: step.end, delay: so_far.delay + (step.end - tick) }
    } else if step.cause is :running | :gap and current.take() is some(episode) {
      episodes.push(episode)
    }

    tick = step.end
  }

  if current is some(episode) { episodes.push(episode) }
}

// Lists all that the task waited for in the episode, and not only the less urgent work.
pub fn explain(recording: Recording, episode: Episode) -> Text {
  Episode { task, activation, start, end, delay } = episode
  "{task_name(recording, task)} #{activation}: lost {ticks(delay)} to less urgent work, from {start} to {end}\n"
    + cause_table(recording, task, causes.shares_between(recording, task, start, start, end))
}
