# Notes

## Open questions
SPEC.md is a brief, so these were decided here. The owner may want them otherwise.

- **What does the bench's recorder write?** No format is given, so README.md defines one. It asks
  two things of the recorder: it numbers each task's activations, and after a gap it states what is
  open, held and waited for. Without those, a finish could be paired with the wrong release.
- **Does an activation "touch" a gap that it only borders?** Taken as yes, the safer reading: it
  touches if it ends on the tick where a gap starts, or is released on the tick where one ends.
- **Can an activation that touches a gap be reported as missing its deadline?** Taken as yes, when
  the recorded events alone show that it was late. Otherwise its verdict is unknown.
- **Can a task suspend itself in the middle of an activation?** The brief lists no such event, so a
  released task is taken to be ready unless it waits for a lock. If one does sleep, less urgent work
  that runs meanwhile is reported as delaying it.
- **Does an episode go by who ran, or by who held the lock?** Taken as who ran. So a task that waits
  for a less urgent holder while the processor is idle has no episode, though its case names the
  holder. And one that waits for a more urgent holder, while unrelated background work runs, has
  one. The alternative is to count the ticks in which the chain has a less urgent holder.
- **Is a task that keeps the processor while it waits for a lock doing its own work?** Taken as yes,
  which suits the few ticks before a switch. But a task that spins on a lock, or whose switch wasn't
  logged, is shown as running throughout. The alternative is to show those ticks as blocked.
- **Is a trace with no `end` line complete?** Taken as yes. So one that was cut short, as when the
  writer of a pipe dies, gets a report on its first part with no warning. The alternative is to
  refuse it, or to say so in the report.

## Rules that must always hold
1. Every tick belongs to exactly one task, interrupt, idle period or trace gap.
2. An activation's running and waiting ticks add up to its response time.
3. An activation that touches a trace gap is never reported as meeting its deadline.
4. No verdict is a guess: "met" needs a recorded finish within the deadline, and "missed" needs the
   activation to be seen unfinished past it.
5. A wait is blamed only on tasks that held the needed locks at that tick.
6. An episode counts only ticks in which a less urgent task ran while a more urgent one waited.
7. A trace that contradicts itself is refused, with its line number, and nothing is reported.

## Other rules
- The tick of an event belongs to whoever has the processor after that tick's last event. So a
  release at 50 and a finish at 62 make a response of 12, which meets a deadline of 12.
- A task's ticks count as its own running whenever it has the processor, even between a `wait` and
  the switch that follows. A task may run with no activation open, as background work does.
- Ticks in a gap count as waiting, under their own heading, though the task may have run in them.
- A switch inside an interrupt takes effect when the outermost interrupt exits.
- A task must be running, outside any interrupt, to finish, wait, unlock, or take a lock that it
  wasn't waiting for. While it waits for a lock, it can only repeat that wait, get the lock or time
  out. Locks aren't recursive, may be unlocked in any order, and may be held past a finish.
- A waiter counts as ready from the moment that its lock is free.
- Urgency goes by the task file, and not by an inherited priority. Interrupts, and tasks of equal
  priority, are never less urgent work.
- Ticks in a deadlock aren't part of an episode's loss, since the task couldn't have run anyway.
- An episode belongs to the task's oldest open activation. It also ends when that activation does,
  or at a tick in a gap.
- Worst cases are ranked by the response that was seen, even a lower bound, and episodes by the
  ticks lost. Of equal ones, the earliest comes first.
- Activations lost before a task's first recorded one, or after its last, aren't counted as unseen.
- Ticks, priorities, deadlines and activation numbers are from 0 to 2^63 - 1, and don't wrap around.
