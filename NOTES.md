# Notes

## Open questions
None.

## Rules that must always hold
1. Every tick belongs to exactly one task, interrupt, idle period or trace gap.
2. An activation's running and waiting ticks add up to its response time, in every table and the
   CSV.
3. No verdict is a guess. "Met" needs a recorded finish within the deadline, and is never said of an
   activation that touches a trace gap. "Missed" needs the activation to be seen unfinished past it.
4. Blame goes by what the trace shows at that tick. A wait is blamed only on tasks that held the
   needed locks then, and a tick is put down to a sleep only if that task was asleep then.
5. An episode counts only ticks in which a more urgent task waited while a less urgent one ran, or
   slept at the end of its chain of holders. It never counts the task's own sleep.
6. A trace is refused if the lines that are read contradict each other, with the line's number, and
   nothing is reported. But cutting a valid trace at any byte after its first event's line never
   gets it refused, or invents a miss.
7. A missed deadline changes the exit code only under `--check`, and only that exits with 4. A
   recorded miss always fails a checked task, and `--check` never exits with 0 if one missed a
   deadline in a gap, unless that gap opens the trace.

## Other rules

### Ticks
- The tick of an event belongs to whoever has the processor after that tick's last event. So a
  release at 50 and a finish at 62 make a response of 12, which meets a deadline of 12.
- A switch inside an interrupt takes effect when the outermost interrupt exits.
- A waiter counts as ready from the moment that its lock is free.
- Ticks in which a sleeper still has the processor are explained as if it were awake, in its own
  cases and in others'. Other sleepers still show as asleep in them.
- Urgency goes by the task file, and not by an inherited priority. Interrupts, and tasks of equal
  priority, are never less urgent work.

### What a trace may say
- Ticks, priorities, deadlines and activation numbers are from 0 to 2^63 - 1, and don't wrap around.
- A task may run or sleep with no activation open, as background work does.
- A task must be awake and running, outside any interrupt, to finish, sleep, wait, unlock, or take a
  lock that it wasn't waiting for. While it waits for a lock, it can only repeat that wait, get the
  lock or time out.
- Locks aren't recursive, may be unlocked in any order, and may be held past a finish.
- Only a sleeper can be woken, whoever has the processor, and a release doesn't wake it. A `switch`
  to a sleeper is refused, but `resume` may name it.
- After a gap, a task may have one `state sleeps`. If it has both that and `state waits`, the later
  line is refused.
- If a trace is cut short before it has any event, the warning comes first, and then the refusal.

### Gaps
- An activation touches a gap that it only borders: one that starts on the tick where it ends, or
  ends on the tick where it's released.
- Ticks in a gap count as waiting, under their own heading, though the task may have run in them.
- Activations lost before a task's first recorded one, or after its last, aren't counted as unseen.
- `--check` counts an activation that was lost in a gap, even a gap that lasts to the trace's end,
  since it isn't known to be still open. A FAIL line's total includes the unknown activations that
  are counted, but not the unseen ones.
- Whether a gap lies between two `release` lines goes by the order of the lines, even on one tick.

### The report
- Numbers are printed without commas, except the count of gaps, as in `1200 ticks` and `1,000 gaps`.
- Worst cases are ranked by the response that was seen, even a lower bound. Of equal cases, equal
  episodes, or equally long sleeps in one row, the earliest comes first.
- A sleep with a lock held counts even if it has no ticks. If the trace stops between its
  `state sleeps` and the `resume`, it's a sleep of `0+` ticks from that line's tick.
- The rows of those sleeps go by most ticks, and then by task, lock and what was slept on, in ASCII
  order.
