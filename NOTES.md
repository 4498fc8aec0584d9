# Notes

## Open questions
None.

## Rules that must always hold
1. Every tick belongs to exactly one task, interrupt, idle period or trace gap.
2. An activation's running and waiting ticks add up to its response time, in every table and the CSV.
3. An activation that touches a trace gap is never reported as meeting its deadline.
4. No verdict is a guess: "met" needs a recorded finish within the deadline, and "missed" needs the
   activation to be seen unfinished past it.
5. A wait is blamed only on tasks that held the needed locks at that tick.
6. An episode counts only ticks in which a more urgent task waited while a less urgent one ran, or
   slept at the end of its chain of holders.
7. A trace that contradicts itself is refused, with its line number, and nothing is reported.
8. A tick is put down to a sleep only if the trace shows that task asleep at that tick.
9. A task's own sleep is never counted as lost to less urgent work.
10. A missed deadline in a checked task always fails the check.
11. Only `--check` exits with 4. Without it, a missed deadline doesn't change the exit code.
12. `--check` never exits with 0 if a checked task missed a deadline in a gap, unless that gap opens
    the trace.
13. Cutting a valid trace at any byte after its first event's line never gets it refused, or invents
    a miss. So rule 7 doesn't reach an unfinished last line that isn't read.

## Other rules
- The tick of an event belongs to whoever has the processor after that tick's last event. So a
  release at 50 and a finish at 62 make a response of 12, which meets a deadline of 12.
- A task's ticks count as its own running whenever it has the processor, even between a `wait` and
  the switch that follows. A task may run with no activation open, as background work does.
- An activation touches a gap that it only borders: one that starts on the tick where it ends, or
  ends on the tick where it's released. It has still missed its deadline if the recorded events
  alone show that it was late.
- Ticks in a gap count as waiting, under their own heading, though the task may have run in them.
- A switch inside an interrupt takes effect when the outermost interrupt exits.
- A task must be running, outside any interrupt, to finish, wait, unlock, or take a lock that it
  wasn't waiting for. While it waits for a lock, it can only repeat that wait, get the lock or time
  out. Locks aren't recursive, may be unlocked in any order, and may be held past a finish.
- A waiter counts as ready from the moment that its lock is free.
- To sleep, a task must be running, outside any interrupt, and neither asleep nor waiting for a
  lock. It needs no open activation. Only a sleeper can be woken, whoever has the processor, and a
  release doesn't wake it.
- A sleeper's `finish`, `lock`, `unlock` and `wait` are refused, and so is a `switch` to it, but
  `resume` may name it. After a gap, a task may have one `state sleeps`, and if it has both that and
  `state waits`, the later line is refused.
- Ticks in which a sleeper still has the processor are explained as if it were awake, in its own
  cases and in others'. Other sleepers still show as asleep in them.
- Urgency goes by the task file, and not by an inherited priority. Interrupts, and tasks of equal
  priority, are never less urgent work.
- Unless a chain ends at a sleeping holder, a tick's loss goes by who ran, and not by who held the
  lock.
- Ticks in a deadlock aren't part of an episode's loss, since the task couldn't have run anyway.
- An episode belongs to the task's oldest open activation. It also ends when that activation does,
  or at a tick in a gap or of the task's own sleep.
- A sleep lasts from its `sleep` or `resume` to its `wake`, the next `gap` or the trace's end. With a
  lock held, it counts in a row for each lock, even if it has no ticks. If the trace stops between its
  `state sleeps` and the `resume`, it's a sleep of `0+` ticks from that line's tick.
- Those rows go by most ticks, and then by task, lock and what was slept on, in ASCII order. Of
  equally long sleeps, the earliest is a row's longest.
- Worst cases are ranked by the response that was seen, even a lower bound, and episodes by the
  ticks lost. Of equal ones, the earliest comes first.
- Activations lost before a task's first recorded one, or after its last, aren't counted as unseen.
- `--check` counts an activation that was lost in a gap, even a gap that lasts to the trace's end,
  since it isn't known to be still open. A FAIL line's total includes the unknown activations that
  are counted, but not the unseen ones.
- Whether a gap lies between two `release` lines goes by the order of the lines, even on one tick.
- An `end` is read even if it's the last line and lacks its newline, and so is any line after an
  `end`. Either is refused as it would be with its newline.
- If a trace is cut short before it has any event, the warning comes first, and then the refusal.
- Of an option other than `--task` that's given twice, the last counts.
- Ticks, priorities, deadlines and activation numbers are from 0 to 2^63 - 1, and don't wrap around.
