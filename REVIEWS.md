# Reviews

## 2027-01-09, of commit 65e8aa9
Two bugs, neither of which gives a wrong verdict or passes a bad build. In the traces below, `;`
stands for a line break, and the task file is:

    high priority 3 deadline 10
    low priority 1 deadline 1000

### What was tried
- 20,000 random traces with locks, interrupts, sleeps and gaps, against a separate tick-by-tick
  model. The CSV, `--check` and its exit code, the episode totals and the table of sleeps all agreed.
  That model also ends a chain at whoever has the processor, so it says nothing about bug 2.
- The example trace cut at each byte, given twice over, and with CRLF. A byte order mark, swapped
  files, the CSV piped back in, closed streams, a full disk, and odd or repeated options.
- Ticks and activation numbers of 2^63 - 1, 10.5 million events from 30 tasks (7 s, 325 MB), a
  backlog of 300,000, a million interrupt names, 200,000 gaps with 2,000 tasks, and a 200 MB line.

### Bugs
1. **A trace that's cut short in the middle of a line gets no report.**
   - Input, with no final line break: `0 release high 1; 0 switch high; 20 finish high 1; 21 rel`.
     Or `head -c 800 example/trace.txt | tmp/main example/tasks.txt -`.
   - Right answer: the report as far as the trace goes, in which `high #1` missed its deadline.
     README.md promises that for a trace cut short "as when the writer of a pipe dies", and the
     ticket for `--check` says that a run stops at an arbitrary moment. A writer that buffers its
     output will seldom die at the end of a line.
   - What it did: printed only `'rel' isn't an event` for line 4, and exited with 1, also under
     `--check`. Of the 689 cuts inside an event line of the example, it refused 679.
2. **A deadlock in which a task spins is reported as ticks lost to less urgent work.**
   - Input: `0 switch low; 0 lock low a; 1 release high 1; 1 switch high; 1 lock high b;
     2 wait high a; 2 switch low; 3 wait low b; 100 end`.
   - Right answer: `high` lost 1 tick. From tick 3 each task waits for the other's lock, and NOTES.md
     says that ticks in a deadlock aren't part of an episode's loss. With `3 switch idle` added, the
     program does say 1 tick, and shows 97 ticks of deadlock.
   - What it did: `high #1: lost 98 ticks to less urgent work`, all as `needs a, held by low; low
     ran`. Neither the deadlock nor `b` appears, so a hang reads as a long critical section. The
     owner agreed that a spinner shows as running, but that doesn't speak of another task's loss.

### For the owner to decide
Each of these was seen, and may be as intended. The first three can pass a bad build.

1. **Should a second `--task` be refused?** Only the last one counts, with no warning. On
   `0 release high 1; 0 switch high; 20 finish high 1`, `--check --task high --task low` exits with
   0, though `high` missed its deadline. In the other order it exits with 4.
2. **Should a run pass if the recorder was away for most of it?** NOTES.md has the question. After
   `0 release high 1; 0 switch high; 5 finish high 1`, both of these give `high: PASS, 1 of 1` and
   exit code 0, and nothing mentions the gap:
   - `6 gap; 1000000 end`, where the recorder never came back.
   - `6 gap; 1000 state open high 2; 1000 state open high 3; 1000 state open high 4;
     1000 resume high; 1010 end`, where the task came out of the gap three activations behind.
3. **Should a run pass if it shows little or nothing?** `0 end` and `0 gap; 1000000 end` exit with 0,
   as the ticket's rule for a task with nothing to check implies. So does a trace that stops early
   at the end of a line, or in which a task is never released again, if nothing was late by then.
4. **Should UNKNOWN exit with 4?** The ticket passes any task with no miss, and NOTES.md says why the
   program doesn't. One effect is that a recording which joins in the middle of an activation, and
   sees it finish, can never pass: `0 gap; 1 state open low 7; 1 resume low; 2 finish low 7;
   10 release low 8; 12 finish low 8` exits with 4, as it would after any number of good activations.
5. **Should a long list of held locks be shortened?** If `high` is ready while `low` takes a new
   lock on each of 20,000 ticks and unlocks none, every row names them all. That 420 KB trace gave a
   4 GB report, in 15 s and 6.7 GB of memory, four times as much as for 10,000. README.md warns of
   the time, but not of the memory or the size. `--list` and `--check` took 13 MB.
