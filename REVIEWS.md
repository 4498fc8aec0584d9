# Reviews

## 2027-01-09, of commit 65e8aa9
Two bugs, neither of which gives a wrong verdict or passes a bad build. In the traces below, `;`
stands for a line break, and the task file is:

    high priority 3 deadline 10
    low priority 1 deadline 1000

### What was tried
- 20,000 random traces with locks, interrupts, sleeps and gaps, against a separate tick-by-tick
  model. The CSV, `--check` and its exit code, the episode totals and the table of sleeps all agreed.
  That model also ends a chain at whoever has the processor, so it says nothing about bug 2.
- The example trace cut at each byte, given twice over, and with CRLF. A byte order mark, swapped
  files, the CSV piped back in, closed streams, a full disk, and odd or repeated options.
- Ticks and activation numbers of 2^63 - 1, 10.5 million events from 30 tasks (7 s, 325 MB), a
  backlog of 300,000, a million interrupt names, 200,000 gaps with 2,000 tasks, and a 200 MB line.

### Bugs
1. **A trace that's cut short in the middle of a line gets no report.**
   - Input, with no final line break: `0 release high 1; 0 switch high; 20 finish high 1; 21 rel`.
     Or `head -c 800 example/trace.txt | tmp/main example/tasks.txt -`.
   - Right answer: the report as far as the trace goes, in which `high #1` missed its deadline.
     README.md promises that for a trace cut short "as when the writer of a pipe dies", and the
     ticket for `--check` says that a run stops at an arbitrary moment. A writer that buffers its
     output will seldom die at the end of a line.
   - What it did: printed only `'rel' isn't an event` for line 4, and exited with 1, also under
     `--check`. Of the 689 cuts inside an event line of the example, it refused 679.
2. **A deadlock in which a task spins is reported as ticks lost to less urgent work.**
   - Input: `0 switch low; 0 lock low a; 1 release high 1; 1 switch high; 1 lock high b;
     2 wait high a; 2 switch low; 3 wait low b; 100 end`.
   - Right answer: `high` lost 1 tick. From tick 3 each task waits for the other's lock, and NOTES.md
     says that ticks in a deadlock aren't part of an episode's loss. With `3 switch idle` added, the
     program does say 1 tick, and shows 97 ticks of deadlock.
   - What it did: `high #1: lost 98 ticks to less urgent work`, all as `needs a, held by low; low
     ran`. Neither the deadlock nor `b` appears, so a hang reads as a long critical section. The
     owner agreed that a spinner shows as running, but that doesn't speak of another task's loss.

### For the owner to decide
Each of these was seen, and may be as intended. The first three can pass a bad build.

1. **Should a second `--task` be refused?** Only the last one counts, with no warning. On
   `0 release high 1; 0 switch high; 20 finish high 1`, `--check --task high --task low` exits with
   0, though `high` missed its deadline. In the other order it exits with 4.
2. **Should a run pass if the recorder was away for most of it?** NOTES.md has the question. After
   `0 release high 1; 0 switch high; 5 finish high 1`, both of these give `high: PASS, 1 of 1` and
   exit code 0, and nothing mentions the gap:
   - `6 gap; 1000000 end`, where the recorder never came back.
   - `6 gap; 1000 state open high 2; 1000 state open high 3; 1000 state open high 4;
     1000 resume high; 1010 end`, where the task came out of the gap three activations behind.
3. **Should a run pass if it shows little or nothing?** `0 end` and `0 gap; 1000000 end` exit with 0,
   as the ticket's rule for a task with nothing to check implies. So does a trace that stops early
   at the end of a line, or in which a task is never released again, if nothing was late by then.
4. **Should UNKNOWN exit with 4?** The ticket passes any task with no miss, and NOTES.md says why the
   program doesn't. One effect is that a recording which joins in the middle of an activation, and
   sees it finish, can never pass: `0 gap; 1 state open low 7; 1 resume low; 2 finish low 7;
   10 release low 8; 12 finish low 8` exits with 4, as it would after any number of good activations.
5. **Should a long list of held locks be shortened?** If `high` is ready while `low` takes a new
   lock on each of 20,000 ticks and unlocks none, every row names them all. That 420 KB trace gave a
   4 GB report, in 15 s and 6.7 GB of memory, four times as much as for 10,000. README.md warns of
   the time, but not of the memory or the size. `--list` and `--check` took 13 MB.

## 2027-01-09, second review, of commit 4e196bf
One new bug, which is narrow and doesn't pass a bad build. The code hasn't changed since the review
above, so its bugs and questions are still open. The task file and `;` are as they are there.

### What was tried
- The text that the first review's model left out. On 8,000 random traces, all 133,000 case tables,
  all 42,000 episodes with their tables, and a timeline from each trace agreed with a new
  tick-by-tick model. It also ends a chain at whoever has the processor. The traces had tasks and
  locks called `gap`, `end` or `--check`, tied priorities, shuffled `state` lines, and numbers up to
  2^63 - 1.
- Those traces cut at the end of a line, which never made up a miss or lengthened a response, and
  24,000 copies with a line dropped, doubled or put in the wrong place, none of which panicked.
- A writer, a named pipe and a reader that each stalled for five minutes, and non-blocking pipes:
  nothing was lost. A reset connection, a terminal that hung up, and being killed while reading
  never gave exit code 0.
- A deadlock with 2 million activations behind it, 500,000 different causes in one case, 300,000
  episodes, 100,000 tasks, and 200,000 locks held at once: each report took under 2 s.

### Bugs
1. **A trace that's cut short inside a number can report a miss that the run doesn't show.**
   - Input, with no final line break: `0 release high 1; 0 switch high; 2 gap; 111 state open high 1`.
     The recorder died while writing `111 state open high 12`, which says that #1 was over by then.
   - Right answer: `high #1` is unknown, as the program says both with that whole line and without
     it. README.md has a trace cut short "reported as far as it goes", and rule 4 in NOTES.md says
     that "missed" needs the activation to be seen unfinished past its deadline.
   - What it did: `high #1: missed its deadline of 10, by at least 101`, with no warning, and under
     `--check`, `high: FAIL, 1 of 1` in place of UNKNOWN. The exit code is 4 either way.
   - It's rare, since the digits that are left must be the number of an activation that was open
     before the gap. It has the same setting as the first review's bug 1, but this line isn't refused.
     Only its missing line break tells it from a whole one, and a trace written by hand may lack that.

### For the owner to decide
Each of these was seen, and may be as intended.

1. **Should a `#` inside a word start a comment?** A name such as `uart#1` isn't refused, as other
   bad names are, but is silently read as `uart`. So a sleep of 5 ticks on `dma#1` with `uart#1`
   held, and one of 3 on `dma#2` with `uart#2`, become the one row `low uart dma 2 8 5 0`.
2. **Should a lone carriage return be refused?** If lines end in CR alone, as a serial console's may,
   a comment on the first event hides all the rest. `0 release high 1 # boot`, `0 switch high` and
   `20 finish high 1`, joined that way, give `high: no activations to check` and exit code 0, though
   `high` missed its deadline.
3. **Should README.md warn of a long timeline's memory?** `--activation` on a task that was starved
   through 10 million events took 2.9 GB, for 480 MB of output. The report on that trace took 155 MB.
