# whylate

whylate explains why a periodic control task ran late. It's for someone who has a scheduler's trace
from a test bench with one processor, and has to account for the slowest responses in it.

Each run of a task, from its release to its finish, is an **activation**, and the time that it takes
is its **response**. whylate rebuilds every activation from the trace, and says where each of its
ticks went: to its own work, to other tasks, to interrupts, to sleep, or to a wait for a lock. It
follows such a wait through whoever held the lock, and whoever that task was waiting for in turn.

## A first run
From the top of this project, build the program. Then give it a task file and a trace:

    stet build -o tmp/whylate
    tmp/whylate example/tasks.txt example/trace.txt

The report shows how the processor's time was shared, how many deadlines each task met, each task's
worst case, and the times when less urgent work delayed it. All of it is in
[example/report.txt](example/report.txt). This is one of its cases:

    pitch #2: missed its deadline of 40, by 20
      released at 50, finished at 110
      response 60 = 12 running + 48 waiting
      27  45.0%  needs bus, held by nav, which needs table, held by logger; telemetry ran instead
      12  20.0%  running
      11  18.3%  needs bus, held by nav, which needs table, held by logger; logger ran
       7  11.7%  needs bus, held by nav; nav ran
       3   5.0%  needs bus, held by nav, which needs table, held by logger; interrupt radio ran

So the second activation of `pitch` took 60 ticks, and ran for only 12 of them. For the rest, it
waited for the lock `bus`. That was held by `nav`, which for most of that time was waiting for
`logger` to give up the lock `table`. For 27 ticks, `telemetry` ran in place of `logger`.

## The two files
The task file has a line for each task. A higher priority is more urgent, and a deadline is counted
in ticks from the release. This line is from [example/tasks.txt](example/tasks.txt):

    pitch      priority 30  deadline 40

Each line of the trace is a tick and then an event, and ticks never go down. The trace begins on its
first event's tick, with the processor idle and nothing open or held. These lines are from
[example/trace.txt](example/trace.txt):

    50 release pitch 2
    50 switch pitch
    54 wait pitch bus

| Event | Meaning |
|-|-|
| `release TASK N`, `finish TASK N` | Activation N is released, or finishes. A task's numbers go up by one, and it finishes them in order. |
| `switch TASK`, `switch idle` | The scheduler dispatches a task, or none. |
| `enter IRQ`, `exit IRQ` | An interrupt starts or ends. They may nest. |
| `lock TASK LOCK`, `unlock TASK LOCK` | The task gets the lock, which ends any wait for it, or gives it up. |
| `wait TASK LOCK`, `timeout TASK LOCK` | The task starts to wait for a lock that's held, or stops without getting it. |
| `sleep TASK WHAT`, `wake TASK` | The task suspends itself on WHAT, a name such as `dma`, and keeps its locks. Or its sleep ends. |
| `gap` | Events may be lost from this tick on. |
| `resume TASK`, `resume idle` | The gap is over, and this is what's dispatched. |
| `end` | The trace ends. Without this, it ends at its last event. |

A **gap** is a time when the recorder lost events, so nothing is assumed across one. Just before a
`resume`, on the same tick, the recorder says what is so: `state open TASK N` for each unfinished
activation, oldest first, `state holds TASK LOCK`, `state waits TASK LOCK`,
`state sleeps TASK WHAT`, and `state inside IRQ`, outermost first. A recording that joins a running
system begins with a `gap`, and then these.

In both files, `#` starts a comment, and names are made of ASCII letters, digits and `_-./`. End the
trace's last line with a newline, or it may be taken for [a line that was cut short](#rare-cases).

## Looking closer
`--task` reports on one task alone. `--worst` and `--episodes` say how many of each task's cases and
delays to explain, and each is 1 unless you give it.

    tmp/whylate example/tasks.txt example/trace.txt --task pitch --worst 3 --episodes 3

`--activation` explains one activation of that task:

    tmp/whylate example/tasks.txt example/trace.txt --task pitch --activation 3

Its answer ends with a timeline:

      from   to  ticks
       100  102      2  needs bus, held by nav; nav ran
       102  110      8  behind its own earlier activation
       110  122     12  running

`--list` prints every activation as a row of CSV. In any of these commands, a `-` in place of the
trace reads it from standard input.

    tmp/whylate example/tasks.txt - --list < example/trace.txt

## A pass or fail for a script
`--check` prints a line for each task in place of the report, most urgent first:

    tmp/whylate example/tasks.txt example/trace.txt --check

In the example, `pitch` missed a deadline, and the recorder dropped out after the other tasks' last
releases:

    pitch: FAIL, 1 of 4 missed the deadline of 40, worst 60 (#2)
    nav: UNKNOWN, the gap at 154 may hide a miss
    telemetry: UNKNOWN, the gap at 154 may hide a miss
    logger: UNKNOWN, the gap at 154 may hide a miss

With `--task`, only that task is printed and checked. This checks `nav` on the lines before the gap:

    head -n 42 example/trace.txt | tmp/whylate example/tasks.txt - --check --task nav

There it passes:

    nav: PASS, 1 of 1 met the deadline of 120, worst 100 (#1)

A task fails if any of its activations missed the deadline. If none is known to have, the task is
UNKNOWN when a gap touched or hid one of its activations, when a gap may hide a miss, or when the
trace was cut short. [Rare cases](#rare-cases) has the exact rules. Otherwise it passes, or its line
says `no activations to check`.

An activation that's still open when the trace ends isn't counted, unless it's already late. `worst`
is the longest response of those that are counted, and the earliest of equal ones.

## Exit codes
| Code | Meaning |
|-|-|
| 0 | The answer was printed. Without `--check`, that's so even if deadlines were missed. |
| 1 | One of the files has a bad line, or has no tasks or no events. Nothing is reported. |
| 2 | An option is bad, or a file can't be read. |
| 3 | Some of the output was lost. |
| 4 | A line of `--check` says FAIL or UNKNOWN. Codes 1, 2 and 3 come before this one. |

## Reading the output
- An activation **met** its deadline if its release and its finish were recorded, within the
  deadline, and no gap touches them or lies between. It **missed** if it was seen open past its
  deadline. Any other activation is **unknown**.
- **unseen** counts activations that began and ended inside gaps, going by the skipped numbers.
- A response such as `45+` is a lower bound, since its release or finish wasn't recorded. In the
  CSV, `whole` is then false.
- An activation is **queued** until the one before it finishes. If that finish wasn't recorded, the
  case says "queued until at least".
- A task shows as **running** whenever it has the processor, so one that spins on a lock does too.
- A **chain** is the lock that a task needs, who holds it, the lock that this holder needs, and so
  on. One that comes round in a circle is a **deadlock**, even if one of its holders is spinning.
  Any other chain stops at a holder that has the processor.
- Once a sleeping task has given up the processor, each of its open activations is **asleep**,
  whoever runs. Those ticks are waiting, and are never lost to less urgent work.
- A chain that ends at such a task reads `needs bus, held by logger, which is asleep on flash`. Its
  ticks are lost to less urgent work if that holder is less urgent, whoever ran, or if nothing did.
- An **episode** runs from the first tick that a task loses to a less urgent one, to the last such
  tick before it next runs or sleeps, a gap takes a tick, or the activation ends. It belongs to the
  task's oldest open activation. Its table shows everything that the task waited for in that time.
- If any task slept with a lock held, the report ends with **sleeps with a lock held**, even if
  nobody waited. It has a row for each task, lock and thing slept on. `from` is where the longest
  sleep starts, and its length has a `+` unless both its `sleep` and its `wake` were recorded.
  `--task` keeps only that task's rows.
- The CSV's last nine columns add up to `response`. `blocked` is time behind a lock, even if its
  holder is asleep, and `asleep` is the task's own sleep. `preempted` is behind a task that's at
  least as urgent, and `passed_over` is behind a less urgent one while ready, as under priority
  inheritance or a priority ceiling.

## What's proved and what's tested
A rule that's proved holds for every input, and the Stet compiler checks the proof. A rule that's
tested has been tried on examples and on random traces. In short, it's proved that every tick has
one owner, that an activation's ticks add up to its response, and that one which touches a gap is
never judged to have met its deadline. Reading the files and printing the answers are mostly only
tested. These commands check the proofs and run the tests:

    stet prove --thorough
    stet test --thorough --scripts

The program first replays the trace into a record of activations, gaps, who was asleep, and who
had the processor and each lock. It then works out its answers from that record. Only part of the
replay is proved, so wherever a rule below says that a task ran, waited for a lock or held one, it
means that the record says so.

### Proved of the replay
These hold for the lines that the replay accepts.

- The record's gaps are exactly the trace's `gap` lines. Each lasts until its `resume` or the end of
  the trace, and its ticks, and no others, belong to a gap.
- An activation that touches a gap is never judged to have met its deadline. Nor is one, unless the
  trace has its own `release` and `finish` lines, within the deadline.
- A task's releases are numbered one after another, unless a skip has been excused. That only a gap
  excuses one is partly proved, and otherwise tested.
- A task is asleep from its `sleep` or `state sleeps` line, on what that line names, until its
  `wake`, a `gap` or the end, and at no other tick.
- An unfinished last line is never refused and adds nothing to the record, unless it's an `end` or
  comes after one.
- Nothing is reported until the trace has been read, or once a line of it has been refused.

### Proved of ticks and verdicts
- Every tick has exactly one owner: a task, an interrupt, idle or a gap. Each owner's total is the
  number of ticks that it had, and the totals add up to the record's length.
- An activation's running and waiting ticks add up to its response time, in a case's table and in
  the CSV.
- An activation's **turn** starts at its release, or when the one before it ends if that's later. A
  task's turns never overlap. In a case, "running" is exactly the ticks that the task had in that
  turn, and "behind its own earlier activation" is exactly those that it had while it was queued.
- The verdicts are exactly as described above, going by where the record ends each activation.
- No activation has a longer response than the one that's picked for the `worst` column, or is left
  out of the worst cases for a quicker one.

### Proved of causes
- The cause that's given for a tick was true at that tick. Nobody is blamed for a tick in a gap.
- In a chain, each task was waiting for the named lock, and the next task held it.
- A chain is found to be a deadlock exactly when it comes round in a circle, even if one of its
  holders has the processor. Any other is followed until it reaches a holder that no lock stops, or
  one that has the processor.
- A tick is put down to a sleep only if that task was asleep then, on the thing that's named, and
  didn't have the processor. Outside a gap, every such tick shows as that sleep, both in the task's
  own cases and in a chain that ends at it.
- No row of a case's or an episode's table has more ticks than its cause was true for. A timeline
  has each of the activation's ticks once, in order, and each row is true of all of its ticks.

### Proved of episodes
Here a tick goes to less urgent work if a less urgent task ran in it, except that behind a sleeping
holder, only that holder's urgency counts.

- An episode lies in one activation's turn, with no tick in a gap and none that the task ran or
  slept in. A task's episodes never overlap.
- An episode starts and ends with less urgent work. Its loss is exactly the ticks in it that went to
  such work, less those in which the task was behind a deadlock.
- Each tick of a turn that went to less urgent work is in an episode, and counts toward its loss,
  unless the task was asleep or behind a deadlock.
- Episodes are ranked by the ticks lost.

### Proved of `--check`
- A task fails exactly when one of its activations was seen open past its deadline.
- The run passes exactly when the trace wasn't found to be cut short, no checked task has unseen
  activations or a gap that may hide a miss, and each of their recorded activations met its deadline
  or wasn't yet seen to be late when the trace ended. So none that's counted touches a gap.
- Of the gaps that may hide a task's miss, the earliest is the one that's found.
- A task's `worst` is a counted activation, and no counted one took longer.
- Once the output is written, the exit code is 0 for a run that passes, and 4 for any other. Without
  `--check`, it's 0.

A pass doesn't prove that no deadline was missed on the bench. A miss can hide in a gap that opens
the trace, or after a cut that falls between two lines. A trace with no activations passes, unless
it has another gap or was cut short.

### Only tested
- Reading the files and parsing their lines are only tested, apart from telling `gap`, `resume` and
  `end` from the others.
- It's only tested that a trace which was cut short is noticed, and that a cut never gets it refused
  or invents a miss.
- The replay of switches, interrupts and locks is only tested. So is which other lines are refused,
  and the line number that's given.
- It's only tested that no activation is dropped, and where one ends if its finish wasn't recorded.
- Which gaps come before each activation's first line is only tested, and so is whether a gap opens
  the trace. So it's only tested that a miss in any other gap stops a pass.
- It's only tested that what should be one episode isn't split into several.
- The table of sleeps with a lock held is only tested.
- It's only tested which tasks `--check` looks at, what its lines count, and that the command exits
  with the code that was worked out.
- The order of ties, the count of `unseen`, and the split between the CSV's columns are only tested.
- Turning the answers into text is only tested, in the report, the CSV and the lines of `--check`.

Besides examples, the tests compare the whole report, every timeline, the CSV and `--check` with a
tick-by-tick model on random traces, and check each verdict and each pass against what really
happened in the gaps. They also compare which lines are refused with a plain referee, on random
lines, and on every short trace of one task's releases, finishes and gaps.

Replaying a line, explaining an activation, adding up its CSV row and finding a task's episodes are
proved never to loop for ever, even in a deadlock. It isn't proved that the program never panics. A
few facts are checked as it runs, such as that an activation's release, turn and end are in order,
and it would stop with a panic if one were false. The tests report on random accepted traces,
however odd, to look for that.

## Rare cases

### Gaps that stop a pass
If a gap touched or hid one of a task's activations, its UNKNOWN line counts those that met the
deadline, those that are unknown and those that are unseen. A recording that joins in the middle of
an activation can't pass for that task, however many good activations follow.

A task that would otherwise pass, or have nothing to check, is also UNKNOWN if a gap may hide a
miss, and its line gives the start of the earliest such gap. That's one that hides the release of
one of the task's recorded activations, or that doesn't lie between two of its `release` lines. A
gap that's the trace's first event, and has its `resume`, needn't lie between two, so a recording
that joins a running system between activations can pass.

### A trace that's cut short
A trace may stop within a line, as when the writer of a pipe dies. So a last line that lacks its
newline isn't read, even if it looks whole. A warning on standard error gives the file and the line,
and the answer comes from the lines before it. Under `--check`, a task that would otherwise pass, or
have nothing to check, gets `UNKNOWN, the trace was cut short`.

A last line needs no newline if it's blank or only a comment. Nor does an `end`, or a line after
one, which is read and may be refused like any other. The task file needs no final newline. A cut
that falls between two lines can't be noticed, and reads as a shorter run.

### Lines and comments
Lines end in LF or CR LF. A lone CR doesn't end a line, so a comment before it hides what follows.
Either file may begin with a byte order mark.

A `#` starts a comment only at the start of a line, or after a space or a tab. Elsewhere it's part
of a word, so the name `uart#1` is refused.

### Options
Giving `--task` twice is a bad option. Of any other option that's given twice, the last counts.
`--activation` needs `--task`, and no two of `--activation`, `--list` and `--check` can be used
together. `--worst` and `--episodes` have no effect with any of those three.

### Time and memory
A trace of 10 million events from 30 busy tasks that contend for 200 locks took about 17 seconds and
360 MB. The replay's memory is in proportion to the trace. The time is roughly the events times the
tasks that wait through them, and more where hundreds of locks are in one chain or held by one task.
A chain is walked to its end even past a holder that spins, to see whether it's a circle.

Some answers cost much more:

- A report can be huge if a task leaks locks, since a row names every lock that it holds. With
  20,000 leaked locks, the report was 4 GB.
- A timeline is built whole before it's printed. One through 10 million events took 2.9 GB of
  memory.
- Each sleep is added up once for every lock that's held in it. So a task that leaks a lock and then
  sleeps, 20,000 times over, takes a second, and four times as long for twice as many. Their table
  takes about 500 bytes of memory for each row.
- Each case that's explained is read through separately. So to see all the activations of a task
  that has fallen thousands behind, use `--list` and not a huge `--worst`.
