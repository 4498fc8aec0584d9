# Notes

## Open questions
SPEC.md is a brief, so these were decided here. The owner may want them otherwise.

- **What does the bench's recorder write?** No format is given, so README.md defines one. It asks
  two things of the recorder: it numbers each task's activations, and after a gap it states what is
  open, held and waited for. Without those, a finish could be paired with the wrong release.
- **Does an activation "touch" a gap that it only borders?** Taken as yes, the safer reading: it
  touches if it ends on the tick where a gap starts, or is released on the tick where one ends.
- **Can an activation that touches a gap be reported as missing its deadline?** Taken as yes, when
  the recorded events alone show that it was late. Otherwise its verdict is unknown.
- **Can a task suspend itself in the middle of an activation?** The brief lists no such event, so a
  released task is taken to be ready unless it waits for a lock. If one does sleep, less urgent work
  that runs meanwhile is reported as delaying it.

## Rules that must always hold
1. Every tick belongs to exactly one task, interrupt, idle period or trace gap.
2. An activation's running and waiting ticks add up to its response time.
3. An activation that touches a trace gap is never reported as meeting its deadline.
4. No verdict is a guess: "met" needs a recorded finish within the deadline, and "missed" needs the
   activation to be seen unfinished past it.
5. A wait is blamed only on tasks that held the needed locks at that tick.
6. An episode counts only ticks in which a less urgent task ran while a more urgent one waited.
7. A trace that contradicts itself is refused, with its line number, and nothing is reported.
