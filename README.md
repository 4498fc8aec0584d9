# whylate

Explains the slowest responses of periodic tasks in a scheduler trace.
