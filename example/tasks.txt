# A higher priority is more urgent. A deadline is in ticks from the release.
pitch      priority 30  deadline 40
nav        priority 20  deadline 120
telemetry  priority 10  deadline 150
logger     priority 1   deadline 400
