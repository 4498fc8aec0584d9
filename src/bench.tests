// A test bench that does anything a processor may do, at random, and writes a trace of it. It also
// keeps the truth, even through gaps. It calls none of the program's code.
import random

// These match `helpers.four_tasks`.
pub const task_names: List<Text> = ["high", "mid", "peer", "low"]
pub const priorities = [3, 2, 2, 1]
pub const deadlines = [10, 20, 20, 50]
pub const lock_names: List<Text> = ["a", "b", "c"]

pub data Job {
  task: Int,
  number: Int,
  release: Int,
  finish: Int? = none,
  saw_release: Bool,
  saw_finish: Bool = false,
  first_seen: Int? = none,  // when the trace first mentions it
  last_seen: Int? = none,   // the latest tick at which the trace shows it open, or finishing
}

// As much of a sleep as the recorder saw in one piece.
pub data Nap {
  task: Int,
  reason: Text,
  locks: List<Int>,
  start: Int,
  ticks: Int = 0,
  saw_sleep: Bool,
  saw_wake: Bool = false,
}

// The state that the machine is in for one tick.
pub data Machine {
  is_recording: Bool = true,
  running: Int? = none,
  interrupts: List<Text> = [],
  wanted: List<Int?> = [none, none, none, none],
  asleep_on: List<Text?> = [none, none, none, none],
  held: List<List<Int>> = [[], [], [], []],
  open: List<List<Int>> = [[], [], [], []],  // positions in `Bench.jobs`, oldest first
}

pub fn Machine.holder(self, lock: Int) -> Int? { @held.find_where(locks => locks.has(lock)) }

pub data Bench {
  lines: List<Text> = ["0 switch idle"],
  now: Machine = Machine {},
  ticks: List<Machine> = [],
  jobs: List<Job> = [],
  naps: List<Nap> = [],
  gap_ticks: Set<Int> = Set(),  // every tick on which the recorder was away, if only for a moment
}

// With `joins_late`, the trace's first event is a gap.
pub fn run_bench(seed: u64, length: Int, joins_late: Bool = false) -> Bench {
  var bench = Bench {}, rng = random.new(seed)
  if joins_late {
    bench.lines.clear()
    bench.lose_events()
    bench.note_what_is_seen()
  }

  for _ in 0..length {
    for _ in 0..rng.below(5) { bench.act(edit rng) }
    bench.ticks.push(bench.now)
    for task in 0..4 {
      if bench.nap_of(task) is some(nap) { bench.naps[nap].ticks += 1 }
    }

    bench.note_what_is_seen()
  }

  bench.lines.push("{length} end")
  bench
}

fn Bench.log(edit self, event: Str) {
  if @now.is_recording { @lines.push("{@ticks.size} {event}") }
}

fn Bench.note_what_is_seen(edit self) {
  if not @now.is_recording {
    @gap_ticks.add(@ticks.size)
    return
  }

  for queue in @now.open {
    for job in queue {
      @jobs[job].first_seen = @jobs[job].first_seen else @ticks.size
      @jobs[job].last_seen = @ticks.size
    }
  }
}

fn Bench.act(edit self, edit rng: random.Rng) {
  task = rng.below(4)
  lock = rng.below(3)
  match rng.below(48) {
    0..=3 => @release(task)
    4..=12 => @switch(task)
    13 => @switch(none)
    14 => @enter(if rng.below(2) == 0 { "timer" } else { "dma" })
    15..=19 => if @now.interrupts.pop() is some(name) { @log("exit {name}") }
    20..=22 => @end_wait(task, rng.below(4) == 0)
    23 => if not @now.is_recording { @resume() } else if rng.below(2) == 0 { @lose_events() }
    24..=26 => if not @now.is_recording { @resume() }
    27..=32 => if @able_task() is some(able) { @finish(able) }
    33 | 34 => if @able_task() is some(able) { @sleep(able, ["dma", "adc"][rng.below(2)]) }
    35..=40 => @wake(task)
    else => if @able_task() is some(able) { @use_lock(able, lock) }
  }

  @note_what_is_seen()
}

fn Bench.able_task(self) -> Int? {
  task = try @now.running
  is_stopped = @now.wanted[task] is not none or @now.asleep_on[task] is not none
  if @now.interrupts.is_empty() and not is_stopped { task } else { none }
}

fn Bench.release(edit self, task: Int) {
  number = 1 + @jobs.count(job => job.task == task)
  @now.open[task].push(@jobs.size)
  @jobs.push(Job { task, number, release: @ticks.size, saw_release: @now.is_recording })
  @log("release {task_names[task]} {number}")
}

fn Bench.finish(edit self, task: Int) {
  if @now.open[task].is_empty() { return }
  job = @now.open[task].remove(0)
  @jobs[job].finish = @ticks.size
  @jobs[job].saw_finish = @now.is_recording
  @log("finish {task_names[task]} {@jobs[job].number}")
}

fn name_or_idle(task: Int?) -> Str {
  if task is some(id) { task_names[id] } else { "idle" }
}

fn Bench.switch(edit self, task: Int?) {
  if task is some(id) and @now.asleep_on[id] is not none { return }
  @now.running = task
  @log("switch {name_or_idle(task)}")
}

fn Bench.enter(edit self, name: Str) {
  if @now.interrupts.has(name) { return }
  @now.interrupts.push(name)
  @log("enter {name}")
}

fn Bench.log_lock(edit self, verb: Str, task: Int, lock: Int) {
  @log("{verb} {task_names[task]} {lock_names[lock]}")
}

fn Bench.use_lock(edit self, task: Int, lock: Int) {
  if @now.holder(lock) == task {
    @now.held[task].retain(each => each != lock)
    @log_lock("unlock", task, lock)
  } else if @now.holder(lock) is none {
    @now.held[task].push(lock)
    @log_lock("lock", task, lock)
  } else {
    @now.wanted[task] = lock
    @log_lock("wait", task, lock)
  }
}

fn Bench.end_wait(edit self, task: Int, may_time_out: Bool) {
  lock = @now.wanted[task] else return
  if @now.holder(lock) is none {
    @now.wanted[task] = none
    @use_lock(task, lock)
  } else if may_time_out {
    @now.wanted[task] = none
    @log_lock("timeout", task, lock)
  }
}

fn Bench.sleep(edit self, task: Int, reason: Str) {
  @now.asleep_on[task] = reason
  @log("sleep {task_names[task]} {reason}")
  if @now.is_recording { @begin_nap(task, reason, saw_sleep: true) }
}

fn Bench.begin_nap(edit self, task: Int, reason: Str, saw_sleep: Bool) {
  @naps.push(Nap { task, reason, locks: @now.held[task], start: @ticks.size, saw_sleep })
}

// Returns the position in `naps` of the sleep that the recorder is watching.
fn Bench.nap_of(self, task: Int) -> Int? {
  if not @now.is_recording or @now.asleep_on[task] is none { return none }
  @naps.find_last_where(nap => nap.task == task)
}

fn Bench.wake(edit self, task: Int) {
  if @nap_of(task) is some(nap) { @naps[nap].saw_wake = true }
  if @now.asleep_on[task].take() is not none { @log("wake {task_names[task]}") }
}

fn Bench.lose_events(edit self) {
  @log("gap")
  @now.is_recording = false
}

fn Bench.resume(edit self) {
  @now.is_recording = true
  now = copy @now
  for task, name in task_names {
    for job in now.open[task] { @log("state open {name} {@jobs[job].number}") }
    if now.asleep_on[task] is some(reason) {
      @log("state sleeps {name} {reason}")
      @begin_nap(task, reason, saw_sleep: false)
    }

    for lock in now.held[task] { @log_lock("state holds", task, lock) }
    if now.wanted[task] is some(lock) { @log_lock("state waits", task, lock) }
  }

  for name in now.interrupts { @log("state inside {name}") }
  @log("resume {name_or_idle(now.running)}")
}
