// The command: it reads the files, and prints the report. No other module uses a port.
import cli
import io
import streams
import system
import ./cases
import ./checks
import ./listing
import ./replay { Recording, Replay }
import ./report
import ./syntax { BadLine, Tick }
import ./task_set { TaskId, TaskSet }

// Explains the slowest responses in a scheduler trace.
data Options {
  tasks: cli.File,        // each task's priority and deadline
  trace: cli.FileOrDash,  // the events, or - for standard input
  worst: Size = 1,        // explain the N longest responses of each task
  episodes: Size = 1,     // explain each task's N worst delays by less urgent work
  task: Text?,            // report on this task alone
  activation: Tick?,      // explain only activation N of --task, with its timeline
  list: Bool,             // print every activation as CSV, in place of the report
  check: Bool,            // print a pass or fail for each task, and exit with 4 unless all pass
}
  where not check or not list, "--check and --list can't be used together",
    not check or activation is none, "--check and --activation can't be used together",
    activation is none or task is not none, "--activation needs --task",
    activation is none or not list, "--activation and --list can't be used together"

Options is cli.Cli { tasks as "TASKS", trace as "TRACE", task as "--task NAME" }

// A run that ends with a message in place of a report.
data Stop { exit_code: u8, message: Text }

const bad_input: u8 = 1
const bad_request: u8 = 2
const lost_output: u8 = 3
const check_not_passed: u8 = 4

const byte_order_mark = "\u{feff}"

// Nothing is reported until the whole trace has been read, or once any of its lines is refused.
claim before io.with_stdout(_) { read_trace returned _ and Replay.add_line never failed }
claim never uses Stdout except [io.with_stdout, cli.read, cli.report]  // cli prints the help.

// Passes each line of a file, or else of standard input, to `add_line`, with its newline if it has
// one. Returns the number of the last line.
//
// `io.Reader.each_line` would drop a byte order mark, but also the newlines, and a missing one is
// the only sign that a trace was cut short. A LineReader keeps both, so the mark is dropped here.
fn read_lines(path: Path?, name: Str, add_line: fn([u8]) fails BadLine) -> Size {
  var lines = streams.LineReader(system.no_limit)
  {
    var input = io.reader_or_stdin(path)
    while lines.next(() => input.next()) {
      line = lines.line_with_ending()
      add_line(if lines.number == 1 { line.strip_prefix(byte_order_mark) else line } else { line })
    }
  } catch e {
    fail match e {
      BadLine(bad) => Stop { exit_code: bad_input, message: "{name}:{lines.number}: {bad.reason}" }
      io.Error(error) => Stop { exit_code: bad_request, message: "{error}" }
      streams.LineTooLong(_) => panic("lines have no limit")
    }
  }

  lines.number
}

fn read_tasks(file: cli.File) -> TaskSet {
  var set = TaskSet()
  _ = read_lines(file.path(), file.text(), line => set.add_line(line))
  if set.tasks.is_empty() {
    fail Stop { exit_code: bad_input, message: "{file.text()}: there are no tasks" }
  }

  set
}

fn read_trace(file: cli.FileOrDash, take set: TaskSet) -> Recording {
  var replay = Replay(set)
  last_line = read_lines(file.path(), file.text(), line => {
    if line.ends_with("\n") { replay.add_line(line) } else { replay.add_unfinished_line(line) }
  })

  if replay.is_cut_short {
    warning = "{file.text()}:{last_line}: the trace was cut short, so this line wasn't read"
    Log.line("whylate: {system.unquoted_line(warning)}")
  }

  replay.finish()
    else fail Stop { exit_code: bad_input, message: "{file.text()}: there are no events" }
}

fn choose_tasks(set: TaskSet, name: Text?) -> List<TaskId> {
  only = name else return set.most_urgent_first()
  [
    set.find(only)
      else fail Stop { exit_code: bad_request, message: "'{only}' isn't in the task file" },
  ]
}

fn explain_one(recording: Recording, task: TaskId, number: Int) -> Text {
  claim terminates

  activation = recording.ledgers[task].closed.first_where(each => each.number == number) else {
    name = recording.set.name(task)
    fail Stop {
      exit_code: bad_request,
      message: "the trace doesn't show activation {number} of {name}",
    }
  }

  "{cases.explain(recording, task, activation)}\n{cases.timeline(recording, task, activation)}"
}

// Returns the exit code.
fn run(options: Options) -> u8 {
  // Only --check can change the exit code of a finished run, and it gives 0 only for a pass.
  claim if succeeds {
    if options.check {
      (result == 0 and checks.all_pass returned true)
        or (result == 4 and checks.all_pass returned false)
    } else {
      result == 0
    }
  }

  set = read_tasks(options.tasks)
  tasks = choose_tasks(set, options.task)
  recording = read_trace(options.trace, set)
  io.with_stdout(print => {
    if options.activation is some(number) {
      print(explain_one(recording, tasks[0], number))
    } else if options.list {
      listing.write(recording, tasks, print)
    } else if options.check {
      checks.write(recording, tasks, print)
    } else {
      contents = report.Contents {
        tasks,
        worst_count: options.worst,
        episode_count: options.episodes,
      }

      report.write(recording, contents, print)
    }
  }) catch io.Error(error) {
    fail Stop { exit_code: lost_output, message: "the output is incomplete: {error}" }
  }

  if options.check and not checks.all_pass(recording, tasks) { check_not_passed } else { 0 }
}

// cli keeps the last of a repeated option, or else refuses to let any option be repeated.
fn is_task_repeated() -> Bool {
  args = Env.args()
  options = args[..args.find_where(arg => arg == "--") else args.size]
  options.count(arg => arg == "--task" or arg.starts_with("--task=")) > 1
}

fn main() -> u8 {
  options = cli.read<Options>("whylate") catch e { return cli.report(e) }
  if is_task_repeated() {
    return cli.report(cli.invalid("whylate", "--task was given twice"))
  }

  run(options) catch stop {
    io.report(stop.exit_code, "whylate: {system.unquoted_line(stop.message)}")
  }
}
