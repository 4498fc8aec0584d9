// The command: it reads the files, and prints the report. No other module uses a port.
import cli
import io
import system
import ./listing
import ./replay { Recording, Replay }
import ./report
import ./syntax { BadLine }
import ./task_set { TaskSet }

// Explains the slowest responses in a scheduler trace.
data Options {
  tasks: cli.File,        // each task's priority and deadline
  trace: cli.FileOrDash,  // the events, or - for standard input
  worst: Size = 1,        // explain the N longest responses of each task
  episodes: Size = 1,     // explain each task's N worst delays by less urgent work
  list: Bool,             // print every activation as CSV, in place of the report
}

Options is cli.Cli { tasks as "TASKS", trace as "TRACE" }

// A run that ends with a message in place of a report.
data Stop { exit_code: u8, message: Text }

const bad_input: u8 = 1
const cannot_start: u8 = 2
const lost_output: u8 = 3

// Passes each line of a file, or else of standard input, to `add_line`.
fn read_lines(path: Path?, name: Str, add_line: fn([u8]) fails BadLine) {
  var line_number = 0
  io.reader_or_stdin(path).each_line(line => {
    line_number += 1
    add_line(line)
  }) catch e {
    fail match e {
      BadLine(bad) => Stop { exit_code: bad_input, message: "{name}:{line_number}: {bad.reason}" }
      io.Error(error) => Stop { exit_code: cannot_start, message: "{error}" }
    }
  }
}

fn read_tasks(file: cli.File) -> TaskSet {
  var set = TaskSet()
  read_lines(file.path(), file.text(), line => set.add_line(line))
  if set.tasks.is_empty() {
    fail Stop { exit_code: bad_input, message: "{file.text()}: there are no tasks" }
  }

  set
}

fn read_trace(file: cli.FileOrDash, take set: TaskSet) -> Recording {
  var replay = Replay(set)
  read_lines(file.path(), file.text(), line => replay.add_line(line))
  replay.finish()
    else fail Stop { exit_code: bad_input, message: "{file.text()}: there are no events" }
}

fn run(options: Options) {
  recording = read_trace(options.trace, read_tasks(options.tasks))
  contents = report.Contents {
    tasks: recording.set.most_urgent_first(),
    worst_count: options.worst,
    episode_count: options.episodes,
  }

  io.with_stdout(print => {
    if options.list {
      listing.write(recording, contents.tasks, print)
    } else {
      report.write(recording, contents, print)
    }
  }) catch e {
    fail Stop { exit_code: lost_output, message: "the output is incomplete: {e}" }
  }
}

fn main() -> u8 {
  options = cli.read<Options>("whylate") catch e { return cli.report(e) }
  run(options) catch stop {
    return io.report(stop.exit_code, "whylate: {system.unquoted_line(stop.message)}")
  }

  0
}
