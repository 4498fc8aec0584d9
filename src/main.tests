// These tests run the real main on a simulated machine.
import server/scenarios { CommandResult, run_command, write_file }
import ./syntax { Tick }

const task_file = "log priority 1 deadline 900\npitch priority 30 deadline 40\n"

fn with_tool(scene: fn()) {
  scenarios.run(main, autostart: false, files: [("tasks", task_file)], scene)
}

fn stopped(exit_code: u8, message: Str) -> CommandResult {
  CommandResult { exit_code, stderr: "whylate: {message}\n" }
}

const example_tasks: [u8] = embed "../example/tasks.txt"
const example_trace: [u8] = embed "../example/trace.txt"
const example_report: [u8] = embed "../example/report.txt"

test "the example gives its report, and each other view of it runs" with scenarios {
  with_tool(() => {
    write_file("tasks", example_tasks)
    write_file("trace", example_trace)
    expect run_command("tasks trace") == CommandResult { stdout: example_report.utf8_lossy() }
    expect run_command("tasks trace --list").stdout
      .contains("\npitch,4,unknown,150,162,12,true,6,0,0,0,0,0,0,6,0\n")
    expect run_command("tasks trace --task pitch --activation 3").stdout
      .contains("queued until 110")
  })
}

test "every tick is in the processor's time" with scenarios {
  with_tool(() => {
    trace = "100 switch log\n110 enter timer\n112 exit timer\n120 gap\n125 resume idle\n150 end\n"
    expect run_command("tasks -", input: trace).stdout.starts_with("""
      PROCESSOR TIME
      50 ticks, from 100 to 150, with 1 gap
         0   0.0%  task pitch
        18  36.0%  task log
         2   4.0%  interrupt timer
        25  50.0%  idle
         5  10.0%  trace gap

      """)
  })
}

test "each task's activations are counted by verdict" with scenarios {
  with_tool(() => {
    trace = """
      0 switch pitch
      0 release pitch 1
      10 finish pitch 1
      50 release pitch 2
      55 gap
      200 state open pitch 5
      200 resume pitch
      245 finish pitch 5

      """

    expect run_command("tasks -", input: trace).stdout.contains("""
      DEADLINES
        task   priority  deadline  met  missed  unknown  unseen  worst
        pitch        30        40    1       1        1       2    45+
        log           1       900    0       0        0       0      -

      """)
  })
}

test "the worst response includes the time behind an earlier activation" with scenarios {
  with_tool(() => {
    // The first has the longer turn, and the second the longer response.
    trace = """
      0 switch pitch
      0 release pitch 1
      5 release pitch 2
      30 finish pitch 1
      50 finish pitch 2

      """

    expect run_command("tasks -", input: trace).stdout
      .contains("\n  pitch        30        40    1       1        0       0     45\n")
  })
}

const three_activations = """
  0 switch pitch
  0 release pitch 1
  10 finish pitch 1
  50 release pitch 2
  95 finish pitch 2
  100 release pitch 3
  120 finish pitch 3

  """

// Returns the first line of each case that the report explains.
fn case_titles(arguments: Str) -> List<Text> {
  report = run_command(arguments, input: three_activations).stdout
  report.lines().filter(line => line.starts_with("pitch #")).map(line => "{line}")
}

test "--worst says how many cases to explain" with scenarios {
  with_tool(() => {
    missed = "pitch #2: missed its deadline of 40, by 5"
    expect case_titles("tasks -") == [missed]
    expect case_titles("tasks - --worst 2")
      == [missed, "pitch #3: met its deadline of 40, with 20 to spare"]
    expect case_titles("tasks - --worst 0").is_empty()
    expect case_titles("tasks - --worst 0 --worst 1") == [missed]
    expect run_command("tasks - --worst -1").exit_code == 2
  })
}

test "the worst cases say none only if no task has an activation" with scenarios {
  with_tool(() => {
    expect run_command("tasks -", input: three_activations).stdout
      .contains("\nWORST CASES\npitch #2")
    expect run_command("tasks - --task log", input: three_activations).stdout
      .contains("\nWORST CASES\nnone\n\nDELAYS")
  })
}

test "every episode is counted, and --episodes says how many to explain" with scenarios {
  with_tool(() => {
    trace = """
      0 switch log
      0 lock log bus
      1 release pitch 1
      3 switch pitch
      4 wait pitch bus
      4 switch log
      6 enter timer
      7 exit timer
      10 end
      """

    worst = """
      DELAYS BY LESS URGENT WORK
        task   episodes  ticks lost  worst
        pitch         2           7      5

      pitch #1: lost 5 ticks to less urgent work, from 4 to 10
        5  83.3%  needs bus, held by log; log ran
        1  16.7%  needs bus, held by log; interrupt timer ran

      """

    second = """
      pitch #1: lost 2 ticks to less urgent work, from 1 to 3
        2  100.0%  ready, but less urgent log ran, holding bus

      """

    expect run_command("tasks -", input: trace).stdout.ends_with(worst)
    expect run_command("tasks - --episodes 9", input: trace).stdout.ends_with("{worst}\n{second}")
    expect run_command("tasks -", input: three_activations).stdout.ends_with("URGENT WORK\nnone\n")
  })
}

test "the worst episode is the one that lost most, and not the longest" with scenarios {
  with_tool(() => {
    trace = """
      0 switch log
      0 release pitch 1
      1 enter timer
      9 exit timer
      10 switch pitch
      11 switch log
      14 switch pitch
      15 switch log
      18 end
      """

    expect run_command("tasks -", input: trace).stdout.ends_with("""
        task   episodes  ticks lost  worst
        pitch         3           8      3

      pitch #1: lost 3 ticks to less urgent work, from 11 to 14
        3  100.0%  ready, but less urgent log ran

      """)
  })
}

test "sleeps with a lock held end the report, unless --task leaves them out" with scenarios {
  with_tool(() => {
    trace = "0 switch log\n0 lock log bus\n2 sleep log flash\n9 end\n"
    options = each("", " --worst 0 --episodes 0", " --task log")
    expect run_command("tasks -{options}", input: trace).stdout.ends_with("""
      none

      SLEEPS WITH A LOCK HELD
        task  lock  asleep on  sleeps  ticks  longest  from
        log   bus   flash           1      7       7+     2

      """)

    expect run_command("tasks - --task pitch", input: trace).stdout.ends_with("URGENT WORK\nnone\n")
  })
}

test "--list prints every activation" with scenarios {
  with_tool(() => {
    expect run_command("tasks - --list", input: three_activations).stdout == """
      task,activation,verdict,release,end,response,whole,running,earlier_activation,preempted,interrupted,blocked,passed_over,idle,gap,asleep
      pitch,1,met,0,10,10,true,10,0,0,0,0,0,0,0,0
      pitch,2,missed,50,95,45,true,45,0,0,0,0,0,0,0,0
      pitch,3,met,100,120,20,true,20,0,0,0,0,0,0,0,0

      """
  })
}

test "--task leaves the other tasks out" with scenarios {
  with_tool(() => {
    expect case_titles("tasks - --task pitch").size == 1
    expect case_titles("tasks - --task log").is_empty()
    expect run_command("tasks - --task log --list", input: three_activations).stdout.lines().size
      == 1
    expect run_command("tasks - --task yaw") == stopped(2, "'yaw' isn't in the task file")
  })
}

test "--activation explains one activation, with its timeline" with scenarios {
  with_tool(() => {
    expect run_command("tasks - --task pitch --activation 3", input: three_activations).stdout
      == """
        pitch #3: met its deadline of 40, with 20 to spare
          released at 100, finished at 120
          response 20 = 20 running + 0 waiting
          20  100.0%  running

          from   to  ticks
           100  120     20  running

        """

    expect run_command("tasks - --task pitch --activation 4", input: three_activations)
      == stopped(2, "the trace doesn't show activation 4 of pitch")
    expect run_command("tasks - --activation 3").stderr.contains("--activation needs --task")
    expect run_command("tasks - --task pitch --activation 3 --list").stderr.contains("together")
  })
}

test "--activation takes the largest number that a trace may have" with scenarios {
  with_tool(() => {
    last = Int.max_value()
    expect run_command(
      "tasks - --task pitch --activation {last}",
      input: "0 release pitch {last}\n",
    ).stdout.starts_with("pitch #{last}: unknown")
  })
}

test "any activation that the report names can be asked for" (number: Tick) with scenarios {
  with_tool(() => {
    trace = "0 switch pitch\n0 release pitch {number}\n9 finish pitch {number}\n"
    title = "pitch #{number}: met its deadline of 40, with 31 to spare\n"
    expect run_command("tasks -", input: trace).stdout.contains(title)
    expect run_command("tasks - --task pitch --activation {number}", input: trace).stdout
      .starts_with(title)
  })
}

test "a bad trace is named, with the line, and nothing is reported" with scenarios {
  with_tool(() => {
    write_file("backward", "# bench 4\n9 switch log\n8 end\n")
    expect run_command("tasks backward")
      == stopped(1, "backward:3: time goes backward, from 9 to 8")
    expect run_command("tasks -", input: "\n") == stopped(1, "-: there are no events")
    expect run_command("tasks x") == stopped(2, "\"x\": no such file or folder")
  })
}

test "a bad task file is named, with the line" with scenarios {
  with_tool(() => {
    write_file("twice", "a priority 1 deadline 2\n\na priority 1 deadline 2\n")
    write_file("empty", "# nothing\n")
    expect run_command("twice -") == stopped(1, "twice:3: a is declared twice")
    expect run_command("empty -") == stopped(1, "empty: there are no tasks")
    expect run_command("x -") == stopped(2, "\"x\": no such file or folder")
  })
}

test "one --task is answered, and of several, none is dropped in silence" with scenarios {
  with_tool(() => {
    names = List.filled_by(each(1, 2, 3), _ => each("pitch", "log"))
    options = names.map(name => "--task{each(" ", "=")}{name}").join(" ")
    view = each("", " --check", " --list", " --activation 1")
    trace = "0 release pitch 1\n0 release log 1\n50 end\n"
    outcome = run_command("tasks - {options}{view}", input: trace)
    if names is [name] {
      expect outcome.stderr == "" and outcome.stdout.contains(name)
    } else {
      expect outcome.exit_code == 2 and outcome.stdout == "" and outcome.stderr.contains("--task")
    }
  })
}

test "a file that's called --task isn't a second --task" with scenarios {
  with_tool(() => {
    write_file("--task", "0 end\n")
    expect run_command("--check --task log -- tasks --task")
      == CommandResult { stdout: "log: no activations to check\n" }
  })
}

test "a last line needs no newline if it's blank, a comment, an end or after one" with scenarios {
  with_tool(() => {
    last = each("", " \t", "# 9 rel", "9 end", "9 end\r", "9 end # do", "9 end\n# done")
    expect run_command("tasks - --check --task log", input: "5 switch log\n{last}")
      == CommandResult { stdout: "log: no activations to check\n" }
    expect run_command("tasks -", input: "5 switch log\n4 end")
      == stopped(1, "-:2: time goes backward, from 5 to 4")
    expect run_command("tasks -", input: "5 end\n6 gap")
      == stopped(1, "-:2: the trace has already ended")
    expect run_command("tasks -", input: "5 end\n6 ga") == stopped(1, "-:2: 'ga' isn't an event")
  })
}

test "any other last line needs its newline, even if it's the only one" with scenarios {
  with_tool(() => {
    last = each("9", "9 en", "9 end 1", "end", "9 gap # why", "9 gap\r")
    warning = "whylate: -:2: the trace was cut short, so this line wasn't read\n"
    expect run_command("tasks - --check --task log", input: "5 switch log\n{last}")
      == CommandResult {
        exit_code: 4,
        stdout: "log: UNKNOWN, the trace was cut short\n",
        stderr: warning,
      }

    expect run_command("tasks -", input: "# bench 4\n{last}")
      == CommandResult { exit_code: 1, stderr: "{warning}whylate: -: there are no events\n" }
  })
}

test "either file may have a byte order mark, and CR LF" with scenarios {
  with_tool(() => {
    write_file("marked", "\u{feff}log priority 1 deadline 9\r\n")
    trace = each("\u{feff}# bench 4\r\n5 switch log\r\n", "\u{feff}5 end")
    expect run_command("marked - --check", input: trace)
      == CommandResult { stdout: "log: no activations to check\n" }
  })
}
