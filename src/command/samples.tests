// The files that the command's tests share. A task file is named for its tasks, in its own order.
pub const example_tasks: [u8] = embed "../../example/tasks.txt"
pub const example_trace: [u8] = embed "../../example/trace.txt"
pub const example_report: [u8] = embed "../../example/report.txt"

pub const log_pitch = "log priority 1 deadline 900\npitch priority 30 deadline 40\n"
pub const high_low = "high priority 3 deadline 10\nlow priority 1 deadline 1000\n"
pub const high_low_mid = "{high_low}mid priority 2 deadline 50\n"
pub const pitch_logger = "pitch priority 30 deadline 40\nlogger priority 1 deadline 400\n"

pub const pitch_nav_logger = """
  pitch priority 30 deadline 40
  nav priority 20 deadline 120
  logger priority 1 deadline 400
  """

pub const logger_pitch_nav = """
  logger priority 1 deadline 400
  pitch priority 30 deadline 40
  nav priority 20 deadline 120
  """

pub const pitch_roll_nav_logger = """
  pitch priority 30 deadline 20
  roll priority 30 deadline 40
  nav priority 20 deadline 100
  logger priority 1 deadline 400

  """

// A trace of pitch alone, with responses of 10, 45 and 20.
pub const three_activations = """
  0 switch pitch
  0 release pitch 1
  10 finish pitch 1
  50 release pitch 2
  95 finish pitch 2
  100 release pitch 3
  120 finish pitch 3

  """
