import ./syntax { BadLine }

test "tasks are found by name, and ordered by urgency" {
  var set = TaskSet()
  set.add_line("log priority 1 deadline 900")
  set.add_line("  # a comment")
  set.add_line("pitch priority 30 deadline 40")
  set.add_line("roll priority 30 deadline 50")
  expect set.tasks[try set.find("pitch")] == Task { name: "pitch", priority: 30, deadline: 40 }
  expect set.find("yaw") is none
  expect set.most_urgent_first().map(id => set.name(id)) == ["pitch", "roll", "log"]
}

test "a bad line is refused" {
  var set = TaskSet()
  set.add_line("log priority 1 deadline 900")
  line = each(
    "log priority 2 deadline 5",
    "idle priority 0 deadline 5",
    "nav 2 5",
    "nav deadline 5 priority 2",
    "nav priority high deadline 5",
    "nav priority 2 deadline -5",
    "n,v priority 2 deadline 5",
    "nav#1 priority 2 deadline 5",
    "nav priority 2 deadline 5#0",
  )

  expect set.add_line(line) fails BadLine { .. }
}
