// The report that a reviewer reads.
import unicode
import ./task_set { TaskSet }

pub fn task_table(set: TaskSet) -> Text {
  var rows: List<List<Text>> = [["task", "priority", "deadline"]]
  for id in set.most_urgent_first() {
    task = set.tasks[id]
    rows.push([task.name, "{task.priority}", "{task.deadline}"])
  }

  unicode.format_table(rows, [:left, :right, :right])
}
