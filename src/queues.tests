type SmallQueueId = Int where 0 <= it < 3
type SmallTaskId = TaskId where it < 6
type Step = push(SmallQueueId, SmallTaskId) | pop(SmallQueueId) | move_all(SmallQueueId)

test "the queues agree with plain lists" (steps: List<Step>) {
  var queues = Queues(6, 3), model = List.filled(3, List<(TaskId, Stamp)>()), pushes = 0
  for now, step in steps {
    match step {
      :push(queue, task) => if model.all(list => list.all(entry => entry.0 != task)) {
        queues.push(queue, task, now)
        model[queue].push((task, Stamp { ticket: pushes, time: now }))
        pushes += 1
      }
      :pop(queue) => if not model[queue].is_empty() {
        expect queues.pop(queue) == model[queue].remove(0).0
      }
      :move_all(from) => {
        (to, group) = ((from + 1) % 3, replace(edit model[from], []))
        expect queues.move(from, to, group.size, now, count_before: now - 2)
          == group.count(((_, stamp)) => stamp.time < now - 2)
        for (task, _) in group {
          model[to].push((task, Stamp { ticket: pushes, time: now }))
          pushes += 1
        }
      }
    }

    for queue, list in model {
      expect queues.length(queue) == list.size
      if list.first() is some((task, _)) { expect queues.front(queue) == task }
      for (task, stamp) in list { expect queues.stamp(task) == stamp }
    }
  }
}

test "every task fits in one queue, and keeps its order when it's moved to another" {
  var queues = Queues(1000, 2)
  for task in reverse 0..1000 { queues.push(0, TaskId(task), 0) }
  for _ in 0..1000 { queues.push(1, queues.pop(0), 1) }
  for task in reverse 0..1000 { expect queues.pop(1) == task }
  expect queues.length(0) == 0 and queues.length(1) == 0
}
