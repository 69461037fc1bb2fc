import ./samples { four_stages }

// Admits a request for each path at time 0, numbered in order.
fn kernel_with(service: Service, paths: [PathId], policy: Policy = :cohort) -> Kernel {
  var kernel = Kernel(service, policy, 20)
  for _ in 1..service.cores { _ = kernel.add_core() }
  for task, path in paths { kernel.admit(TaskId(task), path, 0) }
  kernel
}

// Runs cohorts on core 0 until none is left, and returns each one's stage and tasks.
fn Kernel.drain(edit self, now: Nanos) -> List<(StageId, List<TaskId>)> {
  var cohorts = List<(StageId, List<TaskId>)>()
  loop {
    cohort = @start_cohort(0, now) catch _ { return cohorts }
    cohorts.push((cohort.stage, List.filled_by(cohort.size, _ => @finish_task(0, now).task)))
  }
}

test "round robin runs a request for one stage, and sends it to the back of the line" {
  var kernel = kernel_with(four_stages(1), [4, 2, 0], :round_robin)
  expect kernel.drain(0) == [(0, [0]), (2, [1]), (0, [2]), (3, [0]), (0, [0])]
}

test "a request ends with the last stage of its path" {
  var kernel = kernel_with(four_stages(1), [4])
  for ends_request in [false, false, true] {
    expect kernel.start_cohort(0, 0) succeeds
    expect kernel.finish_task(0, 0) == Finished { task: 0, ends_request }
  }

  expect kernel.start_cohort(0, 0) fails Refusal { retry_time: none }
}

test "a second core passes over an exclusive stage until the first has left it" {
  var kernel = kernel_with(four_stages(3), [3, 3, 0], :round_robin)
  expect kernel.start_cohort(0, 0).stage == 3
  expect kernel.start_cohort(1, 0).stage == 0
  expect kernel.start_cohort(2, 0) fails Refusal { retry_time: none }
  _ = kernel.finish_task(0, 0)
  expect kernel.start_cohort(2, 0).stage == 3
  expect kernel.current_task(2) == 1
}

test "a cohort moves through its path together" {
  var kernel = kernel_with(four_stages(1), [4, 4, 4])
  expect kernel.drain(0) == [(0, [0, 1, 2]), (3, [0, 1, 2]), (0, [0, 1, 2])]
}

test "a cohort is a core's share of the backlog, up to the largest size" {
  for (waiting, size) in [(1, 1), (4, 1), (5, 2), (12, 3), (20, 4)] {
    var kernel = kernel_with(four_stages(4, max_cohort: 4), List.filled(waiting, 0))
    expect kernel.start_cohort(0, 0).size == size
  }
}

test "a sweep passes a short queue for a full one, finishes that, and then turns round" {
  var kernel = kernel_with(four_stages(1, max_cohort: 2), [1, 2, 2, 2, 3])
  expect kernel.drain(0) == [(2, [1, 2]), (2, [3]), (3, [4]), (1, [0])]
}

test "an exclusive stage stays on its core until the whole cohort has finished" {
  var kernel = kernel_with(four_stages(2), [3, 3, 3])
  expect kernel.start_cohort(0, 0).size == 2
  for _ in 0..2 {
    expect kernel.start_cohort(1, 0) fails Refusal { retry_time: none }
    _ = kernel.finish_task(0, 0)
  }

  expect kernel.start_cohort(1, 0).size == 1
}

test "a task goes first once it has passed its limit, and not when it has just reached it" {
  for (now, stage) in [(100, 0), (101, 1)] {
    var kernel = kernel_with(four_stages(1), [0, 1])
    expect kernel.start_cohort(0, now).stage == stage
  }
}

test "overdue tasks go oldest first, whatever their limits, and ties go in the order queued" {
  var kernel = kernel_with(four_stages(1), [2, 1, 3, 0])
  expect kernel.drain(1001) == [(2, [0]), (1, [1]), (3, [2]), (0, [3])]
}

test "a free core waits while the oldest overdue task's stage is locked" {
  var kernel = kernel_with(four_stages(2, max_cohort: 1), [3, 3, 0])
  expect kernel.start_cohort(0, 1001).stage == 3
  expect kernel.start_cohort(1, 1001) fails Refusal { retry_time: none }
  _ = kernel.finish_task(0, 1002)
  expect kernel.start_cohort(0, 1002).stage == 3
  expect kernel.start_cohort(1, 1002).stage == 0
}

test "a refusal lasts until an older task is overdue, even in the clock's last nanosecond" {
  var service = four_stages(2, max_cohort: 1)
  service.stages[3].wait_limit = 0
  start = each(0, Int.max_value() - 1001)
  var kernel = kernel_with(service, [])
  kernel.admit(0, 3, start)
  expect kernel.start_cohort(0, start).stage == 3
  kernel.admit(1, 0, start)
  kernel.admit(2, 3, start)
  expect kernel.start_cohort(1, start + each(1, 1000)) fails Refusal { retry_time: some(time) }
    and time == start + 1001
  expect kernel.start_cohort(1, start + 1001).stage == 0
}

fn marked_urgent(take service: Service, stages: [StageId]) -> Service {
  for stage in stages { service.stages[stage].is_urgent = true }
  service
}

test "an urgent task goes ahead of a full cohort, and the sweep goes on from its stage" {
  var kernel = kernel_with(marked_urgent(four_stages(1, max_cohort: 2), [2]), [0, 0, 3, 3, 2])
  expect kernel.drain(0) == [(2, [4]), (3, [2, 3]), (0, [0, 1])]
}

test "urgent stages go oldest first, and ties go in the order queued" {
  var kernel = kernel_with(marked_urgent(four_stages(1, max_cohort: 1), [1, 2]), [0, 2, 1, 2])
  expect kernel.drain(0) == [(2, [1]), (1, [2]), (2, [3]), (0, [0])]
}

test "an overdue task goes ahead of an older urgent one, whether or not it's urgent too" {
  service = marked_urgent(four_stages(1), [2, each(1, 2)])
  for (now, stage) in [(100, 2), (101, 1)] {
    var kernel = kernel_with(service, [2, 1])
    expect kernel.start_cohort(0, now).stage == stage
  }
}

test "an urgent stage that's in use is passed over, until it has the oldest overdue task" {
  var kernel = kernel_with(marked_urgent(four_stages(3, max_cohort: 1), [3]), [3, 3, 0, 0])
  expect kernel.start_cohort(0, 0).stage == 3
  expect kernel.start_cohort(1, 1000).stage == 0
  expect kernel.start_cohort(2, 1001) fails Refusal { retry_time: none }
}

test "an urgent task waits while the oldest overdue task's stage is locked" {
  var kernel = kernel_with(marked_urgent(four_stages(2, max_cohort: 1), [2]), [3, 3])
  expect kernel.start_cohort(0, 0).stage == 3
  kernel.admit(2, 2, 1001)
  expect kernel.start_cohort(1, 1001) fails Refusal { .. }
}
