import ./samples { four_stages }

// Admits a request for each path at time 0, numbered in order.
fn kernel_with(service: Service, paths: [PathId]) -> Kernel {
  var kernel = Kernel(service, 20)
  for task, path in paths { kernel.admit(TaskId(task), path, 0) }
  kernel
}

// Runs cohorts on core 0 until none is left, and returns each one's stage and tasks.
fn Kernel.drain(edit self, now: Nanos) -> List<(StageId, List<TaskId>)> {
  var cohorts = List<(StageId, List<TaskId>)>()
  while @start_cohort(0, now) is some(cohort) {
    cohorts.push((cohort.stage, List.filled_by(cohort.size, _ => @finish_task(0, now).task)))
  }

  cohorts
}

test "round robin runs a request for one stage, and sends it to the back of the line" {
  var kernel = kernel_with(four_stages(1), [4, 2, 0])
  expect kernel.drain(0) == [(0, [0]), (2, [1]), (0, [2]), (3, [0]), (0, [0])]
}

test "a request ends with the last stage of its path" {
  var kernel = kernel_with(four_stages(1), [4])
  for ends_request in [false, false, true] {
    expect kernel.start_cohort(0, 0) is not none
    expect kernel.finish_task(0, 0) == Finished { task: 0, ends_request }
  }

  expect kernel.start_cohort(0, 0) is none
}

test "a second core passes over an exclusive stage until the first has left it" {
  var kernel = kernel_with(four_stages(3), [3, 3, 0])
  expect kernel.start_cohort(0, 0)?.stage == 3
  expect kernel.start_cohort(1, 0)?.stage == 0
  expect kernel.start_cohort(2, 0) is none
  _ = kernel.finish_task(0, 0)
  expect kernel.start_cohort(2, 0)?.stage == 3
  expect kernel.current_task(2) == 1
}
