import random

// Up to three blocks' worth, and often a number that ends at a block's edge.
fn any_count(edit rng: random.Rng) -> Int {
  if rng.chance(0.5) { rng.between(1, 3) * block_size / 2 } else { rng.between(1, 3 * block_size) }
}

fn numbered(number: Int) -> Task { Task { request: -number, stamp: number } }

test "popped queues agree with plain ones" (seed: Int) {
  var rng = random.new(seed), queues = Queues(20 * 3 * block_size), pushes = 0
  var model = List.filled(3, Deque<Task>())
  for _ in 0..20 {
    queue = QueueId(rng.below(3))
    is_push = rng.chance(0.5)
    for _ in 0..any_count(edit rng) {
      if is_push {
        queues.push(queue, numbered(pushes))
        model[queue].push_back(numbered(pushes))
        pushes += 1
      } else if model[queue].pop_front() is some(task) {
        expect queues.front(queue) == task and queues.pop(queue) == task
      }

      expect queues.is_empty(queue) == model[queue].is_empty()
    }
  }
}

test "a detached group keeps its tasks, while later ones come and go" (seed: Int) {
  var rng = random.new(seed), queues = Queues(20 * 3 * block_size), pushes = 0, detached = 0
  var groups = List<(GroupId, Int, Int)>()  // Each has the number of its next task, and its end.
  for step in 0..20 {
    for _ in 0..any_count(edit rng) {
      queues.push(0, numbered(pushes))
      pushes += 1
    }

    count = min(any_count(edit rng), pushes - detached)
    older = rng.between(0, count + 1)
    expect queues.count_before(0, count, detached + older) == min(older, count)
    queues.detach(0, count, GroupId(step))
    groups.push((GroupId(step), detached, detached + count))
    detached += count
    expect queues.is_empty(0) == (detached == pushes)

    var (group, number, end) = groups.swap_remove(rng.below(groups.size))
    for _ in 0..min(any_count(edit rng), end - number) {
      expect queues.read_next(group) == -number
      number += 1
    }

    expect queues.has_unread(group) == (number < end)
    groups.push((group, number, end))
  }
}

test "blocks are used again, so a short backlog touches few of them" {
  var queues = Queues(1)
  for number in 0..20 * block_size {
    queues.push(0, numbered(number))
    queues.push(1, queues.pop(0))
    queues.detach(1, 1, 0)
    expect queues.read_next(0) == -number
  }

  expect queues.pool.used <= queue_count + 2
}

// No proof says that the pool is large enough. Here four tasks of each queue keep four blocks.
test "the pool has room when each queue and each group straddles two blocks" {
  last = queue_count - 1
  var queues = Queues(4 * last + block_size)
  for queue in 0..last {
    for is_group in [true, false] {
      // These leave the next two tasks on either side of a block's edge.
      skipped = if is_group { block_size - 1 } else { 2 * block_size - 2 }
      for _ in 0..skipped {
        queues.push(QueueId(queue), Task {})
        queues.detach(QueueId(queue), 1, GroupId(last))
        _ = queues.read_next(GroupId(last))
      }

      for _ in 0..2 { queues.push(QueueId(queue), numbered(queue)) }
      if is_group { queues.detach(QueueId(queue), 2, GroupId(queue)) }
    }
  }

  expect queues.pool.used - queues.pool.free_count == 4 * last + 1
  for group in 0..last {
    for _ in 0..2 { expect queues.read_next(GroupId(group)) == -group }
  }
}

test "cleared queues are as good as new, even if a block was partly read" {
  var queues = Queues(2 * block_size)
  for _ in 0..2 {
    for number in 0..block_size + 5 { queues.push(0, numbered(number)) }
    queues.detach(0, block_size + 3, 0)
    for _ in 0..block_size + 3 { _ = queues.read_next(0) }
    queues.clear()
    expect queues.pool.blocks == Queues(2 * block_size).pool.blocks
    expect queues.is_empty(0) and queues.pool.used == queue_count and queues.pool.free_count == 0
  }
}

test "packing keeps the requests, their order and the newer stamps" (seed: Int) {
  var rng = random.new(seed), queues = Queues(20 * 6 * block_size)
  var pushes = 0, pops = 0, old_stamp = 0, last_stamp = -1
  for _ in 0..20 {
    for _ in 0..2 * any_count(edit rng) {
      queues.push(0, Task { request: -pushes, stamp: 3 * pushes })
      pushes += 1
    }

    old_stamp = rng.between(old_stamp, 3 * pushes)
    queues.pack(0, old_stamp)
    for _ in 0..min(rng.below(4) * any_count(edit rng), pushes - pops) {
      task = queues.pop(0)
      expect task.request == -pops and last_stamp < task.stamp <= 3 * pops
      expect 3 * pops < old_stamp or task.stamp == 3 * pops
      (pops, last_stamp) = (pops + 1, task.stamp)
    }

    expect queues.is_empty(0) == (pops == pushes)
  }
}

test "an old backlog takes half the blocks" {
  var queues = Queues(40 * block_size)
  for number in 0..40 * block_size {
    queues.push(0, numbered(number))
    if number % 100 == 0 { queues.pack(0, number) }
  }

  expect queues.pool.used <= queue_count + 22
}
