// First-in, first-out queues of tasks, which never allocate once they're made.
//
// A task is in at most one queue, so each task has one link that all the queues share. Memory goes
// by the tasks plus the queues, and yet any one queue can hold every task.
import ./service { Nanos }

pub type TaskId = u32
pub type QueueId = Size

// When a task joined its queue. Tickets count up across all the queues, so a lower one is older,
// even within a nanosecond.
pub data Stamp { ticket: Int, time: Nanos }

// `next` means nothing in a queue's last task, and `first` and `last` nothing in an empty queue.
type Link { next: TaskId = 0, queue: u32? = none, stamp: Stamp = Stamp { ticket: 0, time: 0 } }
type Queue { first: TaskId = 0, last: TaskId = 0, length: Size = 0 }

pub type Queues {
  links: List<Link>,
  queues: List<Queue>,
  next_stamp: Stamp = Stamp { ticket: 0, time: 0 },  // No later push can be older than this.
  members: ProofOnly<List<List<TaskId>>>,            // Each queue's tasks, from front to back.
}
  claim @members.size == @queues.size
  claim every queue in 0..@queues.size { is_chain(@links, @queues[queue], queue, @members[queue]) }
  claim every task, link in @links {
    if link.queue is some(queue) {
      queue < @members.size
        and is_older(link.stamp, @next_stamp)
        and any member in @members[queue] { member == task }
    }
  }
  // Even in different queues, one of any two tasks is the older.
  claim every a, first in @links {
    every b, second in @links {
      if a != b and first.queue is not none and second.queue is not none {
        is_older(first.stamp, second.stamp) or is_older(second.stamp, first.stamp)
      }
    }
  }

// Following the links from a queue's first task leads through its members, from oldest to newest.
spec fn is_chain(links: [Link], ends: Queue, queue: Int, members: [TaskId]) -> Bool {
  members.size == ends.length
    and (members.size == 0 or (members[0] == ends.first and members[members.size - 1] == ends.last))
    and (every task in members {
      task < links.size and links[task].queue is some(home) and home == queue
    })
    and (every i in 1..members.size { links[members[i - 1]].next == members[i] })
    and every j in 0..members.size {
      every i in 0..j { is_older(links[members[i]].stamp, links[members[j]].stamp) }
    }
}

pub spec fn is_older(a: Stamp, b: Stamp) -> Bool { a.ticket < b.ticket and a.time <= b.time }

pub spec fn Queues.task_count(self) -> Int { @links.size }
pub spec fn Queues.queue_count(self) -> Int { @queues.size }

// A queue's tasks, from front to back.
pub spec fn Queues.tasks_in(self, queue: Int) -> [TaskId] {
  if 0 <= queue < @members.size { @members[queue] } else { [] }
}

// How many tasks the first `count` queues hold.
pub spec fn Queues.tasks_below(self, count: Int) -> Int {
  if 0 <= count <= @queues.size { @queues[..count].sum(queue => queue.length) } else { 0 }
}

pub spec fn Queues.queue_of(self, task: Int) -> Int? {
  if 0 <= task < @links.size and @links[task].queue is some(queue) { Int(queue) } else { none }
}

// Whether only this task has moved since `before`.
pub spec fn Queues.differs_only_in(self, before: Queues, task: Int) -> Bool {
  @links.size == before.links.size
    and @queues.size == before.queues.size
    and every other in 0..@links.size {
      other == task
        or (@links[other].queue == before.links[other].queue
          and @links[other].stamp == before.links[other].stamp)
    }
}

pub fn Queues.new(task_count: Size, queue_count: Size) -> Queues {
  claim result.task_count() == task_count and result.queue_count() == queue_count
  claim every task: Int { result.queue_of(task) is none }

  Queues {
    links: List.filled(task_count, Link {}),
    queues: List.filled(queue_count, Queue {}),
    members: proof_only(range_list(0, queue_count).map(_ => List<TaskId>())),
  }
}

// The new queue is the last, and is empty. Only this and `new` allocate.
pub fn Queues.add_queue(edit self) {
  claim @links == old @links and @queues == old @queues + [Queue {}]
  claim @members == old @members + [List<TaskId>()]

  @queues.push(Queue {})
  @members = proof_only(@members + [List<TaskId>()])
}

pub fn Queues.length(self, queue: QueueId) -> Size { @queues[queue].length }

// Returns the task that has been in the queue longest.
pub fn Queues.front(self, queue: QueueId) -> TaskId {
  require @length(queue) > 0
  claim @queue_of(result) == queue
  claim every task: TaskId {
    if @queue_of(task) == queue and task != result { is_older(@stamp(result), @stamp(task)) }
  }

  @queues[queue].first
}

pub fn Queues.stamp(self, task: TaskId) -> Stamp { @links[task].stamp }

pub fn Queues.push(edit self, queue: QueueId, task: TaskId, now: Nanos) {
  require @links[task].queue is none, now >= @next_stamp.time
  claim never allocates
  claim @queue_of(task) == queue and @stamp(task).time == now and @differs_only_in(old self, task)
  claim @members[queue] == (old @members)[queue] + [task]
  claim every other in 0..@queues.size {
    other == queue or @members[other] == (old @members)[other]
  }

  @links[task] = Link { queue: u32(queue), stamp: Stamp { ..@next_stamp, time: now } }
  @next_stamp = Stamp { ticket: @next_stamp.ticket + 1, time: now }
  edit ends = @queues[queue]
  if ends.length == 0 { ends.first = task } else { @links[ends.last].next = task }
  ends.last = task
  ends.length += 1
  @members = proof_only(@members.with_item_at(queue, @members[queue] + [task]))
}

pub fn Queues.pop(edit self, queue: QueueId) -> TaskId {
  claim never allocates
  claim result == (old self).front(queue)
  claim @queue_of(result) is none and @differs_only_in(old self, result)
  claim @members[queue] == (old @members)[queue][1..]
  claim every other in 0..@queues.size {
    other == queue or @members[other] == (old @members)[other]
  }

  task = @front(queue)
  @queues[queue].first = @links[task].next
  @queues[queue].length -= 1
  @links[task].queue = none
  @members = proof_only(@members.with_item_at(queue, @members[queue][1..]))
  task
}

// Moves the first tasks of one queue to the back of another, and returns how many of them had
// joined before a given time.
pub fn Queues.move(
  edit self,
  from: QueueId,
  to: QueueId,
  count: Size,
  now: Nanos,
  count_before: Int,
) -> Size {
  require from != to, count <= @length(from), to < @queues.size
  spec group = (old @members)[from][..count]
  claim never allocates
  claim @has_moved(old self, from, to, count)
  claim result == group.count(task => (old @links)[task].stamp.time < count_before)

  var found = 0
  for moved in 0..count {
    invariant @has_moved(old self, from, to, moved)
    invariant found == group[..moved].count(task => (old @links)[task].stamp.time < count_before)

    task = @pop(from)
    found += Int(@stamp(task).time < count_before)
    @push(to, task, now)
  }

  found
}

spec fn Queues.has_moved(self, before: Queues, from: Int, to: Int, count: Int) -> Bool {
  @links.size == before.links.size
    and @queues.size == before.queues.size
    and 0 <= count <= before.tasks_in(from).size
    and @tasks_in(from) == before.tasks_in(from)[count..]
    and @tasks_in(to) == before.tasks_in(to) + before.tasks_in(from)[..count]
    and (every other in 0..@queues.size {
      other == from or other == to or @tasks_in(other) == before.tasks_in(other)
    })
    and (every task in 0..@links.size {
      (@queue_of(task) == before.queue_of(task) and @links[task].stamp == before.links[task].stamp)
        or (before.queue_of(task) == from and @queue_of(task) == to)
    })
    and every limit in 0..=@queues.size {
      @tasks_below(limit)
        == before.tasks_below(limit)
          - (if from < limit { count } else { 0 })
          + if to < limit { count } else { 0 }
    }
}
