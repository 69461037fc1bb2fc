// First-in, first-out queues of tasks, which never allocate once they're made.
//
// A task is in at most one queue, so each task has one link that all the queues share. Memory goes
// by the tasks plus the queues, and yet any one queue can hold every task.
import ./service { Nanos }

pub type TaskId = u32
pub type QueueId = Size

// When a task joined its queue. Tickets count up across all the queues, so a lower one is older,
// even within a nanosecond.
pub data Stamp { ticket: Int, time: Nanos }

// `next` means nothing in a queue's last task, and `first` and `last` nothing in an empty queue.
type Link { next: TaskId = 0, queue: u32? = none, stamp: Stamp = Stamp { ticket: 0, time: 0 } }
type Queue { first: TaskId = 0, last: TaskId = 0, length: Size = 0 }

pub type Queues { links: List<Link>, queues: List<Queue>, next_ticket: Int = 0 }

pub fn Queues.new(task_count: Size, queue_count: Size) -> Queues {
  Queues { links: List.filled(task_count, Link {}), queues: List.filled(queue_count, Queue {}) }
}

pub fn Queues.length(self, queue: QueueId) -> Size { @queues[queue].length }

// Returns the task that has been in the queue longest.
pub fn Queues.front(self, queue: QueueId) -> TaskId {
  require @length(queue) > 0

  @queues[queue].first
}

pub fn Queues.stamp(self, task: TaskId) -> Stamp { @links[task].stamp }

pub fn Queues.push(edit self, queue: QueueId, task: TaskId, now: Nanos) {
  require @links[task].queue is none
  claim never allocates

  @links[task] = Link { queue: u32(queue), stamp: Stamp { ticket: @next_ticket, time: now } }
  @next_ticket += 1
  edit ends = @queues[queue]
  if ends.length == 0 { ends.first = task } else { @links[ends.last].next = task }
  ends.last = task
  ends.length += 1
}

pub fn Queues.pop(edit self, queue: QueueId) -> TaskId {
  claim never allocates

  task = @front(queue)
  @queues[queue].first = @links[task].next
  @queues[queue].length -= 1
  @links[task].queue = none
  task
}
