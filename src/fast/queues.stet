// First-in, first-out queues of tasks, in blocks from one pool, which never allocate once made.
//
// The pool has room for every request at once, but the block that was freed last is used first. So
// only as much of it is ever touched as the longest backlog needs.

// A queue's tasks are in the order of their stamps.
pub data Task { request: Int = 0, stamp: Int = 0 }

pub type QueueId = u8
pub const queue_count = 256

// A position in the pool.
pub type Cursor = Int

const block_size = 256

// `next` is the next block of the same queue, or the next free one. `reads` goes round to 0 when
// `read_at` has read all of the block's tasks. A packed block has the next block's requests in
// place of its stamps.
type Block { next: u32 = 0, reads: u8 = 0, is_packed: Bool = false }

// No block from `used` on has been touched yet.
type Pool { blocks: List<Block>, used: Size = 0, first_free: u32 = 0, free_count: Size = 0 }

// A queue is emptied either by `pop`, or by `detach` and `read_at`, and never by both.
pub type Queues {
  tasks: List<Task>,
  heads: [Cursor; queue_count] = [0; queue_count],
  tails: [Cursor; queue_count] = [0; queue_count],
  pool: Pool,
  last_packed: u32? = none,
}

// There's room for this many tasks, with up to `queue_count` detached groups that are partly read.
pub fn Queues.new(task_count: Size) -> Queues {
  // Each queue and each group can leave a block partly empty at both of its ends.
  block_count = task_count / block_size + 4 * queue_count + 1
  var queues = Queues {
    tasks: List.filled(block_count * block_size, Task {}),
    pool: Pool { blocks: List.filled(block_count, Block {}) },
  }

  queues.clear()
  queues
}

// Empties every queue, and touches no more of the pool than has been used.
pub fn Queues.clear(edit self) {
  @pool.blocks[..@pool.used].fill(Block {})
  (@pool.used, @pool.free_count, @last_packed) = (0, 0, none)
  for queue in 0..queue_count {
    @heads[queue] = start_of(@pool.take_block())
    @tails[queue] = @heads[queue]
  }
}

pub inline fn Queues.is_empty(self, queue: QueueId) -> Bool { @heads[queue] == @tails[queue] }

// Returns the oldest task of a queue that isn't empty.
pub inline fn Queues.front(self, queue: QueueId) -> Task { @tasks[@heads[queue]] }

pub inline fn Queues.push(edit self, queue: QueueId, task: Task) {
  at = @tails[queue]
  @tasks[at] = task
  @tails[queue] = at + 1
  if (at + 1) % block_size == 0 {
    block = @pool.take_block()
    @pool.blocks[at / block_size].next = u32(block)
    @tails[queue] = start_of(block)
  }
}

// Removes the oldest task of a queue that isn't empty.
pub inline fn Queues.pop(edit self, queue: QueueId) -> Task {
  at = @heads[queue]
  task = @tasks[at]
  @heads[queue] = at + 1
  if (at + 1) % block_size == 0 { @heads[queue] = @leave_block(at / block_size, task.stamp) }

  task
}

// Halves the memory of a long queue's tasks whose stamps are below `old_stamp`, by forgetting the
// stamps. `pop` then makes up ones that are in the same order, and no higher. It's only for one
// queue.
pub fn Queues.pack(edit self, queue: QueueId, old_stamp: Int) {
  tail_block = @tails[queue] / block_size
  var before = Int(@last_packed else u32(@heads[queue] / block_size))
  while before != tail_block {
    first = @pool.blocks[before].next
    if first == tail_block { return }
    second = @pool.blocks[first].next
    if second == tail_block or @tasks[start_of(second) + block_size - 1].stamp >= old_stamp {
      return
    }

    for at in 0..block_size {
      @tasks[start_of(first) + at].stamp = @tasks[start_of(second) + at].request
    }

    @pool.blocks[first] = Block { next: @pool.blocks[second].next, is_packed: true }
    @pool.free(second)
    @last_packed = first
    before = first
  }
}

// Frees a block whose last task had this stamp, and returns the start of the next, unpacked.
fn Queues.leave_block(edit self, block: Int, last_stamp: Int) -> Cursor {
  first = @pool.blocks[block].next
  if not @pool.blocks[first].is_packed {
    @pool.free(block)
    return start_of(first)
  }

  for at in 0..block_size {
    stamp = last_stamp + 1 + at
    @tasks[start_of(block) + at] = Task {
      request: @tasks[start_of(first) + at].stamp,
      stamp: stamp + block_size,
    }

    @tasks[start_of(first) + at].stamp = stamp
  }

  @pool.blocks[block].next = @pool.blocks[first].next
  @pool.blocks[first] = Block { next: u32(block) }
  if @last_packed == first { @last_packed = none }
  start_of(first)
}

// Takes a group of tasks off the front of a queue, which has to have that many, and returns where
// the first is. They stay in place until `read_at` has read each of them once.
pub inline fn Queues.detach(edit self, queue: QueueId, count: Int) -> Cursor {
  at = @heads[queue]
  end = at + count
  @heads[queue] = end
  if (end ^ at) >= block_size {
    var block = at / block_size
    for _ in at / block_size..end / block_size { block = @pool.blocks[block].next }
    @heads[queue] = start_of(block) + end % block_size
  }

  at
}

// Returns a detached task's request, and where the next of its group is.
pub inline fn Queues.read_at(edit self, at: Cursor) -> (Int, Cursor) {
  request = @tasks[at].request
  next = @pool.after(at)
  edit reads = @pool.blocks[at / block_size].reads
  reads = reads +% 1
  if reads == 0 { @pool.free(at / block_size) }

  (request, next)
}

// Returns how many of a queue's first `count` tasks have a lower stamp than this.
pub fn Queues.count_before(self, queue: QueueId, count: Int, stamp: Int) -> Int {
  var at = @heads[queue]
  for found in 0..count {
    if @tasks[at].stamp >= stamp { return found }
    at = @pool.after(at)
  }

  count
}

inline fn Pool.take_block(edit self) -> Size {
  if @free_count == 0 {
    @used += 1
    return @used - 1
  }

  block = @first_free
  @first_free = @blocks[block].next
  @free_count -= 1
  block
}

inline fn Pool.free(edit self, block: Int) {
  @blocks[block].next = @first_free
  @first_free = u32(block)
  @free_count += 1
}

inline fn start_of(block: Int) -> Cursor { block * block_size }

inline fn Pool.after(self, at: Cursor) -> Cursor {
  if (at + 1) % block_size != 0 { return at + 1 }
  start_of(@blocks[at / block_size].next)
}
