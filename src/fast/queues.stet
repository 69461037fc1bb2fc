// First-in, first-out queues of tasks, in blocks from one pool, which never allocate once made.
//
// The pool has room for every request at once, but the block that was freed last is used first. So
// only as much of it is ever touched as the longest backlog needs.
import hint

// A queue's tasks are in the order of their stamps.
pub data Task { request: Int = 0, stamp: Int = 0 }

pub type QueueId = u8
pub const queue_count = 256

// A position in the pool.
pub type Cursor = Int

const block_size = 256

// `next` is the next block of the same queue, or the next free one. `reads` goes round to 0 when
// `read_at` has read all of the block's tasks.
type Block { next: u32 = 0, reads: u8 = 0 }

// No block from `used` on has been touched yet.
type Pool { blocks: List<Block>, used: Size = 0, first_free: u32 = 0, free_count: Size = 0 }

// A queue is emptied either by `pop`, or by `detach` and `read_at`, and never by both.
pub type Queues {
  tasks: List<Task>,
  heads: [Cursor; queue_count] = [0; queue_count],
  tails: [Cursor; queue_count] = [0; queue_count],
  pool: Pool,
}

// There's room for this many tasks, with up to `queue_count` detached groups that are partly read.
pub fn Queues.new(task_count: Size) -> Queues {
  // Each queue and each group can leave a block partly empty at both of its ends.
  block_count = task_count / block_size + 4 * queue_count + 1
  var queues = Queues {
    tasks: List.filled(block_count * block_size, Task {}),
    pool: Pool { blocks: List.filled(block_count, Block {}) },
  }

  queues.clear()
  queues
}

// Empties every queue, and touches no more of the pool than has been used.
pub fn Queues.clear(edit self) {
  @pool.blocks[..@pool.used].fill(Block {})
  (@pool.used, @pool.free_count) = (0, 0)
  for queue in 0..queue_count {
    @heads[queue] = @pool.take_block() * block_size
    @tails[queue] = @heads[queue]
  }
}

pub inline fn Queues.is_empty(self, queue: QueueId) -> Bool { @heads[queue] == @tails[queue] }

// Returns the oldest task of a queue that isn't empty.
pub inline fn Queues.front(self, queue: QueueId) -> Task { @tasks[@heads[queue]] }

pub inline fn Queues.push(edit self, queue: QueueId, task: Task) {
  at = @tails[queue]
  @tasks[at] = task
  @tails[queue] = at + 1
  if (at + 1) % block_size == 0 {
    hint.cold_path()
    block = @pool.take_block()
    @pool.blocks[at / block_size].next = u32(block)
    @tails[queue] = block * block_size
  }
}

// Removes the oldest task of a queue that isn't empty.
pub inline fn Queues.pop(edit self, queue: QueueId) -> Task {
  at = @heads[queue]
  task = @tasks[at]
  @heads[queue] = at + 1
  if (at + 1) % block_size == 0 {
    hint.cold_path()
    @heads[queue] = @pool.start_of_next(at)
    @pool.free(at / block_size)
  }

  task
}

// Takes a group of tasks off the front of a queue, which has to have that many, and returns where
// the first is. They stay in place until `read_at` has read each of them once.
pub inline fn Queues.detach(edit self, queue: QueueId, count: Int) -> Cursor {
  at = @heads[queue]
  end = at + count
  @heads[queue] = end
  if (end ^ at) >= block_size {
    hint.cold_path()
    var block = at / block_size
    for _ in at / block_size..end / block_size { block = @pool.blocks[block].next }
    @heads[queue] = block * block_size + end % block_size
  }

  at
}

// Returns a detached task's request, and where the next of its group is.
pub inline fn Queues.read_at(edit self, at: Cursor) -> (Int, Cursor) {
  request = @tasks[at].request
  next = @pool.after(at)
  edit reads = @pool.blocks[at / block_size].reads
  reads = reads +% 1
  if reads == 0 {
    hint.cold_path()
    @pool.free(at / block_size)
  }

  (request, next)
}

// Returns how many of a queue's first `count` tasks have a lower stamp than this.
pub fn Queues.count_before(self, queue: QueueId, count: Int, stamp: Int) -> Int {
  hint.no_inline()
  var at = @heads[queue]
  for found in 0..count {
    if @tasks[at].stamp >= stamp { return found }
    at = @pool.after(at)
  }

  count
}

inline fn Pool.take_block(edit self) -> Size {
  if @free_count == 0 {
    @used += 1
    return @used - 1
  }

  block = @first_free
  @first_free = @blocks[block].next
  @free_count -= 1
  block
}

inline fn Pool.free(edit self, block: Int) {
  @blocks[block].next = @first_free
  @first_free = u32(block)
  @free_count += 1
}

inline fn Pool.start_of_next(self, at: Cursor) -> Cursor {
  Int(@blocks[at / block_size].next) * block_size
}

inline fn Pool.after(self, at: Cursor) -> Cursor {
  if (at + 1) % block_size != 0 { return at + 1 }
  hint.cold_path()
  @start_of_next(at)
}
