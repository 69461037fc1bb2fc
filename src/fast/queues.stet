// First-in, first-out queues of tasks, in blocks from one pool, which never allocate once made.
//
// The pool has room for every request at once, but the block that was freed last is used first. So
// only as much of it is ever touched as the longest backlog needs.

// A queue's tasks are in the order of their stamps.
pub data Task { request: Int = 0, stamp: Int = 0 }

pub type QueueId = u8
pub const queue_count = 256

// A group is some tasks that were detached from a queue, and are still to be read.
pub type GroupId = u8

// A position in the pool.
type Cursor = Int

const block_size = 256

// `next` is the next block of the same queue, or the next free one. `reads` goes round to 0 when
// `read_next` has read all of the block's tasks. A packed block has the next block's requests in
// place of its stamps.
type Block { next: u32 = 0, reads: u8 = 0, is_packed: Bool = false }

// No block from `used` on has been touched yet.
type Pool {
  blocks: List<Block>,
  used: Size = 0,
  first_free: u32 = 0,
  free_count: Size = 0,
  is_taken: ProofOnly<List<Bool>>,
  freed: ProofOnly<List<Size>> = proof_only([]),  // The last was freed most recently.
}
  claim @used <= @blocks.size and @is_taken.size == @blocks.size and @freed.size == @free_count
  claim every id, block in @blocks {
    if @is_taken[id] { id < @used } else { block.reads == 0 and not block.is_packed }
  }
  claim every block in @freed { block < @used and not @is_taken[block] }
  claim every j in 0..@freed.size {
    every i in 0..j { @freed[i] != @freed[j] }
  }
  claim @free_count == 0 or @first_free == @freed[@free_count - 1]
  claim every i in 1..@freed.size { @blocks[@freed[i]].next == @freed[i - 1] }

// A queue is emptied either by `pop`, or by `detach` and `read_next`, and never by both.
pub type Queues {
  tasks: List<Task>,
  heads: [Cursor; queue_count] = first_cursors(),
  tails: [Cursor; queue_count] = first_cursors(),
  next_reads: [Cursor; queue_count] = [0; queue_count],  // This and the next are for each group.
  unread: [Int; queue_count] = [0; queue_count],
  pool: Pool,
  last_packed: u32? = none,
}

// There's room for this many tasks, with up to `queue_count` detached groups that are partly read.
pub fn Queues.new(task_count: Size) -> Queues {
  // Each queue and each group can leave a block partly empty at both of its ends.
  block_count = task_count / block_size + 4 * queue_count + 1
  Queues {
    tasks: List.filled(block_count * block_size, Task {}),
    pool: Pool {
      blocks: List.filled(block_count, Block {}),
      used: queue_count,
      is_taken: proof_only(first_blocks(block_count)),
    },
  }
}

// Each queue starts in the block with its number.
fn first_cursors() -> [Cursor; queue_count] {
  claim every queue in 0..queue_count { result[queue] == queue * block_size }

  var cursors = [0; queue_count]
  for queue in 0..queue_count { cursors[queue] = start_of(queue) }
  cursors
}

spec fn first_blocks(count: Int) -> [Bool] {
  range_list(0, count).map(block => block < queue_count)
}

// Empties every queue, and touches no more of the pool than has been used.
pub fn Queues.clear(edit self) {
  @pool.clear()
  (@heads, @tails) = (first_cursors(), first_cursors())
  (@unread, @last_packed) = ([0; queue_count], none)
}

pub inline fn Queues.is_empty(self, queue: QueueId) -> Bool { @heads[queue] == @tails[queue] }

// Returns the oldest task of a queue that isn't empty.
pub inline fn Queues.front(self, queue: QueueId) -> Task { @tasks[@heads[queue]] }

pub inline fn Queues.push(edit self, queue: QueueId, task: Task) {
  at = @tails[queue]
  @tasks[at] = task
  @tails[queue] = at + 1
  if (at + 1) % block_size == 0 {
    block = @pool.take_block()
    @pool.blocks[at / block_size].next = u32(block)
    @tails[queue] = start_of(block)
  }
}

// Removes the oldest task of a queue that isn't empty.
pub inline fn Queues.pop(edit self, queue: QueueId) -> Task {
  at = @heads[queue]
  task = @tasks[at]
  if (at + 1) % block_size == 0 { @leave_block(queue) } else { @heads[queue] = at + 1 }

  task
}

// Halves the memory of a long queue's tasks whose stamps are below `old_stamp`, by forgetting the
// stamps. `pop` then makes up ones that are in the same order, and no higher. It's only for one
// queue.
pub fn Queues.pack(edit self, queue: QueueId, old_stamp: Int) {
  tail_block = @tails[queue] / block_size
  var before = Int(@last_packed else u32(@heads[queue] / block_size))
  while before != tail_block {
    first = @pool.blocks[before].next
    if first == tail_block { return }
    second = @pool.blocks[first].next
    if second == tail_block or @tasks[start_of(second) + block_size - 1].stamp >= old_stamp {
      return
    }

    for at in 0..block_size {
      @tasks[start_of(first) + at].stamp = @tasks[start_of(second) + at].request
    }

    @pool.blocks[first] = Block { next: @pool.blocks[second].next, is_packed: true }
    @pool.free(second)
    @last_packed = first
    before = first
  }
}

// Removes a queue's oldest task, which is the last in its block. That block is freed, or else takes
// half of the next one's tasks if they're packed.
fn Queues.leave_block(edit self, queue: QueueId) {
  (block, last_stamp) = (@heads[queue] / block_size, @tasks[@heads[queue]].stamp)
  first = @pool.blocks[block].next
  @heads[queue] = start_of(first)
  if not @pool.blocks[first].is_packed {
    @pool.free(block)
    return
  }

  for at in 0..block_size {
    stamp = last_stamp + 1 + at
    @tasks[start_of(block) + at] = Task {
      request: @tasks[start_of(first) + at].stamp,
      stamp: stamp + block_size,
    }

    @tasks[start_of(first) + at].stamp = stamp
  }

  @pool.blocks[block].next = @pool.blocks[first].next
  @pool.blocks[first] = Block { next: u32(block) }
  if @last_packed == first { @last_packed = none }
}

// Makes an empty group of the first tasks of a queue, which has to have that many. They stay in
// place until `read_next` has read them.
pub inline fn Queues.detach(edit self, queue: QueueId, count: Int, group: GroupId) {
  at = @heads[queue]
  end = at + count
  @heads[queue] = end
  if (end ^ at) >= block_size {
    var block = at / block_size
    for _ in at / block_size..end / block_size { block = @pool.blocks[block].next }
    @heads[queue] = start_of(block) + end % block_size
  }

  (@next_reads[group], @unread[group]) = (at, count)
}

pub inline fn Queues.has_unread(self, group: GroupId) -> Bool { @unread[group] > 0 }

// Removes the first task of a group that has one, and returns its request.
pub inline fn Queues.read_next(edit self, group: GroupId) -> Int {
  at = @next_reads[group]
  request = @tasks[at].request
  @next_reads[group] = @pool.after(at)
  @unread[group] -= 1
  edit reads = @pool.blocks[at / block_size].reads
  reads = reads +% 1
  if reads == 0 { @pool.free(at / block_size) }

  request
}

// Returns how many of a queue's first `count` tasks have a lower stamp than this.
pub fn Queues.count_before(self, queue: QueueId, count: Int, stamp: Int) -> Int {
  var at = @heads[queue]
  for found in 0..count {
    if @tasks[at].stamp >= stamp { return found }
    at = @pool.after(at)
  }

  count
}

// Leaves only the queues' first blocks taken.
fn Pool.clear(edit self) {
  proved require @blocks.size >= queue_count
  claim @blocks.size == old @blocks.size and @is_taken == first_blocks(@blocks.size)
  claim every block in @blocks { block.reads == 0 and not block.is_packed }

  @blocks[..@used].fill(Block {})
  (@used, @free_count) = (queue_count, 0)
  (@is_taken, @freed) = (proof_only(first_blocks(@blocks.size)), proof_only([]))
}

inline fn Pool.take_block(edit self) -> Size {
  // A block that's in use is never given out again.
  claim result < @blocks.size and not (old @is_taken)[result]
  claim @is_taken == (old @is_taken).with_item_at(result, true) and @blocks == old @blocks

  if @free_count == 0 {
    if @used == @blocks.size { panic("the pool has room for every request") }
    @is_taken = proof_only(@is_taken.with_item_at(@used, true))
    @used += 1
    return @used - 1
  }

  block = @first_free
  @first_free = @blocks[block].next
  @free_count -= 1
  @is_taken = proof_only(@is_taken.with_item_at(block, true))
  @freed = proof_only(@freed[..@free_count])
  block
}

inline fn Pool.free(edit self, block: Int) {
  proved require 0 <= block < @blocks.size and @is_taken[block]
  proved require @blocks[block].reads == 0 and not @blocks[block].is_packed
  claim @is_taken == (old @is_taken).with_item_at(block, false) and @blocks.size == old @blocks.size
  claim every other in 0..@blocks.size { other == block or @blocks[other] == (old @blocks)[other] }

  @blocks[block].next = @first_free
  @first_free = u32(block)
  @free_count += 1
  @is_taken = proof_only(@is_taken.with_item_at(block, false))
  @freed = proof_only(@freed + [Size(block)])
}

inline fn start_of(block: Int) -> Cursor { block * block_size }

inline fn Pool.after(self, at: Cursor) -> Cursor {
  if (at + 1) % block_size != 0 { return at + 1 }
  start_of(@blocks[at / block_size].next)
}
