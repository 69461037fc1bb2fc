// First-in, first-out queues of tasks, in blocks from one pool, which never allocate once made.
//
// The pool has room for every request at once, but the block that was freed last is used first. So
// only as much of it is ever touched as the longest backlog needs.
part queue_terms

// A queue's tasks are in the order of their stamps.
pub data Task { request: Int = 0, stamp: Int = 0 }

pub type QueueId = u8
pub const queue_count = 256

// A group is some tasks that were detached from a queue, and are still to be read.
pub type GroupId = u8

// A position in the pool.
type Cursor = Int

const block_size = 256

// `next` is the next block of the same queue, or the next free one. `reads` goes round to 0 when
// `read_next` has read all of the block's tasks. A packed block has the next block's requests in
// place of its stamps.
type Block { next: u32 = 0, reads: u8 = 0, is_packed: Bool = false }

// No block from `used` on has been touched yet.
type Pool {
  blocks: List<Block>,
  used: Size = 0,
  first_free: u32 = 0,
  free_count: Size = 0,
  is_taken: ProofOnly<List<Bool>>,
  freed: ProofOnly<List<Size>> = proof_only([]),  // The last was freed most recently.
}
  claim @used <= @blocks.size and @is_taken.size == @blocks.size and @freed.size == @free_count
  claim every id, block in @blocks {
    if @is_taken[id] { id < @used } else { block.reads == 0 and not block.is_packed }
  }
  claim every block in @freed { block < @used and not @is_taken[block] }
  claim every j in 0..@freed.size {
    every i in 0..j { @freed[i] != @freed[j] }
  }
  claim @free_count == 0 or @first_free == @freed[@free_count - 1]
  claim every i in 1..@freed.size { @blocks[@freed[i]].next == @freed[i - 1] }

// The first few queues are emptied by `detach` and `read_next`, and the rest by `pop`. One of those
// may be packed.
pub data Usage { detached_below: Int = 0, packed: Int = -1 }

pub type Queues {
  tasks: List<Task>,
  heads: [Cursor; queue_count],
  tails: [Cursor; queue_count],
  next_reads: [Cursor; queue_count] = [0; queue_count],  // This and the next are for each group.
  unread: [Int; queue_count] = [0; queue_count],
  pool: Pool,
  last_packed: u32? = none,

  pub readonly usage: ProofOnly<Usage> = proof_only(Usage {}),

  // The tasks of each queue and of each group, from first to last.
  pub readonly members: ProofOnly<List<List<Task>>> = proof_only(no_tasks()),
  pub readonly groups: ProofOnly<List<List<Task>>> = proof_only(no_tasks()),
  layout: ProofOnly<Layout>,
}
  claim @members.size == queue_count and @groups.size == queue_count
  claim @has_sizes()
  claim @has_sound_ends()
  claim @has_sound_groups()
  claim @has_sound_links()
  claim @has_sound_reads()
  claim @has_sound_packing()
  claim every at in 0..@tasks.size { @holds_task(at) }
  claim every method except [clear] { @usage == old @usage }

// How many tasks the queues and the groups have, in all and for one request.
pub spec fn Queues.task_count(self) -> Int {
  opaque

  claim result >= 0

  @members.sum(tasks => tasks.size) + @groups.sum(tasks => tasks.size)
}

pub spec fn Queues.copies(self, request: Int) -> Int {
  opaque

  claim 0 <= result <= @task_count()

  @members.sum(tasks => copies_in(tasks, request)) + @groups.sum(tasks => copies_in(tasks, request))
}

spec fn copies_in(tasks: [Task], request: Int) -> Int {
  claim 0 <= result <= tasks.size

  tasks.count(task => task.request == request)
}

// Whether they have what they had before, and this many more tasks for one request.
pub spec fn Queues.has_gained(self, before: Queues, count: Int, request: Int) -> Bool {
  @usage == before.usage and @task_count() == before.task_count() + count and every other: Int {
    @copies(other) == before.copies(other) + if other == request { count } else { 0 }
  }
}

// There's room for this many tasks, with up to `queue_count` detached groups that are partly read.
pub fn Queues.new(task_count: Size) -> Queues {
  // Each queue and each group can leave a block partly empty at both of its ends.
  block_count = task_count / block_size + 4 * queue_count + 1
  Queues {
    heads: first_cursors(),
    tails: first_cursors(),
    tasks: List.filled(block_count * block_size, Task {}),
    pool: Pool {
      blocks: List.filled(block_count, Block {}),
      used: queue_count,
      is_taken: proof_only(first_blocks(block_count)),
    },
    layout: proof_only(empty_layout(block_count)),
  }
}

// Each queue starts in the block with its number.
fn first_cursors() -> [Cursor; queue_count] {
  claim every queue in 0..queue_count { result[queue] == queue * block_size }

  var cursors = [0; queue_count]
  for queue in 0..queue_count { cursors[queue] = start_of(queue) }
  cursors
}

spec fn first_blocks(count: Int) -> [Bool] {
  range_list(0, count).map(block => block < queue_count)
}

// Empties every queue, and touches no more of the pool than has been used.
pub fn Queues.clear(edit self, usage: Usage = Usage {}) {
  claim @usage == usage and @members == no_tasks() and @groups == no_tasks()
  claim @task_count() == 0

  @pool.clear()
  (@heads, @tails) = (first_cursors(), first_cursors())
  (@unread, @last_packed) = ([0; queue_count], none)
  (@usage, @layout) = (proof_only(usage), proof_only(empty_layout(@pool.blocks.size)))
  (@members, @groups) = (proof_only(no_tasks()), proof_only(no_tasks()))
}

pub inline fn Queues.is_empty(self, queue: QueueId) -> Bool {
  claim result == (@members[queue].size == 0)

  @heads[queue] == @tails[queue]
}

// Returns the oldest task of a queue that isn't empty.
pub inline fn Queues.front(self, queue: QueueId) -> Task {
  claim if @members[queue].size > 0 and queue != @usage.packed { result == @members[queue][0] }

  @tasks[@heads[queue]]
}

pub inline fn Queues.push(edit self, queue: QueueId, task: Task) {
  claim @members == (old @members).with_item_at(queue, (old @members)[queue] + [task])
  claim @groups == old @groups and @has_gained(old self, 1, task.request)

  @members = proof_only(@members.with_item_at(queue, @members[queue] + [task]))
  @layout = proof_only(@layout.with_task(queue, task))
  at = @tails[queue]
  @tasks[at] = task
  @tails[queue] = at + 1
  if (at + 1) % block_size == 0 {
    block = @pool.take_block()
    @pool.blocks[at / block_size].next = u32(block)
    @tails[queue] = start_of(block)
    @layout = proof_only(@layout.with_home(block, new_home(queue, @layout.logs[queue].size)))
  }
}

// Removes the oldest task of a queue that isn't empty.
pub inline fn Queues.pop(edit self, queue: QueueId) -> Task {
  proved require @members[queue].size > 0 and queue >= @usage.detached_below
  claim result.request == (old @members)[queue][0].request
  claim queue == @usage.packed or result == (old @members)[queue][0]
  claim @members == (old @members).with_item_at(queue, (old @members)[queue][1..])
  claim @groups == old @groups and @has_gained(old self, -1, result.request)

  at = @heads[queue]
  task = @tasks[at]
  if (at + 1) % block_size == 0 {
    @leave_block(queue)
  } else {
    @heads[queue] = at + 1
    @members = proof_only(@members.with_item_at(queue, @members[queue][1..]))
    @layout = proof_only(@layout.without_first(queue, 1))
  }

  task
}

// Halves the memory of a long queue's tasks whose stamps are below `old_stamp`, by forgetting the
// stamps. `pop` then makes up ones that are in the same order, and no higher. It's only for one
// queue.
pub fn Queues.pack(edit self, queue: QueueId, old_stamp: Int) {
  proved require queue == @usage.packed and queue >= @usage.detached_below
  claim never allocates
  claim @members == old @members and @groups == old @groups and @has_gained(old self, 0, 0)

  tail_block = @tails[queue] / block_size
  var before = Int(@last_packed else u32(@heads[queue] / block_size))
  while before != tail_block {
    invariant before == (@last_packed else @heads[queue] / block_size)

    first = @pool.blocks[before].next
    if first == tail_block { return }
    second = @pool.blocks[first].next
    if second == tail_block or @tasks[start_of(second) + block_size - 1].stamp >= old_stamp {
      return
    }

    pack_block(edit @tasks, first, second)
    @pool.blocks[first] = Block { next: @pool.blocks[second].next, is_packed: true }
    @pool.free(second)
    @last_packed = first
    before = first
  }
}

// Puts the second block's requests in place of the first one's stamps.
inline fn pack_block(edit tasks: [Task], first: Size, second: Size) {
  proved require (first + 1) * block_size <= tasks.size, (second + 1) * block_size <= tasks.size
  claim every at in 0..tasks.size {
    tasks[at].request == (old tasks)[at].request
      and tasks[at].stamp
        == if at / block_size == first {
          (old tasks)[second * block_size + at % block_size].request
        } else {
          (old tasks)[at].stamp
        }
  }

  for at in 0..block_size {
    tasks[start_of(first) + at].stamp = tasks[start_of(second) + at].request
  }
}

// Undoes that, and makes up stamps that follow this one.
inline fn unpack_block(edit tasks: [Task], first: Size, second: Size, last_stamp: Int) {
  proved require first != second,
    (first + 1) * block_size <= tasks.size,
    (second + 1) * block_size <= tasks.size
  claim is_unpacked(tasks, old tasks, first, second, block_size)

  for at in 0..block_size {
    stamp = last_stamp + 1 + at
    tasks[start_of(second) + at] = Task {
      request: tasks[start_of(first) + at].stamp,
      stamp: stamp + block_size,
    }

    tasks[start_of(first) + at].stamp = stamp
  }
}

// Removes a queue's oldest task, which is the last in its block. That block is freed, or else takes
// half of the next one's tasks if they're packed.
fn Queues.leave_block(edit self, queue: QueueId) {
  proved require @members[queue].size > 0 and queue >= @usage.detached_below
  proved require (@heads[queue] + 1) % block_size == 0
  claim @members == (old @members).with_item_at(queue, (old @members)[queue][1..])
  claim @groups == old @groups

  @members = proof_only(@members.with_item_at(queue, @members[queue][1..]))
  @layout = proof_only(@layout.without_first(queue, 1))
  (block, last_stamp) = (@heads[queue] / block_size, @tasks[@heads[queue]].stamp)
  first = @pool.blocks[block].next
  @heads[queue] = start_of(first)
  if not @pool.blocks[first].is_packed {
    @pool.free(block)
    return
  }

  unpack_block(edit @tasks, first, block, last_stamp)
  @layout =
    proof_only(@layout.with_home(block, new_home(queue, @layout.fronts[queue] + block_size)))
  @pool.blocks[block].next = @pool.blocks[first].next
  @pool.blocks[first] = Block { next: u32(block) }
  if @last_packed == first { @last_packed = none }
}

// Makes an empty group of the first tasks of a queue, which has to have that many. They stay in
// place until `read_next` has read them.
pub inline fn Queues.detach(edit self, queue: QueueId, count: Int, group: GroupId) {
  proved require queue < @usage.detached_below,
    0 <= count <= @members[queue].size,
    @groups[group].size == 0
  claim @groups == (old @groups).with_item_at(group, (old @members)[queue][..count])
  claim @members == (old @members).with_item_at(queue, (old @members)[queue][count..])
  claim @has_gained(old self, 0, 0)

  spec from = @layout.fronts[queue]
  spec (taken, left) = (@members[queue][..count], @members[queue][count..])
  prove every request: Int {
    copies_in(@members[queue], request) == copies_in(taken, request) + copies_in(left, request)
  }

  at = @heads[queue]
  var end = at + count
  if (end ^ at) >= block_size {
    var block = at / block_size
    for passed in at / block_size..end / block_size {
      invariant @is_home(block, queue, from + passed * block_size - at)

      block = @pool.blocks[block].next
    }

    end = start_of(block) + end % block_size
  }

  prove @points_to(end, queue, from + count)
  (@heads[queue], @next_reads[group], @unread[group]) = (end, at, count)
  @groups = proof_only(@groups.with_item_at(group, taken))
  @members = proof_only(@members.with_item_at(queue, left))
  @layout = proof_only(
    @layout.without_first(queue, count).with_span(group, Span { queue, from, to: from + count })
  )
}

pub inline fn Queues.has_unread(self, group: GroupId) -> Bool {
  claim result == (@groups[group].size > 0)

  @unread[group] > 0
}

// Removes the first task of a group that has one, and returns its request.
pub inline fn Queues.read_next(edit self, group: GroupId) -> Int {
  proved require @groups[group].size > 0
  claim result == (old @groups)[group][0].request
  claim @groups == (old @groups).with_item_at(group, (old @groups)[group][1..])
  claim @members == old @members and @has_gained(old self, -1, result)

  at = @next_reads[group]
  spec (span, home) = (@layout.spans[group], @layout.homes[at / block_size])
  prove @layout.is_needed(span.queue, span.from) and not home.is_read[at % block_size]
  @groups = proof_only(@groups.with_item_at(group, @groups[group][1..]))
  @layout = proof_only(@layout.after_read(group, at))

  // If this read fills the block's count, nothing needs any of its tasks, and it can be freed.
  spec is_read = @layout.homes[at / block_size].is_read
  prove is_read.count_of(true) == @pool.blocks[at / block_size].reads + 1
  prove every place in 0..block_size {
    if is_read[place] { not @layout.is_needed(span.queue, home.base + place) }
  }

  prove if is_read.count_of(true) == block_size {
    every number in home.base..home.base + block_size { not @layout.is_needed(span.queue, number) }
  } by {
    prove every place in 0..block_size { is_read[place] }
  }

  request = @tasks[at].request
  @next_reads[group] = @pool.after(at)
  @unread[group] -= 1
  edit reads = @pool.blocks[at / block_size].reads
  reads = reads +% 1
  if reads == 0 {
    prove every other, left in @layout.spans {
      if left.from < left.to {
        @layout.is_needed(left.queue, left.from)
          and @next_reads[other] / block_size != at / block_size
      }
    }

    @pool.free(at / block_size)
  }

  request
}

// Returns how many of a queue's first `count` tasks have a lower stamp than this.
pub fn Queues.count_before(self, queue: QueueId, count: Int, stamp: Int) -> Int {
  var at = @heads[queue]
  for found in 0..count {
    if @tasks[at].stamp >= stamp { return found }
    at = @pool.after(at)
  }

  count
}

// Leaves only the queues' first blocks taken.
fn Pool.clear(edit self) {
  proved require @blocks.size >= queue_count
  claim @blocks.size == old @blocks.size and @is_taken == first_blocks(@blocks.size)
  claim every block in @blocks { block.reads == 0 and not block.is_packed }

  @blocks[..@used].fill(Block {})
  (@used, @free_count) = (queue_count, 0)
  (@is_taken, @freed) = (proof_only(first_blocks(@blocks.size)), proof_only([]))
}

inline fn Pool.take_block(edit self) -> Size {
  // A block that's in use is never given out again.
  claim result < @blocks.size and not (old @is_taken)[result]
  claim @is_taken == (old @is_taken).with_item_at(result, true) and @blocks == old @blocks

  if @free_count == 0 {
    if @used == @blocks.size { panic("the pool has room for every request") }
    @is_taken = proof_only(@is_taken.with_item_at(@used, true))
    @used += 1
    return @used - 1
  }

  block = @first_free
  @first_free = @blocks[block].next
  @free_count -= 1
  @is_taken = proof_only(@is_taken.with_item_at(block, true))
  @freed = proof_only(@freed[..@free_count])
  block
}

inline fn Pool.free(edit self, block: Int) {
  proved require 0 <= block < @blocks.size and @is_taken[block]
  proved require @blocks[block].reads == 0 and not @blocks[block].is_packed
  claim @is_taken == (old @is_taken).with_item_at(block, false) and @blocks.size == old @blocks.size
  claim every other in 0..@blocks.size { other == block or @blocks[other] == (old @blocks)[other] }

  @blocks[block].next = @first_free
  @first_free = u32(block)
  @free_count += 1
  @is_taken = proof_only(@is_taken.with_item_at(block, false))
  @freed = proof_only(@freed + [Size(block)])
}

inline fn start_of(block: Int) -> Cursor { block * block_size }

inline fn Pool.after(self, at: Cursor) -> Cursor {
  if (at + 1) % block_size != 0 { return at + 1 }
  start_of(@blocks[at / block_size].next)
}
