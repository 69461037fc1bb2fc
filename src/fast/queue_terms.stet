// How the queues' tasks are laid out in the pool's blocks. None of this is compiled.
//
// The tasks that a queue has ever had are numbered from 0, and each block that's in use is home to
// a run of those numbers.
part of queues

spec data Layout {
  logs: List<List<Task>>,  // For each queue, every task that it has had.
  fronts: List<Int>,       // For each queue, the number of its first task.
  spans: List<Span>,       // For each group.
  homes: List<Home>,       // For each block.
}

spec data Span { queue: Int, from: Int, to: Int }
spec data Home { queue: Int, base: Int, is_read: List<Bool> }

spec fn new_home(queue: Int, base: Int) -> Home {
  claim result.queue == queue and result.base == base and result.is_read.size == block_size
  claim result.is_read.count_of(true) == 0 and every is_read in result.is_read { not is_read }

  Home { queue, base, is_read: range_list(0, block_size).map(_ => false) }
}

pub spec fn no_tasks() -> [List<Task>] {
  claim result.size == queue_count and every tasks in result { tasks.size == 0 }

  range_list(0, queue_count).map(_ => List<Task>())
}

spec fn empty_layout(block_count: Int) -> Layout {
  require block_count >= 0
  claim result.homes.size == block_count
    and every block, home in result.homes { home == new_home(block, 0) }

  Layout {
    logs: no_tasks(),
    fronts: range_list(0, queue_count).map(_ => 0),
    spans: range_list(0, queue_count).map(_ => Span { queue: 0, from: 0, to: 0 }),
    homes: range_list(0, block_count).map(block => new_home(block, 0)),
  }
}

spec fn Layout.with_task(self, queue: Int, task: Task) -> Layout {
  require 0 <= queue < @logs.size

  Layout { ..self, logs: @logs.with_item_at(queue, @logs[queue] + [task]) }
}

spec fn Layout.with_home(self, block: Int, home: Home) -> Layout {
  require 0 <= block < @homes.size

  Layout { ..self, homes: @homes.with_item_at(block, home) }
}

spec fn Layout.with_span(self, group: Int, span: Span) -> Layout {
  require 0 <= group < @spans.size

  Layout { ..self, spans: @spans.with_item_at(group, span) }
}

spec fn Layout.without_first(self, queue: Int, count: Int) -> Layout {
  require 0 <= queue < @fronts.size

  Layout { ..self, fronts: @fronts.with_item_at(queue, @fronts[queue] + count) }
}

spec fn Layout.after_read(self, group: Int, at: Int) -> Layout {
  require 0 <= group < @spans.size, 0 <= at, at / block_size < @homes.size
  require @homes[at / block_size].is_read.size == block_size

  (span, home) = (@spans[group], @homes[at / block_size])
  @with_span(group, Span { ..span, from: span.from + 1 }).with_home(at / block_size, Home {
    ..home,
    is_read: home.is_read.with_item_at(at % block_size, true),
  })
}

// Whether a task is still to be popped or read, or is yet to come.
spec fn Layout.is_needed(self, queue: Int, number: Int) -> Bool {
  (0 <= queue < @fronts.size and number >= @fronts[queue])
    or any span in @spans { span.queue == queue and span.from <= number < span.to }
}

spec fn Queues.has_sizes(self) -> Bool {
  @tasks.size == block_size * @pool.blocks.size
    and queue_count <= @pool.blocks.size
    and @pool.is_taken.size == @pool.blocks.size
    and @layout.homes.size == @pool.blocks.size
    and @layout.logs.size == queue_count
    and @layout.fronts.size == queue_count
    and @layout.spans.size == queue_count
    and @members.size == queue_count
    and @groups.size == queue_count
}

// Whether a block is in use, and is home to a queue's tasks from this number on.
spec fn Queues.is_home(self, block: Int, queue: Int, base: Int) -> Bool {
  require @has_sizes()

  0 <= block < @pool.blocks.size
    and @pool.is_taken[block]
    and @layout.homes[block].queue == queue
    and @layout.homes[block].base == base
}

spec fn Queues.points_to(self, at: Int, queue: Int, number: Int) -> Bool {
  require @has_sizes()

  0 <= at
    and @is_home(at / block_size, queue, number - at % block_size)
    and not @pool.blocks[at / block_size].is_packed
}

// The number that follows a block's last task.
spec fn Queues.end_of(self, block: Int) -> Int {
  require @has_sizes(), 0 <= block < @pool.blocks.size

  @layout.homes[block].base
    + if @pool.blocks[block].is_packed { 2 * block_size } else { block_size }
}

spec fn Queues.has_sound_ends(self) -> Bool {
  require @has_sizes()

  every queue in 0..queue_count {
    (log, front) = (@layout.logs[queue], @layout.fronts[queue])
    0 <= front <= log.size
      and @members[queue] == log[front..]
      and @points_to(@heads[queue], queue, front)
      and @points_to(@tails[queue], queue, log.size)
  }
}

spec fn Queues.has_sound_groups(self) -> Bool {
  require @has_sizes()

  (every group, span in @layout.spans {
    @unread[group] == span.to - span.from
      and @groups[group].size == @unread[group]
      and if span.from < span.to {
        0 <= span.queue < min(@usage.detached_below, queue_count)
          and 0 <= span.from
          and span.to <= @layout.fronts[span.queue] <= @layout.logs[span.queue].size
          and @groups[group] == @layout.logs[span.queue][span.from..span.to]
          and @points_to(@next_reads[group], span.queue, span.from)
      } else {
        true
      }
  })
    and every a, first in @layout.spans {
      every b, second in @layout.spans {
        if a != b
            and first.queue == second.queue
            and first.from < first.to
            and second.from < second.to {
          first.to <= second.from or second.to <= first.from
        }
      }
    }
}

// Each block leads on to the next for as long as that's needed, and no two share a task.
spec fn Queues.has_sound_links(self) -> Bool {
  require @has_sizes()

  (every block, home in @layout.homes {
    if @pool.is_taken[block] {
      0 <= home.queue < queue_count
        and 0 <= home.base <= @layout.logs[home.queue].size
        and (home.queue < @usage.detached_below or @layout.fronts[home.queue] < @end_of(block))
        and (@end_of(block) > @layout.logs[home.queue].size
          or not @layout.is_needed(home.queue, @end_of(block))
          or @is_home(@pool.blocks[block].next, home.queue, @end_of(block)))
    }
  })
    and every a, first in @layout.homes {
      every b, second in @layout.homes {
        if a != b and @pool.is_taken[a] and @pool.is_taken[b] and first.queue == second.queue {
          @end_of(a) <= second.base or @end_of(b) <= first.base
        }
      }
    }
}

// A block counts just those of its tasks that nothing needs any more.
spec fn Queues.has_sound_reads(self) -> Bool {
  require @has_sizes()

  every block, home in @layout.homes {
    if @pool.is_taken[block] {
      home.is_read.size == block_size
        and @pool.blocks[block].reads == home.is_read.count_of(true)
        and (home.queue < @usage.detached_below or @pool.blocks[block].reads == 0)
        and every at, is_read in home.is_read {
          if is_read { not @layout.is_needed(home.queue, home.base + at) }
        }
    }
  }
}

spec fn Queues.has_sound_packing(self) -> Bool {
  require @has_sizes()

  (@last_packed is not some(last)
      or (last < @pool.blocks.size and @pool.is_taken[last] and @pool.blocks[last].is_packed))
    and every block, home in @layout.homes {
      if @pool.is_taken[block] and @pool.blocks[block].is_packed {
        0 <= home.queue < queue_count
          and home.queue == @usage.packed
          and home.queue >= @usage.detached_below
          and @layout.fronts[home.queue] < home.base
          and @end_of(block) <= @layout.logs[home.queue].size
          and @last_packed is some(last)
          and last < @pool.blocks.size
          and home.base <= @layout.homes[last].base
      }
    }
}

// Whether a place in the pool holds what was pushed there.
spec fn Queues.holds_task(self, at: Int) -> Bool {
  require @has_sizes(), 0 <= at < @tasks.size

  home = @layout.homes[at / block_size]
  number = home.base + at % block_size
  if not @pool.is_taken[at / block_size] { return true }
  if not (0 <= home.queue < queue_count and 0 <= home.base) { return false }
  log = @layout.logs[home.queue]
  if number >= log.size { return true }
  @tasks[at].request == log[number].request
    and if @pool.blocks[at / block_size].is_packed {
      number + block_size < log.size and @tasks[at].stamp == log[number + block_size].request
    } else {
      home.queue == @usage.packed or @tasks[at].stamp == log[number].stamp
    }
}

// Whether the first few of a packed block's second requests are in a block of their own again.
spec fn is_unpacked(tasks: [Task], before: [Task], first: Int, second: Int, count: Int) -> Bool {
  tasks.size == before.size and 0 <= first < tasks.size / block_size and every at in 0..tasks.size {
    (block, place) = (at / block_size, at % block_size)
    if block == second and place < count {
      tasks[at].request == before[first * block_size + place].stamp
    } else if block == first and place < count {
      tasks[at].request == before[at].request
    } else {
      tasks[at] == before[at]
    }
  }
}
