// A tally of a run's delays, whose size doesn't go by the number of requests.
//
// The report prints a time to a tenth of a microsecond, a millisecond or a second, so delays that
// print the same can share a counter. A delay that's exactly halfway between two tenths could round
// either way as a float, so it has a counter to itself.
import sorted
import ./service { Nanos }

// Each of the three units has two counters for each tenth, up to 1,000.
const slots_per_unit = 20_002
const first_micro_slot = 1000
const first_milli_slot = first_micro_slot + slots_per_unit
const first_second_slot = first_milli_slot + slots_per_unit
const slot_count = first_second_slot + slots_per_unit

// Delays of 1,000 seconds or more have no counters, and are kept whole.
const first_uncounted = 1_000_000_000_000

pub type Delays {
  pub readonly count: Size = 0,
  pub readonly total: i128 = 0,
  pub readonly longest: Nanos = 0,
  counters: List<u32>,
  uncounted: List<Nanos> = [],
}

pub fn Delays.new() -> Delays { Delays { counters: List.filled(slot_count, 0) } }

pub fn Delays.of(delays: [Nanos]) -> Delays {
  var tally = Delays()
  for delay in delays { tally.add(delay) }
  tally
}

pub inline fn Delays.add(edit self, delay: Nanos) {
  @count += 1
  @total += delay
  @longest = max(@longest, delay)
  if delay < first_uncounted { @counters[slot_of(delay)] += 1 } else { @uncounted.push(delay) }
}

// Returns a time that prints the same as the least delay that this percentage don't exceed.
pub fn Delays.percentile(self, percent: Int) -> Nanos {
  require @count > 0, 1 <= percent <= 100

  rank = (@count * percent).ceil_div(100) - 1
  var shorter = @count - @uncounted.size
  if rank >= shorter {
    var rest = copy @uncounted
    sorted.select_nth(edit rest, rank - shorter, (a, b) => a < b)
    return rest[rank - shorter]
  }

  for slot in reverse 0..=slot_of(min(@longest, first_uncounted - 1)) {
    shorter -= @counters[slot]
    if shorter <= rank { return delay_in(slot) }
  }

  panic("every delay is in a counter or kept whole")
}

inline fn slot_of(delay: Nanos) -> Size {
  if delay < 1000 { return delay }
  if delay < 1_000_000 { return first_micro_slot + slot_in_unit(delay, 100) }
  if delay < 1_000_000_000 { return first_milli_slot + slot_in_unit(delay, 100_000) }
  first_second_slot + slot_in_unit(delay, 100_000_000)
}

// An even slot is for a halfway point, and the next is for what lies between that and the next one.
inline fn slot_in_unit(delay: Nanos, tenth: Int) -> Size {
  rounded_up = delay + tenth / 2
  2 * (rounded_up / tenth) + Int(rounded_up % tenth != 0)
}

fn delay_in(slot: Size) -> Nanos {
  if slot < first_micro_slot { return slot }
  tenth = 100 * Int(1000).pow((slot - first_micro_slot) / slots_per_unit)
  in_unit = (slot - first_micro_slot) % slots_per_unit
  in_unit / 2 * tenth - if in_unit % 2 == 0 { tenth / 2 } else { 0 }
}
