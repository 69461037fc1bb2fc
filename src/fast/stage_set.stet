// A set of up to `64 * n` stages, a bit for each.
import masks

pub type StageSet<n> { words: [u64; n] }

pub spec fn StageSet.has<n>(self, stage: Int) -> Bool {
  opaque

  0 <= stage < 64 * n and is_set(@words[stage / 64], stage % 64)
}

spec fn is_set(word: u64, bit: Int) -> Bool { 0 <= bit < 64 and (word >> bit) & 1 == 1 }

pub fn StageSet.new<n>() -> StageSet<n> {
  claim every stage: Int { not result.has(stage) }

  StageSet { words: [0; n] }
}

pub fn StageSet.of<n>(stage: u8) -> StageSet<n> {
  claim every other: Int { result.has(other) == (other == stage) }

  var set = StageSet.new<n>()
  set.words[stage / 64] = u64(1) << (stage % 64)
  set
}

// Returns the stages whose number in this table is over the limit.
pub inline fn StageSet.over<n>(numbers: [[u8; 64]; n], limit: u8) -> StageSet<n> {
  var words = [u64(0); n]
  for at in 0..n {
    row = numbers[at]
    words[at] = masks.bitmask_x64(k => row[k] > limit)
  }

  StageSet { words }
}

pub inline fn StageSet.is_empty<n>(self) -> Bool {
  claim if result {
    every stage: Int { not @has(stage) }
  } else {
    any stage in 0..64 * n { @has(stage) }
  }

  var bits: u64 = 0
  for at in 0..n { bits |= @words[at] }

  bits == 0
}

pub inline fn StageSet.union<n>(self, other: StageSet<n>) -> StageSet<n> {
  claim every stage: Int { result.has(stage) == (@has(stage) or other.has(stage)) }

  @combine(other, (a, b) => a | b)
}

pub inline fn StageSet.intersection<n>(self, other: StageSet<n>) -> StageSet<n> {
  claim every stage: Int { result.has(stage) == (@has(stage) and other.has(stage)) }

  @combine(other, (a, b) => a & b)
}

pub inline fn StageSet.difference<n>(self, other: StageSet<n>) -> StageSet<n> {
  claim every stage: Int { result.has(stage) == (@has(stage) and not other.has(stage)) }

  @combine(other, (a, b) => a & ~b)
}

// Returns this set if the test is true, and otherwise the other, without a branch.
pub inline fn StageSet.if_else<n>(self, test: Bool, other: StageSet<n>) -> StageSet<n> {
  claim result == if test { self } else { other }

  @combine(other, (a, b) => select(test, a, b))
}

// Returns this set's lowest stage if the test is true, and otherwise the other's highest, again
// without a branch. The set that's chosen mustn't be empty.
pub inline fn StageSet.lowest_or_highest<n>(self, test: Bool, other: StageSet<n>) -> u8 {
  claim if test { @is_empty() or @has(result) } else { other.is_empty() or other.has(result) }

  var lowest = 0, highest = 0
  for at in 0..n {
    invariant @has(lowest) or every done in n - at..n { @words[done] == 0 }
    invariant other.has(highest) or every done in 0..at { other.words[done] == 0 }

    back = n - 1 - at
    if n == 1 or @words[back] != 0 { lowest = 64 * back + @words[back].trailing_zeros() }
    word = other.words[at]
    if n == 1 or word != 0 { highest = 64 * at + ((word | 1).leading_zeros() ^ 63) }
  }

  u8(select(test, u64(lowest), u64(highest)))
}

pub inline fn StageSet.each_stage<n>(self, visit: fn(u8)) {
  for at in 0..n {
    var left = @words[at]
    while left != 0 {
      visit(u8(64 * at + masks.first_set_bit(left)))
      left = masks.clear_first_set_bit(left)
    }
  }
}

// Returns a stage with the lowest rank, and that rank, or else `start` if none is below its own.
pub inline fn StageSet.least<n>(self, start: (u8, Int), rank_of: fn(u8) -> Int) -> (u8, Int) {
  claim result == start or (@has(result.0) and rank_of(result.0) == result.1 and result.1 < start.1)
  claim every stage: u8 {
    if @has(stage) { result.1 <= rank_of(stage) }
  }

  var best = start
  for at in 0..n {
    invariant best == start or (@has(best.0) and rank_of(best.0) == best.1 and best.1 < start.1)
    invariant every stage: u8 {
      if @has(stage) and stage < 64 * at { best.1 <= rank_of(stage) }
    }

    var left = @words[at]
    while left != 0 {
      invariant best == start or (@has(best.0) and rank_of(best.0) == best.1 and best.1 < start.1)
      invariant every bit in 0..64 {
        if is_set(left, bit) { is_set(@words[at], bit) }
      }

      invariant every stage: u8 {
        if @has(stage) and stage < 64 * at + 64 and not is_set(left, stage - 64 * at) {
          best.1 <= rank_of(stage)
        }
      }

      stage = u8(64 * at + masks.first_set_bit(left))
      rank = rank_of(stage)
      if rank < best.1 { best = (stage, rank) }
      left = masks.clear_first_set_bit(left)
    }
  }

  best
}

inline fn StageSet.combine<n>(self, other: StageSet<n>, f: fn(u64, u64) -> u64) -> StageSet<n> {
  var words = [u64(0); n]
  for at in 0..n { words[at] = f(@words[at], other.words[at]) }
  StageSet { words }
}

inline fn select(test: Bool, a: u64, b: u64) -> u64 {
  claim result == if test { a } else { b }

  b ^ ((a ^ b) & (u64(0) -% u64(test)))
}
