// A set of up to `64 * n` stages, a bit for each.
import masks

pub type StageSet<n> { words: [u64; n] }

pub fn StageSet.new<n>() -> StageSet<n> { StageSet { words: [0; n] } }

pub fn StageSet.of<n>(stage: u8) -> StageSet<n> {
  var set = StageSet.new<n>()
  set.words[stage / 64] = u64(1) << (stage % 64)
  set
}

// Returns the stages whose number in this table is over the limit.
pub inline fn StageSet.over<n>(numbers: [[u8; 64]; n], limit: u8) -> StageSet<n> {
  var words = [u64(0); n]
  for at in 0..n {
    row = numbers[at]
    words[at] = masks.bitmask_x64(k => row[k] > limit)
  }

  StageSet { words }
}

pub inline fn StageSet.is_empty<n>(self) -> Bool {
  var bits: u64 = 0
  for at in 0..n { bits |= @words[at] }
  bits == 0
}

pub inline fn StageSet.union<n>(self, other: StageSet<n>) -> StageSet<n> {
  @combine(other, (a, b) => a | b)
}

pub inline fn StageSet.intersection<n>(self, other: StageSet<n>) -> StageSet<n> {
  @combine(other, (a, b) => a & b)
}

pub inline fn StageSet.difference<n>(self, other: StageSet<n>) -> StageSet<n> {
  @combine(other, (a, b) => a & ~b)
}

// Returns this set if the test is true, and otherwise the other, without a branch.
pub inline fn StageSet.if_else<n>(self, test: Bool, other: StageSet<n>) -> StageSet<n> {
  @combine(other, (a, b) => select(test, a, b))
}

// Returns this set's lowest stage if the test is true, and otherwise the other's highest, again
// without a branch. The set that's chosen mustn't be empty.
pub inline fn StageSet.lowest_or_highest<n>(self, test: Bool, other: StageSet<n>) -> u8 {
  var lowest = 0, highest = 0
  for at in 0..n {
    back = n - 1 - at
    if n == 1 or @words[back] != 0 { lowest = 64 * back + @words[back].trailing_zeros() }
    word = other.words[at]
    if n == 1 or word != 0 { highest = 64 * at + ((word | 1).leading_zeros() ^ 63) }
  }

  u8(select(test, u64(lowest), u64(highest)))
}

pub inline fn StageSet.each_stage<n>(self, visit: fn(u8)) {
  for at in 0..n {
    var left = @words[at]
    while left != 0 {
      visit(u8(64 * at + masks.first_set_bit(left)))
      left = masks.clear_first_set_bit(left)
    }
  }
}

inline fn StageSet.combine<n>(self, other: StageSet<n>, f: fn(u64, u64) -> u64) -> StageSet<n> {
  var words = [u64(0); n]
  for at in 0..n { words[at] = f(@words[at], other.words[at]) }
  StageSet { words }
}

inline fn select(test: Bool, a: u64, b: u64) -> u64 { b ^ ((a ^ b) & (u64(0) -% u64(test))) }
