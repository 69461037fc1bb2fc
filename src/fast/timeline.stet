// The times at which the busy cores are due to finish their tasks, in order.
//
// Every change moves all of them, a vector at a time. For a machine's worth of cores, that's
// quicker than a heap, whose branches can't be predicted.

// What `first` and `second` are when there aren't that many times.
pub const never_due = Int.max_value()

const lanes = 8
type Row = [Int; lanes]

// It has room for `2 + 8 * n` times, none of them negative. The first two are kept out of the rows,
// so that the next event doesn't have to wait for the vectors.
pub type Timeline<n> {
  pub readonly first: Int = never_due,
  pub readonly second: Int = never_due,
  rows: [Row; n],
  pub readonly times: ProofOnly<List<Int>> = proof_only([]),  // All of them, from first to last.
}
  claim @times.size <= 2 + lanes * n
  claim every time in @times { 0 <= time < never_due }
  claim every j in 0..@times.size {
    every i in 0..j { @times[i] < @times[j] }
  }
  claim @first == time_at(@times, 0) and @second == time_at(@times, 1)
  claim holds_times(@rows, @times, 0, n)

pub spec fn time_at(times: [Int], at: Int) -> Int {
  if 0 <= at < times.size { times[at] } else { never_due }
}

// Whether these are the times from before, and one more.
pub spec fn is_one_more(times: [Int], before: [Int], due: Int) -> Bool {
  times.size == before.size + 1
    and time_at(times, 0) == min(time_at(before, 0), due)
    and times.has(due)
    and (every time in before { times.has(time) })
    and every time in times { time == due or before.has(time) }
}

// Whether some of the rows have their share of these times.
spec fn holds_times(rows: [Row], times: [Int], from: Int, to: Int) -> Bool {
  0 <= from and to <= rows.size and every at in from..to {
    every k in 0..lanes { rows[at][k] == time_at(times, 2 + lanes * at + k) }
  }
}

// Where a new time belongs among some that are in order.
spec fn place_for(times: [Int], due: Int) -> Int {
  claim 0 <= result <= times.size

  times.find_where(time => time > due) else times.size
}

spec fn with_time(times: [Int], due: Int) -> [Int] {
  opaque

  claim result.size == times.size + 1

  times[..place_for(times, due)] + [due] + times[place_for(times, due)..]
}

pub fn Timeline.new<n>() -> Timeline<n> {
  claim result.times == []

  Timeline { rows: [[never_due; lanes]; n] }
}

pub fn capacity(row_count: Int) -> Int { 2 + lanes * row_count }

pub inline fn Timeline.insert<n>(edit self, due: Int) {
  proved require 0 <= due < never_due, not @times.has(due), @times.size < 2 + lanes * n
  claim is_one_more(@times, old @times, due)

  spec after = with_time(@times, due)
  later = max(@first, due)
  latest = max(@second, later)
  @first = min(@first, due)
  @second = min(@second, later)

  var before = [0; lanes]
  for at in 0..n {
    invariant holds_times(@rows, after, 0, at) and holds_times(@rows, old @times, at, n)
    invariant before[lanes - 1] == if at == 0 { 0 } else { time_at(old @times, 1 + lanes * at) }

    row = @rows[at]
    var merged = shift_up(before, row)
    for k in 0..lanes { merged[k] = min(row[k], max(merged[k], latest)) }
    @rows[at] = merged
    before = row
  }

  @times = proof_only(after)
}

pub inline fn Timeline.remove_first<n>(edit self) {
  proved require @times.size > 0
  claim @times == (old @times)[1..]

  spec after = @times[1..]
  @first = @second
  @second = @rows[0][0]
  for at in 0..n {
    invariant holds_times(@rows, after, 0, at) and holds_times(@rows, old @times, at, n)

    @rows[at] = shifted_down(@rows, at)
  }

  @times = proof_only(after)
}

pub inline fn Timeline.replace_first<n>(edit self, due: Int) {
  proved require @times.size > 0, 0 <= due < never_due, not @times[1..].has(due)
  claim is_one_more(@times, (old @times)[1..], due)

  spec after = with_time(@times[1..], due)

  // This is a branch and not a `min`, so that the processor can start on the next event before it
  // knows how long this task will take.
  if due < @second {
    (@first, @times) = (due, proof_only(after))
    return
  }

  @first = @second
  @second = min(due, @rows[0][0])
  for at in 0..n {
    invariant holds_times(@rows, after, 0, at) and holds_times(@rows, old @times, at, n)

    row = @rows[at]
    var merged = shifted_down(@rows, at)
    for k in 0..lanes { merged[k] = min(merged[k], max(row[k], due)) }
    @rows[at] = merged
  }

  @times = proof_only(after)
}

// Returns what a row would hold if every time moved one place towards the front.
inline fn shifted_down<n>(rows: [Row; n], at: Int) -> Row {
  row = rows[at]
  var next = [never_due; lanes], shifted = [0; lanes]
  if at + 1 < n { next = rows[at + 1] }
  for k in 0..lanes {
    shifted[k] = if k < lanes - 1 { row[(k + 1) % lanes] } else { next[0] }
  }

  shifted
}

inline fn shift_up(before: Row, row: Row) -> Row {
  var shifted = [0; lanes]
  for k in 0..lanes {
    shifted[k] = if k > 0 { row[(k + lanes - 1) % lanes] } else { before[lanes - 1] }
  }

  shifted
}
