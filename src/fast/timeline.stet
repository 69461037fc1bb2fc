// The times at which the busy cores are due to finish their tasks, in order.
//
// Every change moves all of them, a vector at a time. For a machine's worth of cores, that's
// quicker than a heap, whose branches can't be predicted.

// What `first` and `second` are when there aren't that many times.
pub const never_due = Int.max_value()

const lanes = 8
type Row = [Int; lanes]

// It has room for `2 + 8 * n` times, none of them negative. The first two are kept out of the rows,
// so that the next event doesn't have to wait for the vectors.
pub type Timeline<n> {
  pub readonly first: Int = never_due,
  pub readonly second: Int = never_due,
  rows: [Row; n],
}

pub fn Timeline.new<n>() -> Timeline<n> { Timeline { rows: [[never_due; lanes]; n] } }

pub fn capacity(row_count: Int) -> Int { 2 + lanes * row_count }

pub inline fn Timeline.insert<n>(edit self, due: Int) {
  later = max(@first, due)
  latest = max(@second, later)
  @first = min(@first, due)
  @second = min(@second, later)

  var before = [0; lanes]
  for at in 0..n {
    row = @rows[at]
    var merged = shift_up(before, row)
    for k in 0..lanes { merged[k] = min(row[k], max(merged[k], latest)) }
    @rows[at] = merged
    before = row
  }
}

pub inline fn Timeline.remove_first<n>(edit self) {
  @first = @second
  @second = @rows[0][0]
  for at in 0..n { @rows[at] = @shifted_down(at) }
}

pub inline fn Timeline.replace_first<n>(edit self, due: Int) {
  // This is a branch and not a `min`, so that the processor can start on the next event before it
  // knows how long this task will take.
  if due < @second {
    @first = due
    return
  }

  @first = @second
  @second = min(due, @rows[0][0])
  for at in 0..n {
    row = @rows[at]
    var merged = @shifted_down(at)
    for k in 0..lanes { merged[k] = min(merged[k], max(row[k], due)) }
    @rows[at] = merged
  }
}

// Returns what a row would hold if every time moved one place towards the front.
inline fn Timeline.shifted_down<n>(self, at: Int) -> Row {
  row = @rows[at]
  var next = [never_due; lanes], shifted = [0; lanes]
  if at + 1 < n { next = @rows[at + 1] }
  for k in 0..lanes {
    shifted[k] = if k < lanes - 1 { row[(k + 1) % lanes] } else { next[0] }
  }

  shifted
}

inline fn shift_up(before: Row, row: Row) -> Row {
  var shifted = [0; lanes]
  for k in 0..lanes {
    shifted[k] = if k > 0 { row[(k + lanes - 1) % lanes] } else { before[lanes - 1] }
  }

  shifted
}
