// Every core's instruction cache. This is the model of ../cache.stet, with no list to search.
//
// A stage's *room* is the cache's capacity, less the code of the other stages that have run since
// it did. As much of its code as fits in that room is still in the cache.

const lanes = 32
type Row = [u16; lanes]

// Each core has the rooms of `32 * n` stages. They start at 0, as an empty cache holds nothing.
pub type Caches<n> { capacity: u16, rooms: [[Row; n]; 256] }

pub fn Caches.new<n>(capacity: u16) -> Caches<n> {
  Caches { capacity, rooms: [[[0; lanes]; n]; 256] }
}

pub fn stage_capacity(row_count: Int) -> Int { lanes * row_count }

// Runs a stage's code once, and returns how many of its lines were in the cache. `kept` is the size
// of its code, or the capacity if that's less.
pub inline fn Caches.run<n>(edit self, core: u8, stage: u8, kept: u16) -> u16 {
  claim result <= kept

  edit rows = @rooms[core]
  room = rows[Int(stage / lanes)][Int(stage % lanes)]

  // Those with more room ran after this stage last did, so it hasn't been charged to them yet.
  for at in 0..n {
    var row = rows[at]
    for k in 0..lanes {
      left = if row[k] > room { row[k].saturating_sub(kept) } else { row[k] }
      row[k] = if u16(at * lanes + k) == u16(stage) { @capacity } else { left }
    }

    rows[at] = row
  }

  min(room, kept)
}
