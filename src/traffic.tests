import ./service_file

fn three_to_one() -> Service {
  service_file.parse("""
    machine cores=1 cache=1K line=64 miss=1ns
    cohort max=1 wait=1us
    stage only code=1K work=1us
    path common weight=3 only
    path rare only
    """)
}

test "requests arrive in order, at the rate, in proportion to their weights" {
  arrivals = generate(three_to_one(), 1000.0, 20_000, seed: 1)
  expect arrivals.map(arrival => arrival.time).is_sorted()
  expect 19_600 <= arrivals[19_999].time / 1_000_000 <= 20_400
  expect 14_800 <= arrivals.count(arrival => arrival.path == 0) <= 15_200

  // Of exponential gaps, 1 in e is longer than the mean.
  gaps = List.filled_by(19_999, i => arrivals[i + 1].time - arrivals[i].time)
  expect 7150 <= gaps.count(gap => gap > 1_000_000) <= 7550
}

test "a seed repeats its requests, and another rate only changes their pace" (seed: Int) {
  slow = generate(three_to_one(), 1000.0, 20, seed)
  expect generate(three_to_one(), 2000.0, 20, seed)
    == slow.map(arrival => Arrival { ..arrival, time: arrival.time / 2 })
  expect generate(three_to_one(), 1000.0, 20, seed ^ 1) != slow
}

test "a rate so low that the clock would overflow is refused" {
  expect generate(three_to_one(), 1e-300, 1, seed: 1) fails TooLong {}
}
