import random

fn check_against_sorted_list<n>(seed: Int) {
  var rng = random.new(seed), timeline = Timeline.new<n>(), model = List<Int>()
  for step in 0..300 {
    // It fills up in the first half, and empties in the second.
    due = rng.below(50)
    if model.is_empty()
        or (model.size < capacity(n) and rng.chance(if step < 150 { 0.7 } else { 0.1 })) {
      timeline.insert(due)
      model.push(due)
    } else if rng.chance(0.5) {
      timeline.replace_first(due)
      model[0] = due
    } else {
      timeline.remove_first()
      model.remove(0)
    }

    model.sort()
    expect timeline.first == (model.get(0) else never_due)
    expect timeline.second == (model.get(1) else never_due)
  }
}

test "a timeline agrees with a sorted list" (seed: Int) {
  check_against_sorted_list<1>(seed)
  check_against_sorted_list<4>(seed)
}
