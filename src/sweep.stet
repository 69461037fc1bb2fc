// A core's way through the stages: forward to the last, back to the first, and so on, like a lift.
// Turning round at the ends brings a core back to the code that it ran most recently.
import ./service { StageId }

pub data Sweep { stage: StageId = 0, is_forward: Bool = true }

// Returns how many other stages the sweep comes to before it reaches this one.
pub fn Sweep.distance_to(self, stage: StageId, stage_count: Size) -> Size {
  require @stage < stage_count, stage < stage_count

  if @is_forward {
    if stage >= @stage { stage - @stage } else { stage_count - 1 - stage }
  } else {
    if stage <= @stage { @stage - stage } else { stage }
  }
}

pub fn Sweep.move_to(edit self, stage: StageId) {
  if stage != @stage { @is_forward = stage > @stage }
  @stage = stage
}

test "a sweep finishes its direction before it turns round" {
  var sweep = Sweep {}
  sweep.move_to(2)
  expect [0, 1, 2, 3, 4].map(stage => sweep.distance_to(stage, 5)) == [4, 3, 0, 1, 2]
  sweep.move_to(4)
  sweep.move_to(2)
  sweep.move_to(2)
  expect [0, 1, 2, 3, 4].map(stage => sweep.distance_to(stage, 5)) == [2, 1, 0, 3, 4]
}
