// Chooses a number without a branch, for conditions that a processor can't predict.
pub inline fn pick(condition: Bool, if_true: u32, if_false: u32) -> u32 {
  claim result == if condition { if_true } else { if_false }

  if_false ^ ((if_true ^ if_false) * u32(condition))
}

expect pick(true, 5, 9) == 5 and pick(false, 5, 9) == 9
