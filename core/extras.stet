// Counts the edges that the layers don't see, which are the loops, and all but one of each pair's
// parallel edges.

import bitset { BitSet }
import ./ends { SortedEnds }

pub type Extras {
  pub readonly counts: Map<SortedEnds, Size> = Map(),
  // The lower end of each pair that has ever had a count, which spares most calls a lookup.
  lower_ends: BitSet = BitSet.new(),
}
  claim every (low, _), count in @counts { count >= 1 and @lower_ends.has(low) }

pub fn Extras.new() -> Extras { Extras {} }

pub inline fn Extras.count(self, ends: SortedEnds) -> Size {
  claim result == (@counts.get(ends) else 0)

  if @lower_ends.has(ends.0) { @counts.get(ends) else 0 } else { 0 }
}

pub inline fn Extras.add(edit self, ends: SortedEnds) {
  @counts.get_or_insert(ends, 0) += 1
  @lower_ends.add(ends.0)
}

// Returns how many are left between those ends, or none if there was none to remove.
pub inline fn Extras.remove(edit self, ends: SortedEnds) -> Size? {
  if not @lower_ends.has(ends.0) { return none }
  edit count = @counts.get(ends) else return none
  count -= 1
  left = count
  if left == 0 { @counts.swap_remove(ends) }
  left
}
