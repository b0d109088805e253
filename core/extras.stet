// Counts the edges that the layers don't see, which are the loops, and all but one of each pair's
// parallel edges.

import bitset { BitSet }
import ./ends { SortedEnds }

pub type Extras {
  pub readonly counts: Map<SortedEnds, Size> = Map(),
  // The lower end of each pair that has ever had a count, which spares most calls a lookup.
  lower_ends: BitSet = BitSet.new(),
}
  claim every (low, _), count in @counts { count >= 1 and @lower_ends.has(low) }

pub fn Extras.new() -> Extras { Extras {} }

pub inline fn Extras.count(self, ends: SortedEnds) -> Size {
  claim result == (@counts.get(ends) else 0)

  if @lower_ends.has(ends.0) { @counts.get(ends) else 0 } else { 0 }
}

pub inline fn Extras.add(edit self, ends: SortedEnds) {
  @counts.get_or_insert(ends, 0) += 1
  @lower_ends.add(ends.0)
}

// Removes one of a pair's edges, if it has any here, and returns how many it had.
pub inline fn Extras.remove_one(edit self, ends: SortedEnds) -> Size {
  if not @lower_ends.has(ends.0) { return 0 }
  edit count = @counts.get(ends) else return 0
  count_before = count
  if count == 1 { @counts.swap_remove(ends) } else { count -= 1 }
  count_before
}
