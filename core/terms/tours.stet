// The terms that let a claim name a node's label.

part of tours

// What `label_of` returns, or none if it would panic.
pub spec fn Tours.label(self, node: u32) -> Label? {
  opaque

  @label_above(try @places.get(2 * node), 0)
}

spec fn Tours.label_above(self, above: Parent, height: Int) -> Label? {
  decreases max(256 - height, 0)

  if above >= label_flag { return above - label_flag }
  block = try @blocks.get(above)
  if block.height >= height { @label_above(block.parent, block.height + 1) } else { none }
}
