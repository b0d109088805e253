// The terms that let a claim make a set of nodes.

part of node_sets

pub spec fn nodes_where(is_in: fn(u32) -> Bool) -> NodeSet {
  opaque

  claim every node: u32 { result.has(node) == is_in(node) }

  all_nodes().filter(is_in)
}

spec fn all_nodes() -> NodeSet {
  opaque

  claim every node: u32 { result.has(node) }

  nodes = range_list(0, 1 << 32).map(node => u32(node))
  prove every node: u32 { nodes[node] == node and nodes.has(node) }
  SpecSet.of(nodes)
}
