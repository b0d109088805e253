// Sets of nodes, for claims. Two nodes are joined by a path exactly when each set that no edge
// leaves has both or neither, and saying it that way spares most proofs an induction.

part terms/node_sets

pub type NodeSet = SpecSet<u32>
