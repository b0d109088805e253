// Nodes, arcs, slots and blocks are stored in 32-bit words, whose top bit is often a flag. A node
// needs two arcs and about two slots, which is why there can't be many more nodes than this.
pub const max_nodes = 1_000_000_000

pub type NodeCount = Int where 0 <= it <= max_nodes

pub type Node = u32 where it < max_nodes

// A number that leaves the top bit free.
pub type Unflagged = u32 where it < 1 << 31
