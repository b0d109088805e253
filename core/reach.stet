// Which nodes a set of edges leads to, for claims about a graph that has one edge fewer.

part terms/reach, proofs/reach

import ./ends { SortedEnds, sorted }
import ./node_sets { NodeSet, nodes_where }

pub type EdgeSet = SpecSet<SortedEnds>
