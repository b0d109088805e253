# Notes

## Open questions
SPEC.md is silent on these, so each has an answer for now.
- **Who keeps the identifier when the two sides are the same size?** In a merge, the older piece,
  which has the lower identifier. In a split, the side that holds the edge's lower-numbered end.
- **Do nodes go too, or only edges?** Only edges. Nodes can be added at any time, and one that has
  lost all its edges stays, as a piece of size 1.
- **How many slow removals are too many?** A side is searched in vain several times before it's
  raised: 5 on README.md's two rings, and up to 33 amid other removals. Raising sooner would mean
  fewer, but each way that was tried slowed the load's large mesh by half or more.

## What must always hold
1. Two nodes are reported connected exactly when a path joins them.
2. A split is announced exactly when a removal leaves no other way between the edge's ends. A
   parallel edge is another way.
3. A merge is announced exactly when an insertion joins two pieces.
4. In a split or a merge, the larger side keeps the piece's identifier, and no other piece changes.
5. A piece's size is the number of nodes in it, and the sizes sum to the node count.
6. A call that is refused changes nothing.
7. A removal doesn't search the whole piece again, however the edges come and go. It searches at
   most the smaller side. Searches share an allowance of about one look for each node, to which
   each lost forest edge adds 64. A search spares the later ones if it runs out of that, or if it's
   long and reaches a node that 32 long ones have been through.
8. An identifier is never used again.
9. A call changes only its own pair's count of edges, by one, and `edge_count` is the total.
