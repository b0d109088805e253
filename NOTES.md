# Notes

## Open questions
None. The owner has settled that README.md's rules for ties stay, that nodes can leave, and that
its number of slow removals is fine.

## What must always hold
1. Among the nodes that are there, two are reported connected exactly when a path joins them.
2. A split is announced exactly when a removal leaves no other way between the edge's ends. A
   parallel edge is another way.
3. A merge is announced exactly when an insertion joins two pieces.
4. In a split or a merge, the larger side keeps the piece's identifier, and no other piece changes.
5. A piece's size is the number of nodes in it, and the sizes sum to the node count, which counts
   only the nodes that are there.
6. A call that is refused changes nothing, and uses no identifier.
7. A removal doesn't search the whole piece again, however the edges come and go. It searches at
   most the smaller side. Searches share an allowance of about one look for each node, to which
   each lost forest edge adds 64. A search spares the later ones if it runs out of that, or if it's
   long and reaches a node that 32 long ones have been through. A question's trial counts as a
   removal, and a survey fills the allowance again.
8. An identifier is never used again, and new ones are given out with no gaps.
9. Adding or removing an edge changes only its own pair's count of edges, by one. An outage removes
   one edge for each listing, every edge of a node that leaves, and no others. `edge_count` is the
   total.
10. An outage's account tells the whole change to the pieces, and the largest part keeps the
    identifier. Neither the account nor the outcome depends on the order of the lists, or of an
    edge's ends.
11. A node that has left is in no answer, and its number is never given again.
12. An outage doesn't search the largest part that remains, or go through the whole graph. Like a
    removal, it may search a side that's at most half of that part, or no larger than another part,
    and may walk a tree of at most 16 nodes.
13. Listing a node's neighbors takes time by that node's edges alone.
14. Asking what losing an edge would cut off gives nothing exactly when removing that edge right
    then would announce no split, whatever edits came before. Otherwise its end and its sizes are
    those of that split. It fails just as that removal would.
15. Asking changes no other call's answer. The edge stays, and no identifier is used.
16. Asking about each edge in turn, in any order, takes seconds at a million nodes, however many
    loops and parallel edges come and go in between, singly or in outages that take nothing else. A
    question goes through the whole graph only once that's paid for by the work of the questions
    since two nodes last got their first edge or lost their last.

## Other rules
- In an outage's ties, a node has lost an edge even if that was a loop or one of several parallel
  edges.
- An outage that lists an edge with an end that isn't there fails for that node, as `remove_edge`
  does, and not for the edge.
- Once a billion numbers have been given out, `add_node` fails with `too_many_nodes` and its usual
  words, however many of those nodes have left.
