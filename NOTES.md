# Notes

## What must always hold
1. Among the nodes that are there, two are reported connected exactly when a path joins them.
2. A merge is announced exactly when an insertion joins two pieces, and a split exactly when a
   removal leaves no other way between the edge's ends. A parallel edge is another way.
3. An event, or an outage's account, tells the whole change to the pieces, and no other piece
   changes. The largest side or part keeps the identifier.
4. An identifier is used only when a new node, a split's detached side or an outage's new part gets
   it, and so never by a question or a refused call. They're given out with no gaps, and none
   is ever used again.
5. A piece's size is the number of nodes in it, and the sizes sum to the node count, which counts
   only the nodes that are there.
6. A node that has left is in no answer, and its number is never given again.
7. Adding or removing an edge changes only its own pair's count of edges, by one. An outage removes
   one edge for each listing, every edge of a node that leaves, and no others. `edge_count` is the
   total.
8. Neither an outage's account nor its outcome depends on the order of the lists, or of an edge's
   ends.
9. Asking what losing an edge would cut off gives nothing exactly when removing that edge right then
   would announce no split, whatever edits came before. Otherwise its end and its sizes are those of
   that split. It fails just as that removal would.
10. A call that is refused changes nothing. A question leaves its edge there, and changes no other
    call's answer.
11. A removal doesn't search the whole piece again, however the edges come and go. It searches at
    most the smaller side. Searches share an allowance of about one look for each node, to which
    each lost forest edge adds 64. A search spares the later ones if it runs out of that, or if it's
    long and reaches a node that 32 long ones have been through. A question's trial counts as a
    removal, and a survey fills the allowance again.
12. An outage doesn't search the largest part that remains, or go through the whole graph. Like a
    removal, it may search a side that's at most half of that part, or no larger than another part,
    and may walk a tree of at most 16 nodes.
13. Listing a node's neighbors takes time by that node's edges alone.
14. Asking about each edge in turn, in any order, takes seconds at a million nodes, however many
    loops and parallel edges come and go in between, singly or in outages that take nothing else. A
    question goes through the whole graph only once that's paid for by the work of the questions
    since two nodes last got their first edge or lost their last.

## Other rules
- In an outage's ties, a node has lost an edge even if that was a loop or one of several parallel
  edges.
- A call or an outage's listing that names an end that isn't there fails for that node, and not for
  the edge. If neither end is there, it's the one given first.
