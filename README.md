# connectivity
Tracks the connected pieces of an undirected graph as nodes and edges come and go in any order, and
announces each split and merge. It's for programs that model wiring, meshes or peer networks, and
can't search the whole graph again whenever a link is lost.

Add it to your project with `stet add PATH/TO/THIS/FOLDER net/connectivity`, and then:

```stet
import net/connectivity { Graph }

fn main() {
  var graph = Graph.new(4)  // Its nodes are 0 to 3.
  for (a, b) in [(0, 1), (1, 2), (2, 0), (2, 3)] { graph.add_edge(a, b) }

  graph.remove_edge(0, 2)  // This isn't a split, since there's a way around through 1.
  Console.print("{graph.is_connected(0, 3)}")  // true

  if graph.remove_edge(2, 3) is some(split) {
    Console.print("{split.detached.size} cut off, {split.kept.size} left")  // 1 cut off, 3 left
  }

  // Node 3 leaves, and node 0 loses its last edge, all at once.
  for entry in graph.apply_outage([3], [(0, 1)]) {
    sizes = entry.parts.map(part => part.size)
    Console.print("{entry.before.size} became {sizes}")  // 3 became [2, 1], and 1 became []
  }
}
```

demo/main.stet is a longer example, which watches a power grid in a storm.

| Call | What it does |
|-|-|
| `Graph.new(node_count)` | Makes a graph with no edges, in which node i is alone in piece i. |
| `add_node()` | Adds a node, as a piece of its own, and returns its number. |
| `add_edge(a, b)` | Adds an edge. Returns `Merge { kept, absorbed }` if it joined two pieces, or else none. |
| `remove_edge(a, b)` | Removes one edge. Returns `Split { kept, detached }` if a piece came apart, or else none. |
| `cutoff_if_lost(a, b)` | Says what losing one edge would cut off, and leaves it there. Returns `Cutoff { end, detached_size, kept_size }` if a removal would split a piece, or else none. |
| `apply_outage(nodes, edges)` | Removes a list of nodes and a list of `(a, b)` edges, all at once. Returns an account, which is a list of `Breakup { before, parts }`. |
| `remove_node(node)` | Does the same for just one node. |
| `has_node(number)` | Says whether a number is a node now. It never fails. |
| `is_connected(a, b)` | Says whether a path joins two nodes. |
| `piece_of(node)` | Returns the node's `Piece { id, size }`. |
| `size_of(id)`, `nodes_in(id)` | Return a piece's size, or its nodes in increasing order. Both return none if the piece is gone. |
| `pieces()` | Lists every piece, in no particular order. |
| `edges_between(a, b)` | Counts the parallel edges between two nodes. |
| `neighbors_of(node)` | Lists each `Neighbor { node, edge_count }` once, in increasing order. A node with loops is its own neighbor. |
| `node_count()`, `piece_count()`, `edge_count` | Give the totals, of what's there now. |

- Each field of an event is a Piece. `kept` has its size after the change.
- The larger side keeps the identifier. In an even merge the older piece keeps it, and in an even
  split the side with the edge's lower-numbered end does. An identifier is never used again.
- Parallel edges and loops are allowed, and each has to be removed by itself. The order of an edge's
  ends never matters.
- A call fails with a `Problem` if it names a node that isn't there, removes an edge that isn't
  there, or would pass what the 32-bit indexes can hold, which is a billion nodes, counting those
  that have left, and edges between four billion pairs. `Graph.new` takes a `NodeCount`, so check a
  number from outside with `NodeCount.of`.
- Memory is likely to run out before those limits, which stops the program. A node needs about 48
  bytes before it has any edges, and [can come to need far more](#memory), so put a limit of your
  own on a count from outside.

## Asking what losing an edge would cut off
- `cutoff_if_lost` gives the split that `remove_edge` would announce right then, and fails as that
  would. `end` is the end on the detached side, which is the smaller, or in an even split the
  higher-numbered end's. `detached_size` counts that end, and `kept_size` is the other side's.
- A loop, or an edge that has a parallel one, cuts nothing off.
- It edits the graph as it works, so it needs a `var` or an `edit` parameter, as `remove_edge` does.
  But no other call's answer changes, and it uses no identifier.

### Editing during a sweep
A sweep asks about each edge in turn. Its answers are right whatever is edited between the
questions, but some edits can make it over 100 times slower.
- **These don't slow it:** adding a loop, a parallel edge or a node, and removing a loop or an edge
  that has a parallel one, by itself or in an outage that takes nothing else.
- **These do, wherever in the graph they are:** adding the first edge between two different nodes,
  and removing their last, whether by `remove_edge`, in an outage, or because one of them leaves.
  **Note them as you go, and make them after the sweep.**

For example, a chain of rings with a million nodes has 1,249,999 edges, and 249,999 are weak lines,
whose loss would cut something off. This is a sweep of it in shuffled order, with the command that
repeats it (see [Memory](#memory)).

| Each weak line gets | Time | Peak memory | Command |
|-|-|-|-|
| A parallel edge, as it's found | 0.3 s | 120 MB | `tmp/memory sweep double` |
| A new edge around it, as it's found | About 60 s | 670 MB | `tmp/memory sweep bypass` |
| A new edge around it, after the sweep | 0.3 s | 120 MB | `tmp/memory sweep bypass_afterward` |

## Outages
- A node takes all its edges with it, and leaves once however often it's listed. Each listing of an
  edge removes one edge between its ends, even if an end is leaving too.
- The account has an entry for each piece that lost a node or came apart, in increasing order of
  identifier. `before` is the Piece as it was, and `parts` has a Piece for each part that remains.
- Parts come largest first. In a tie, the one with the lowest-numbered node that lost an edge comes
  first. The first part keeps the identifier, and the others get the next unused ones, in the
  account's order. If there are no parts, the identifier is retired.
- The lists are judged against the graph as it was, nodes first and each in order, and the first bad
  entry fails the call. An edge is bad at the first listing too many. Otherwise their order doesn't
  matter.
- Once a node has left, every call treats its number as one that isn't there, and no new node gets
  it.
- A node that has left still holds about 40 bytes, for as long as the graph lasts. Each number's row
  of neighbors widens once many nodes have more than a few edges, which can make that 72 or 136. It
  also keeps its place in any upper layer that it had reached, which is about as much again for
  each, and each such layer's index has 4 bytes for its number. So memory grows with the numbers
  given out, and not just with the nodes that are there.

## How it works, and how fast
It keeps the layered spanning forest of Holm, de Lichtenberg and Thorup (core/layers.stet), whose
trees are Euler tours (core/forest.stet) held in B-trees (core/tours.stet). When a forest edge
goes, it hunts for a replacement from the smaller side. core/pieces.stet gives out the identifiers.

`is_connected` and `piece_of` take O(log n) time. Adding or removing an edge takes O(log² n),
amortized, so now and then a removal does work in proportion to the smaller side. A side that keeps
being searched in vain is moved up a layer, which spares the later hunts. So if a bridge between two
rings of 500,000 nodes, with a chord from every fourth node, is removed 1,000 times, the first 5
removals are slow and the rest aren't. With thousands of other removals in between, up to 33 are.
Memory is O(m + n log n), and is reused but not given back.

An outage (outage.stet) costs about as much as removing its edges one by one, plus sorting them. It
cuts forest edges last, and smallest side first (core/cut_order.stet), so it doesn't search the
largest part that remains. A hub with a million spokes leaves in under 2 s, and 100,000 peers leave
a million with four million edges in about 1 s, one call each. `neighbors_of` takes O(d log d) time
for d neighbors, plus a look at each layer.

`cutoff_if_lost` (cutoff.stet) removes the edge and puts it back, and costs as much as that. Once
such trials have done work in proportion to the graph, it surveys the whole graph for bridges
(core/bridges.stet), in O(n + m) time, and the next questions look their answers up. When two
different nodes get their first edge or lose their last, the survey is dropped and the trials start
again from nothing. So asking about every edge of a mesh, a peer network or some wiring of a million
nodes takes under 2 s, in the order that they were added or shuffled. In those, a survey needs up to
about 75 bytes a node. It keeps only the bridges.

bench/load.stet builds, churns and takes apart a mesh, a peer network and some wiring, once at a
million nodes and a hundred times at 10,000. On one core of a shared server it takes 17 to 22 s, and
its memory peaks at 170 MB, but other graphs of that size reach 1,000 MB under churn, as below. To
run it, use `stet build bench/load.stet -o tmp/load`, then `tmp/load`. bench/main.stet times each
call on other shapes.

### Memory
**Plan on 1,000 bytes for each node, plus 200 for each edge.** Count the nodes that have left too,
and the most edges that there are at once. That figure is measured, and not proved. It covers the
runs below, for which it gives 1,500 MB, and the slow sweep above, for which it gives 1,300 MB. It
was measured at up to a million nodes, and a larger graph can have more layers, so measure yours.

A graph that's long and thin, with each edge joining nearby nodes as along a road, grows under
steady churn even though its count of edges doesn't. A lost edge there often has a large side and
few replacements, so the hunts raise most nodes through several layers, each of which takes memory.
The growth slows, but was still going on after 35 turns.

These runs have a million nodes around a ring, and 2.5 million edges from random nodes. Each step
adds another such edge and removes the oldest, and a turn is 2.5 million steps.

| Each edge goes to | Turns | Time for a turn | Peak memory | Command |
|-|-|-|-|-|
| Any node | 7 | 5 to 6 s | 125 MB | `tmp/memory churn 999999 7` |
| One of the next 30 | 7 | 25 to 45 s | 890 MB | `tmp/memory churn 30 7` |
| One of the next 30 | 35 | About 45 s, later on | 1,050 MB | `tmp/memory churn 30 35` |

To repeat a measurement, use `stet build bench/memory.stet -o tmp/memory`, and then its command. The
peaks include that program's own lists, of about 20 MB. It fails if one is above the figure to plan
by.

## What's proved
The claims are in connectivity.stet, on the calls that you make. Each covers the calls that don't
panic. This section is about the pieces and sizes as the package reports them. The next section's
proofs tie those to the graph's real paths, and rest on code that's only tested.
- The pieces' sizes sum to the node count, which is the number of nodes that are there, and none is
  0. `pieces()` lists each piece once.
- An event tells the whole change to the pieces' identifiers and sizes, and adding or removing an
  edge without one changes neither.
- The piece with the larger size keeps the identifier, or in an even merge the older one. An
  identifier is never used again.
- A merge is of the pieces that the edge's ends were in, and a split is of the piece that its
  lower-numbered end was in.
- `is_connected` is true exactly when `piece_of` gives both nodes one identifier. `piece_of` agrees
  with `size_of`, and `nodes_in` returns a sorted list for just the pieces that exist.
- Adding or removing an edge changes only its own pair's count, by one. `edges_between` gives that
  count, and `edge_count` is the total.
- Removing a loop, or an edge that has a parallel one, never splits a piece.
- An outage removes just the listed nodes and their edges, and one other edge for each listing. No
  other call removes a node, and a node's number is never given again.
- An account's entries are of pieces as they were, in increasing order. Each one's parts come
  largest first, the first has its identifier, and the rest have the next unused ones, with no gaps.
- `cutoff_if_lost` fails just as `remove_edge` would, leaves the nodes and edges as they were, and
  uses no identifier. It returns none for a loop, or an edge that has a parallel one.
- The survey behind `cutoff_if_lost` finds just the neighbors that have no way between them through
  other nodes. It counts the nodes beyond each such pair, and is never out of date.
- A survey lasts until two different nodes get their first edge or lose their last. No other edit,
  alone or in an outage, drops it or sets back the trials' work toward one, and nor does a question
  drop it. How long a sweep takes is only tested.
- `neighbors_of` lists just the nodes that a node has edges to, in order, with the right counts.
- A call fails for just the reasons above, at exactly those limits, and then changes nothing.
- Every call ends, and unless memory runs out, it can only panic as the last section says.
- Even at the limits, no 32-bit index overflows unnoticed. Each is proved to fit, or is checked at
  run time.

## What's proved if the tours are right
The code that stores and searches the forest's trees, as Euler tours, is only tested. The rules
below are proved on the assumption that it does its job: it moves just the right nodes to another
piece, counts both sides of a lost edge, finds a replacement edge if there is one, and moves all of
a side up a layer. That's stated in 14 tested claims, in core/forest.stet and core/layers.stet.
- Two nodes are reported connected exactly when a path joins them.
- A merge is announced exactly when no path joined the edge's ends, and a split exactly when none is
  left.
- A piece's size is the number of nodes that paths reach from any one of them.
- After a split, one end is in each of its pieces. In an even one, the lower-numbered end's side has
  kept the identifier.
- `cutoff_if_lost` returns none exactly when removing that edge would announce no split. Otherwise
  its end and sizes are that split's. Asking leaves each piece's identifier, size and nodes as they
  were.
- An account tells the whole change to the pieces' identifiers and sizes. Each part is a piece of
  that size, with nodes of just that entry's piece. A piece with no parts is gone, and one with no
  entry is as it was. That no part was left out of the account is checked on every call.
- A node that has left is in no piece.
- No node changes its piece, except those that an event absorbs or detaches, or that are in an
  outage's new parts.

## What's only tested
- Those 14 claims, whose terms core/terms/forest.stet defines. They're tried on only a few in a hundred of
  the tests' calls. Three tests in core/forest.tests check those on links, cuts, hunts and an
  outage's steps at every call.
- The order of an outage's parts in a tie, that a piece which stayed whole has no entry, and that
  the order of the lists doesn't change the account or who gets which identifier.
- That `nodes_in` lists the right nodes, which is a tested claim too.
- That none of the checks below ever fails.
- The bounds on time. test/hunts.stet limits the hunts' steps, and how many removals are slow, on
  five shapes. test/routines.stet draws edits to repeat, and checks that they get cheap, alone and
  amid other removals. test/large.stet times a flapping bridge and a hub's failover.
  test/hunts.stet also checks that outages don't search the largest part, and test/outages.stet
  times them, and lists of neighbors, at a million nodes. test/cutoffs.stet times questions at that
  size, about every edge, between removals, and while loops and parallel edges come and go.
- That memory is reused. A test checks that the tours lose no blocks, and the rest is only measured
  by hand, with bench/memory.stet.

tests/model.tests compares the answers with a plain version that searches again after each change,
and test/large.stet and test/outages.stet check larger graphs against a union-find. The refusals at
the limits are run with a lower limit or a raised count, so no test builds a graph of that size.

## What's checked at run time
`stet add` reports 26 calls of `panic` and 7 unproved guards.
- Each `panic` checks something about the trees that isn't proved, and names it. For example, a
  tree's label is a current piece, a split's sides sum to the piece, no piece has an identifier that
  an outage or a trial takes back, a block's id leaves its flag bit free, and a climb keeps rising.
  Only a bug in this package could reach one, and the graph shouldn't be used afterward. The proof
  that calls end relies on them.
- The guards are on counters, such as `edge_count`, which would have to reach 2^56.
