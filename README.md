# connectivity
This package keeps track of which nodes of an undirected graph are connected, as nodes and edges
come and go in any order. It tells you each time that a connected piece splits or two pieces merge,
and it can say what losing an edge would cut off. It's for programs that model wiring, meshes or
peer networks, and can't search the whole graph again whenever a link is lost.

## Using it
Add it to your project with `stet add PATH/TO/THIS/FOLDER net/connectivity`, which can take a few
minutes. Then make a `Graph`, tell it of each change, and read what each call returns.

```stet
import net/connectivity { Graph }

fn main() {
  // Nodes 0, 1 and 2 make a ring, and node 3 hangs from node 2.
  var graph = Graph.new(4)
  for (a, b) in [(0, 1), (1, 2), (2, 0), (2, 3)] { graph.add_edge(a, b) }

  // This only asks, so the edge stays.
  if graph.cutoff_if_lost(2, 3) is some(cutoff) {
    Console.print("losing 2-3 would cut off node {cutoff.end}")
  }

  graph.remove_edge(0, 2)  // This isn't a split, since there's a way around through 1.
  Console.print("0 and 3 are connected: {graph.is_connected(0, 3)}")

  if graph.remove_edge(2, 3) is some(split) {
    Console.print("{split.detached.size} cut off, {split.kept.size} left")
  }

  // In an outage, node 3 leaves and node 0 loses its last edge, all at once.
  for entry in graph.apply_outage([3], [(0, 1)]) {
    sizes = entry.parts.map(part => part.size)
    Console.print("a piece of {entry.before.size} became {sizes}")
  }
}
```

It prints this:

```text
losing 2-3 would cut off node 3
0 and 3 are connected: true
1 cut off, 3 left
a piece of 3 became [2, 1]
a piece of 1 became []
```

demo/main.stet is a longer example, which watches a power grid in a storm. Before you use a large
graph, read about [editing during a sweep](#editing-during-a-sweep) and [memory](#memory).

## How far you can trust it
**The bookkeeping is proved.** The sizes that it reports sum to the node count, the side with the
larger size keeps a piece's identifier, and no identifier is used twice. Edges are counted
correctly, a refused call changes nothing, and no call runs forever.

**The proofs about paths rest on tested claims.** They say that two nodes are reported connected
exactly when a path joins them, that a split is announced exactly when no path is left, and that
`cutoff_if_lost` foretells that split. But they assume 14 claims about the code that stores and
searches the graph's trees. Those claims are only tested, so a bug there could make these answers
wrong.

**Speed and memory aren't proved.** Speed is tested at a million nodes, and memory is measured by
hand. The order of an outage's parts in a tie is only tested, and so is the list that `nodes_in`
returns. The package also checks itself as it runs, and panics if it finds a bug of its own.

[The last section](#what-is-proved-and-tested-in-full) gives each of these in full.

## The calls
| Call | What it does |
|-|-|
| `Graph.new(node_count)` | Makes a graph with no edges, in which node i is alone in piece i. |
| `add_node()` | Adds a node, as a piece of its own, and returns its number. |
| `add_edge(a, b)` | Adds an edge. Returns `Merge { kept, absorbed }` if it joined two pieces, or else none. |
| `remove_edge(a, b)` | Removes one edge. Returns `Split { kept, detached }` if a piece came apart, or else none. |
| `cutoff_if_lost(a, b)` | Says what losing one edge would cut off, and leaves it there. Returns `Cutoff { end, detached_size, kept_size }` if a removal would split a piece, or else none. |
| `apply_outage(nodes, edges)` | Removes a list of nodes and a list of `(a, b)` edges, all at once. Returns an account, which is a list of `Breakup { before, parts }`. |
| `remove_node(node)` | Does the same for just one node. |
| `has_node(number)` | Says whether a number is a node now. It never fails. |
| `is_connected(a, b)` | Says whether a path joins two nodes. |
| `piece_of(node)` | Returns the node's `Piece { id, size }`. |
| `size_of(id)`, `nodes_in(id)` | Return a piece's size, or its nodes in increasing order. Both return none if the piece is gone. |
| `pieces()` | Lists every piece, in no particular order. |
| `edges_between(a, b)` | Counts the parallel edges between two nodes. |
| `neighbors_of(node)` | Lists each `Neighbor { node, edge_count }` once, in increasing order. A node with loops is its own neighbor. |
| `node_count()`, `piece_count()`, `edge_count` | Give the totals, of what's there now. |

- Each field of an event is a Piece. `kept` has its size after the change.
- The larger side keeps the identifier. In an even merge the older piece keeps it, and in an even
  split the side with the edge's lower-numbered end does. An identifier is never used again.
- Parallel edges and loops are allowed, and each has to be removed by itself. The order of an edge's
  ends never matters.
- A call fails with a `Problem` if it names a node that isn't there, removes an edge that isn't
  there, or would pass what the 32-bit indexes can hold, which is a billion nodes, counting those
  that have left, and edges between four billion pairs. `Graph.new` takes a `NodeCount`, so check a
  number from outside with `NodeCount.of`.
- Memory is likely to run out before those limits, which stops the program. So put a limit of your
  own on a count from outside, going by [the figure to plan by](#memory).

### Asking what losing an edge would cut off
- `cutoff_if_lost` gives the split that `remove_edge` would announce right then, and fails as that
  would. `end` is the end on the detached side, which is the smaller, or in an even split the
  higher-numbered end's. `detached_size` counts that end, and `kept_size` is the other side's.
- A loop, or an edge that has a parallel one, cuts nothing off.
- It edits the graph as it works, so it needs a `var` or an `edit` parameter, as `remove_edge` does.
  But no other call's answer changes, and it uses no identifier.

### Outages
- A node takes all its edges with it, and leaves once however often it's listed. Each listing of an
  edge removes one edge between its ends, even if an end is leaving too.
- The account has an entry for each piece that lost a node or came apart, in increasing order of
  identifier. `before` is the Piece as it was, and `parts` has a Piece for each part that remains.
- Parts come largest first. In a tie, the one with the lowest-numbered node that lost an edge comes
  first. The first part keeps the identifier, and the others get the next unused ones, in the
  account's order. If there are no parts, the identifier is retired.
- The lists are judged against the graph as it was, nodes first and each in order, and the first bad
  entry fails the call. An edge is bad at the first listing too many. Otherwise their order doesn't
  matter.
- Once a node has left, every call treats its number as one that isn't there, and no new node gets
  it.

## Editing during a sweep
A sweep asks about each edge in turn. Its answers are right whatever is edited between the
questions, but some edits can make it over 100 times slower.
- **These don't slow it:** adding a loop, a parallel edge or a node, and removing a loop or an edge
  that has a parallel one, by itself or in an outage that takes nothing else.
- **These do, wherever in the graph they are:** adding the first edge between two different nodes,
  and removing their last, whether by `remove_edge`, in an outage, or because one of them leaves.
  **Note them as you go, and make them after the sweep.**

For example, a chain of rings with a million nodes has 1,249,999 edges, and 249,999 are weak lines,
whose loss would cut something off. This is a sweep of it in shuffled order, with the command that
repeats it (see [Memory](#memory)).

| Each weak line gets | Time | Peak memory | Command |
|-|-|-|-|
| A parallel edge, as it's found | 0.3 s | 120 MB | `tmp/memory sweep double` |
| A new edge around it, as it's found | About 60 s | 670 MB | `tmp/memory sweep bypass` |
| A new edge around it, after the sweep | 0.3 s | 120 MB | `tmp/memory sweep bypass_afterward` |

## Memory
**Plan on 1,000 bytes for each node, plus 200 for each edge.** Count the nodes that have left too,
and the most edges that there are at once. That figure is measured, and not proved. It covers the
runs below, for which it gives 1,500 MB, and the slow sweep above, for which it gives 1,300 MB. It
was measured at up to a million nodes, and a larger graph can have more layers, so measure yours.

A node needs about 48 bytes before it has any edges. Memory is reused but not given back, and a node
that has left still holds about 40 to 136 bytes, and as much again for each upper layer that it had
reached. So memory grows with the numbers given out, and not just with the nodes that are there.

A graph that's long and thin, with each edge joining nearby nodes as along a road, grows under
steady churn even though its count of edges doesn't. A lost edge there often has a large side and
few replacements, so the hunts raise most nodes through several layers, each of which takes memory.
The growth slows, but was still going on after 35 turns.

These runs have a million nodes around a ring, and 2.5 million edges from random nodes. Each step
adds another such edge and removes the oldest, and a turn is 2.5 million steps.

| Each edge goes to | Turns | Time for a turn | Peak memory | Command |
|-|-|-|-|-|
| Any node | 7 | 5 to 6 s | 125 MB | `tmp/memory churn 999999 7` |
| One of the next 30 | 7 | 25 to 45 s | 890 MB | `tmp/memory churn 30 7` |
| One of the next 30 | 35 | About 45 s, later on | 1,050 MB | `tmp/memory churn 30 35` |

To repeat a measurement, use `stet build bench/memory.stet -o tmp/memory`, and then its command. The
peaks include that program's own lists, of about 20 MB. It fails if one is above the figure to plan
by.

## How it works, and how fast
It keeps the layered spanning forest of Holm, de Lichtenberg and Thorup (core/layers.stet), whose
trees are Euler tours (core/forest.stet) held in B-trees (core/tours.stet). When a forest edge
goes, it hunts for a replacement from the smaller side. A side that keeps being searched in vain is
moved up a layer, which spares the later hunts. Memory is O(m + n log n) for n nodes and m edges.

- `is_connected` and `piece_of` take O(log n) time. `neighbors_of` takes O(d log d) for d neighbors,
  plus a look at each layer.
- Adding or removing an edge takes O(log² n), amortized, so now and then a removal does work in
  proportion to the smaller side. If a bridge between two rings of 500,000 nodes, with a chord from
  every fourth node, is removed 1,000 times, just the first 5 removals are slow. With thousands of
  other removals in between, up to 33 are.
- An outage costs about as much as removing its edges one by one, plus sorting them, and doesn't
  search the largest part that remains. A hub with a million spokes leaves in under 2 s.
- `cutoff_if_lost` removes the edge and puts it back. Once such trials have done work in proportion
  to the graph, it surveys the whole graph for bridges, in O(n + m) time, and later questions look
  their answers up. So a sweep of a mesh, a peer network or some wiring of a million nodes takes
  under 2 s, in order or shuffled. The edits that slow a sweep do so by dropping the survey.

bench/load.stet builds, churns and takes apart those three kinds of network, in about 20 s and
170 MB. To run it, use `stet build bench/load.stet -o tmp/load`, then `tmp/load`. bench/main.stet
times each call on other shapes.

## What is proved and tested, in full
The claims are in connectivity.stet, on the calls that you make, and their terms are in terms/. Each
covers the calls that don't panic.

### Proved
These are about the pieces as the package reports them. The next list ties those to real paths.
- The pieces' sizes sum to the number of nodes that are there, and none is 0. `is_connected`,
  `piece_of`, `size_of` and `pieces` agree with each other.
- An event tells the whole change to the pieces' identifiers and sizes, and an edge that comes or
  goes without one changes neither. The larger piece keeps the identifier, or in an even merge the
  older one. No identifier or node's number is used again.
- Adding or removing an edge changes only its own pair's count, by one. `edges_between`,
  `neighbors_of` and `edge_count` give the right counts.
- A loop, or an edge that has a parallel one, never splits a piece or cuts anything off.
- An outage removes just the listed nodes and their edges, and one other edge for each listing. Its
  entries are in order, and their parts come largest first, with the identifiers given above.
- `cutoff_if_lost` leaves the nodes and edges as they were, and uses no identifier. Its survey finds
  just the neighbors that have no way between them through other nodes, and is never out of date.
  No edit drops a survey or sets back the work toward one, except those that slow a sweep above.
- A call fails for just the reasons above, at exactly those limits, and then changes nothing.
- Every call ends, and no index overflows unnoticed. Unless memory runs out, a call can only panic
  at the checks below.

### Proved if the tested claims hold
The 14 tested claims, in core/forest.stet and core/layers.stet, say that the trees' code moves just
the right nodes to another piece, counts both sides of a lost edge, finds a replacement edge if
there is one, and moves all of a side up a layer.
- Two nodes are reported connected exactly when a path joins them, and a piece's size is the number
  of nodes that paths reach from any one of them.
- A merge is announced exactly when no path joined the edge's ends, and a split exactly when none is
  left. In an even split, the lower-numbered end's side keeps the identifier.
- `cutoff_if_lost` gives just the split that removing the edge would announce, and leaves each piece
  as it was.
- An account tells the whole change to the pieces' identifiers and sizes. That no part was left out
  of it is checked on every call.
- No node changes its piece unless an event or an account says so, and one that has left is in none.

### Only tested
- Those 14 claims are tried on only a few in a hundred of the tests' calls, though three tests in
  core/forest.tests check the forest's links, cuts, hunts and outage steps at every call.
- Tests cover the order of an outage's parts in a tie, that a piece which stayed whole has no entry,
  that the order of the lists makes no difference, and that `nodes_in` lists the right nodes.
- The scripts in test/ limit the steps or the time of removals, outages, lists of neighbors and
  questions. One test checks that the tours lose no memory.

tests/model.tests compares the answers with a plain version that searches again after each change,
and the scripts check larger graphs against a union-find. No test builds a graph at the limits on
size, so those refusals are run with a lower limit or a raised count.

### Checked at run time
`stet add` reports 26 calls of `panic` and 7 unproved guards. Each `panic` checks something about
the trees that isn't proved, such as that a split's sides sum to the piece, and the proof that calls
end relies on them. That none fails is only tested. Only a bug in this package could reach one, and
the graph shouldn't be used afterward. The guards are on counters, such as `edge_count`, which would
have to reach 2^56.
