# connectivity
Tracks the connected pieces of an undirected graph as edges come and go in any order, and announces
each split and merge. It's for programs that model wiring, meshes or peer networks, and can't search
the whole graph again whenever a link is lost.

Add it to your project with `stet add PATH/TO/THIS/FOLDER net/connectivity`, and then:

```stet
import net/connectivity { Graph }

fn main() {
  var graph = Graph.new(4)  // Its nodes are 0 to 3.
  for (a, b) in [(0, 1), (1, 2), (2, 0), (2, 3)] { graph.add_edge(a, b) }

  graph.remove_edge(0, 2)  // This isn't a split, since there's a way around through 1.
  Console.print("{graph.is_connected(0, 3)}")  // true

  if graph.remove_edge(2, 3) is some(split) {
    Console.print("{split.detached.size} cut off, {split.kept.size} left")  // 1 cut off, 3 left
  }
}
```

demo/main.stet is a longer example, which watches a power grid in a storm.

| Call | What it does |
|-|-|
| `Graph.new(node_count)` | Makes a graph with no edges, in which node i is alone in piece i. |
| `add_node()` | Adds a node, as a piece of its own, and returns its number. |
| `add_edge(a, b)` | Adds an edge. Returns `Merge { kept, absorbed }` if it joined two pieces, or else none. |
| `remove_edge(a, b)` | Removes one edge. Returns `Split { kept, detached }` if a piece came apart, or else none. |
| `is_connected(a, b)` | Says whether a path joins two nodes. |
| `piece_of(node)` | Returns the node's `Piece { id, size }`. |
| `size_of(id)`, `nodes_in(id)` | Return a piece's size, or its nodes in increasing order. Both return none if the piece is gone. |
| `pieces()` | Lists every piece, in no particular order. |
| `edges_between(a, b)` | Counts the parallel edges between two nodes. |
| `node_count()`, `piece_count()`, `edge_count` | Give the totals. |

- Each field of an event is a Piece. `kept` has its size after the change.
- The larger side keeps the identifier. In an even merge the older piece keeps it, and in an even
  split the side with the edge's lower-numbered end does. An identifier is never used again.
- Parallel edges and loops are allowed, and each has to be removed by itself. The order of an edge's
  ends never matters.
- A call fails with a `Problem` if it names a node that isn't there, removes an edge that isn't
  there, or would pass what the 32-bit indexes can hold, which is a billion nodes, and edges between
  four billion pairs. `Graph.new` takes a `NodeCount`, so check a number from outside with
  `NodeCount.of`.

## How it works, and how fast
It keeps the layered spanning forest of Holm, de Lichtenberg and Thorup (core/layers.stet), whose
trees are Euler tours (core/forest.stet) held in B-trees (core/sequences.stet). When a forest edge
goes, it hunts for a replacement from the smaller side. core/pieces.stet gives out the identifiers.

`is_connected` and `piece_of` take O(log n) time. Adding or removing an edge takes O(log² n),
amortized, so now and then one removal does work in proportion to the smaller side, and spares the
later ones. Memory is O(m + n log n), and is reused but not given back.

These are mean times on one core of a shared server, over random graphs, meshes, clusters and paths
with up to two edges for each node. To measure your own, build the benchmark with
`stet build bench/main.stet -o tmp/bench`, and run `tmp/bench 10000`.

| Nodes | `is_connected` | `add_edge` | `remove_edge` |
|-|-|-|-|
| 10,000 | 30 to 50 ns | under 1 µs | 1 to 4 µs |
| 1,000,000 | 300 to 450 ns | 2 µs | 2 to 19 µs |

With a million nodes, the benchmark's memory peaks at 1 GB.

## What's proved
These hold for every call that doesn't panic.
- The sizes that `pieces()` lists always sum to the node count, and none is 0.
- In each split and merge that's announced, the side that keeps the identifier is at least as large
  as the other. A new piece's identifier has never been used before.
- An event gives the whole change to the pieces' identifiers and sizes. If an edge comes or goes with
  no event, they all stay as they were.
- Removing one of several parallel edges never announces a split.
- Adding or removing an edge changes the count between its ends by one, and no other pair's count.
- `add_node`, `add_edge` and `remove_edge` fail only for the reasons above, and then change nothing.

## What's only tested
The forest isn't proved. So it's only tested that nodes are reported connected exactly when a path
joins them, that splits and merges are announced exactly when they happen, that a piece has the right
nodes and their number as its size, and that no call panics. So are the rules for ties.
- tests/model.tests compares the answers with a plain version that searches again after each change.
- test/large.stet checks 179,400 removals from a mesh against a union-find. It also checks that
  100,000 removals of a bridge between two large halves end in time. The time bounds aren't proved.

Each split is checked at run time to have two sides whose sizes sum to the piece's.
