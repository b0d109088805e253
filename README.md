# connectivity
Tracks the connected pieces of an undirected graph as edges come and go in any order, and announces
each split and merge. It's for programs that model wiring, meshes or peer networks, and can't search
the whole graph again whenever a link is lost.

Add it to your project with `stet add PATH/TO/THIS/FOLDER net/connectivity`, and then:

```stet
import net/connectivity { Graph }

fn main() {
  var graph = Graph.new(4)  // Its nodes are 0 to 3.
  for (a, b) in [(0, 1), (1, 2), (2, 0), (2, 3)] { graph.add_edge(a, b) }

  graph.remove_edge(0, 2)  // This isn't a split, since there's a way around through 1.
  Console.print("{graph.is_connected(0, 3)}")  // true

  if graph.remove_edge(2, 3) is some(split) {
    Console.print("{split.detached.size} cut off, {split.kept.size} left")  // 1 cut off, 3 left
  }
}
```

demo/main.stet is a longer example, which watches a power grid in a storm.

| Call | What it does |
|-|-|
| `Graph.new(node_count)` | Makes a graph with no edges, in which node i is alone in piece i. |
| `add_node()` | Adds a node, as a piece of its own, and returns its number. |
| `add_edge(a, b)` | Adds an edge. Returns `Merge { kept, absorbed }` if it joined two pieces, or else none. |
| `remove_edge(a, b)` | Removes one edge. Returns `Split { kept, detached }` if a piece came apart, or else none. |
| `is_connected(a, b)` | Says whether a path joins two nodes. |
| `piece_of(node)` | Returns the node's `Piece { id, size }`. |
| `size_of(id)`, `nodes_in(id)` | Return a piece's size, or its nodes in increasing order. Both return none if the piece is gone. |
| `pieces()` | Lists every piece, in no particular order. |
| `edges_between(a, b)` | Counts the parallel edges between two nodes. |
| `node_count()`, `piece_count()`, `edge_count` | Give the totals. |

- Each field of an event is a Piece. `kept` has its size after the change.
- The larger side keeps the identifier. In an even merge the older piece keeps it, and in an even
  split the side with the edge's lower-numbered end does. An identifier is never used again.
- Parallel edges and loops are allowed, and each has to be removed by itself. The order of an edge's
  ends never matters.
- A call fails with a `Problem` if it names a node that isn't there, removes an edge that isn't
  there, or would pass what the 32-bit indexes can hold, which is a billion nodes, and edges between
  four billion pairs. `Graph.new` takes a `NodeCount`, so check a number from outside with
  `NodeCount.of`.

## How it works, and how fast
It keeps the layered spanning forest of Holm, de Lichtenberg and Thorup (core/layers.stet), whose
trees are Euler tours (core/forest.stet) held in B-trees (core/tours.stet). When a forest edge
goes, it hunts for a replacement from the smaller side. core/pieces.stet gives out the identifiers.

`is_connected` and `piece_of` take O(log n) time. Adding or removing an edge takes O(log² n),
amortized, so now and then a removal does work in proportion to the smaller side. Once such hunts
have looked in vain at about as many edges as the graph has nodes, the next one moves that side up a
layer, which spares the later ones. So if a bridge between two rings of 500,000 nodes, with a chord
from every fourth node, is removed 1,000 times, the first 5 removals are slow and the rest aren't.
Memory is O(m + n log n), and is reused but not given back.

bench/load.stet builds, churns and takes apart a mesh, a peer network and some wiring, once at a
million nodes and a hundred times at 10,000. On one core of a shared server it takes 17 to 22 s, and
its memory peaks at 170 MB. To run it, use `stet build bench/load.stet -o tmp/load`, then `tmp/load`.
bench/main.stet times each call on other shapes.

## What's proved
Nothing is, since the package was rewritten for speed and its proofs haven't been redone.

## What's only tested
All the rules in NOTES.md are, as are the rules for ties, and that no call panics.
- core/pieces.stet has tested claims about the pieces' sizes and identifiers.
- tests/model.tests compares the answers with a plain version that searches again after each change.
- test/large.stet checks 179,400 removals from a mesh against a union-find. It also checks that
  100,000 removals of a bridge between two large halves end in time. The time bounds aren't proved.

Each split is checked at run time to have two sides whose sizes sum to the piece's.
