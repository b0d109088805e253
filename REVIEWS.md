# Reviews

## 2027-01-07, of dbc777d
No bug found.

### What was tried
- About 100,000 random runs against a plain version written for this review, on graphs of 18 to
  about 500,000 nodes, in eight shapes (scattered, mesh, hubs, nested clusters, chains, trees and
  others). They mixed insertions, removals, lone questions, long runs of questions, outages and new
  nodes, with loops and parallel edges. Each event, answer and account was compared, and now and
  then every piece and list of neighbors. About half had a smaller allowance for hunts, and they
  reached 11 layers. There was no wrong answer and no panic.
- Eleven shapes at a million nodes. Asking about every edge took at most 1.5 s, in order or
  shuffled. Removing every edge or every node, one by one or (for edges) in one outage, took at most
  7 s.
- Asking about every edge of a million nodes after 30 million others had come and gone took 3 s.
- README.md's example, `stet add` (26 panics and 7 guards, as it says), an empty graph, an empty
  outage, an outage of every node, a million loops, and the lowest and highest numbers as nodes and
  identifiers.

### For the owner to decide
**Is it all right that a sweep of questions is over 100 times slower if edges change during it?**
README.md says that a survey lasts "until an edge comes or goes", so this looks deliberate, and the
answers stay right. But a planner who mends weak lines as they're found would meet it.

The input is a million nodes, with an edge from each k to k + 1, and from each multiple of 4, k, to
k + 3. That's a chain of rings, with 249,999 bridges. Each edge is asked about once, shuffled.

| What else is done | Time | Peak memory |
|-|-|-|
| Nothing | 0.25 s | 249 MB |
| Each bridge gets a parallel edge, after the sweep | 0.28 s | 412 MB |
| Each bridge gets a parallel edge, as it's found | 38 s | 643 MB |
| After every 1,000 questions, an edge is added between two nodes outside the chain | 44 s | 680 MB |
| The same, after every 10,000 | 22 s | 627 MB |

The memory includes the caller's own lists, and 200,000 removals after the sweep. With an edge added
after every 1,000 questions, a ladder took 29 s, and test/cutoffs.stet's feeder 47 s. Its mesh, peers
and wiring took 2 to 3 s. Mending the chain's bridges as they're found, in the order of the edges,
took 2 s.

The owner has decided: loops and parallel edges mustn't slow a sweep, and README.md warns of the
edits that may.

## 2027-01-07, second review, of 5ca00a7
No bug found.

### What was tried
All of it was from outside the package, and nearly all through a copy that `stet add` made.
- About 3,900 runs of up to 70,000 nodes, against a plain version in C++, with cuts at regular
  strides, to meet the edges of the tours' blocks. The shapes included chains of cliques, binomial
  trees and graphs with a few hubs. Outages were undone, nodes were replaced, nodes came and went
  between questions, and the graph was swapped for its copy partway. Every answer matched.
- 16,000 more such runs on a scratch copy whose blocks hold 16 in place of 64, and whose hunts have
  almost no allowance. That makes deep trees and raises common. Every answer matched.
- The same on the highest-numbered nodes of graphs of 300 and 600 million. A billion wasn't tried,
  since `Graph.new` ran out of memory on this machine, as README.md warns.
- 127,000 of those calls in JavaScript and in Wasm, with the same answers. A user's `stet run`,
  `stet test` and `stet release` all passed, and so did the demo.
- Ten shapes of up to about 3 million edges, among them a clique, a hypercube, a data center, a
  power law and a mesh that's barely connected. Asking about every edge took at most 1.5 s, taking
  the graph apart 7 s, and losing half its edges in an outage and restoring them 4 s.
- 20,000 rounds each of five routines between two halves of 500,000 nodes, such as replacing the
  node that joins them. The slowest took 9 s. Asking about the bridge eight times between edits was
  slow for 17 rounds of 200,000, which took under 6 s in all.
- 10 million peers leaving and joining a network of 50,000. It didn't slow down, and each one that
  left held about 70 bytes, which README.md allows for.
- "Today's calls keep their speed": bench/load.stet took 22 to 26 s and 165 MB, against 25 to 26 s
  and the same memory before the ticket.

### For the owner to decide
**Should README.md warn that steady churn can take seven times the memory that the graph began
with?** This is within its O(m + n log n), and the growth levels off, so it isn't counted as a bug.
But its one figure for a graph under churn is 170 MB, and a user who planned by that could run out.

The input is a million nodes and 2.5 million random edges. Each step adds a new edge and removes the
oldest, so the count of edges stays the same. A turn is 2.5 million steps.

| Where an edge goes | Once built | After 1 turn | After 7 turns | Time for a turn |
|-|-|-|-|-|
| To any node | 117 MB | 120 MB | 119 MB | 7 to 8 s |
| To one of the next 30 nodes around a ring, as along a road | 120 MB | 503 MB | 821 MB | 37 to 58 s |

The memory includes the caller's own queue, of about 20 MB. The slowest single removal took 0.4 s.

The owner has decided: that cost is acceptable, and README.md gives it, with a figure to plan by.
