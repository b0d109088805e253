# Reviews

## 2027-01-07, of dbc777d
No bug found.

### What was tried
- About 100,000 random runs against a plain version written for this review, on graphs of 18 to
  about 500,000 nodes, in eight shapes (scattered, mesh, hubs, nested clusters, chains, trees and
  others). They mixed insertions, removals, lone questions, long runs of questions, outages and new
  nodes, with loops and parallel edges. Each event, answer and account was compared, and now and
  then every piece and list of neighbors. About half had a smaller allowance for hunts, and they
  reached 11 layers. There was no wrong answer and no panic.
- Eleven shapes at a million nodes. Asking about every edge took at most 1.5 s, in order or
  shuffled. Removing every edge or every node, one by one or (for edges) in one outage, took at most
  7 s.
- Asking about every edge of a million nodes after 30 million others had come and gone took 3 s.
- README.md's example, `stet add` (26 panics and 7 guards, as it says), an empty graph, an empty
  outage, an outage of every node, a million loops, and the lowest and highest numbers as nodes and
  identifiers.

### For the owner to decide
**Is it all right that a sweep of questions is over 100 times slower if edges change during it?**
README.md says that a survey lasts "until an edge comes or goes", so this looks deliberate, and the
answers stay right. But a planner who mends weak lines as they're found would meet it.

The input is a million nodes, with an edge from each k to k + 1, and from each multiple of 4, k, to
k + 3. That's a chain of rings, with 249,999 bridges. Each edge is asked about once, shuffled.

| What else is done | Time | Peak memory |
|-|-|-|
| Nothing | 0.25 s | 249 MB |
| Each bridge gets a parallel edge, after the sweep | 0.28 s | 412 MB |
| Each bridge gets a parallel edge, as it's found | 38 s | 643 MB |
| After every 1,000 questions, an edge is added between two nodes outside the chain | 44 s | 680 MB |
| The same, after every 10,000 | 22 s | 627 MB |

The memory includes the caller's own lists, and 200,000 removals after the sweep. With an edge added
after every 1,000 questions, a ladder took 29 s, and test/cutoffs.stet's feeder 47 s. Its mesh, peers
and wiring took 2 to 3 s. Mending the chain's bridges as they're found, in the order of the edges,
took 2 s.
