# connectivity
Tracks the connected pieces of an undirected graph as edges come and go in any order, and announces
each split and merge.
