// One node's neighbors in one layer. A link is an edge in the forest, and a spare is any other.
//
// A large graph spends most of its time waiting for memory, so all that's known of a node's edges
// is in one row of words, which is usually within a cache line:
//
//   raised links, top links, spares, (room), ..., the third link's arc, the second link's arc
//
// The first link's arc is the node's home. A raised link is known to be in the layer above too.

part terms/row, proofs/row

import ./branchless { pick }
import ./limits { max_nodes }
import ./tours { Arc }

pub type Role = link | spare

type Bit = u32 where it <= 1

// `all` counts both links and spares. `flagged` is 1 if the node's home has `spares_flag`, or
// else 0. It's set with any spare, and stays until a hunt finds none.
pub data Counts { links: u32, all: u32, flagged: Bit }

// What happens to one neighbor.
pub type Change =
  | add_spare
  | remove_spare(u32)      // This has its position.
  | add_link(Arc, u32?)    // This has its position as a spare, if it was one.
  | remove_link(u32, u32)  // This has its position, and the last raised link's if that's later.

// The positions that a change may have given another neighbor, in order.
pub type Moved = [u32; 3]

pub fn Counts.arcs(self) -> Size { @links - u32(@links > 0) }

pub fn Counts.words(self) -> Size { @all + @arcs() }

// The number of free words that a row needs.
pub inline fn Change.room(self) -> Size {
  match self {
    :add_spare => 1
    :add_link(_, spare_at) => 1 + Int(spare_at is none)
    :remove_spare(_) | :remove_link(_, _) => 0
  }
}

pub inline fn Change.apply(self, neighbor: u32, edit words: [u32], edit counts: Counts) -> Moved {
  spec before = Row { words: old words, counts: old counts }

  proved require before.is_valid() and before.allows(self, neighbor)
  proved require counts.words() + @room() <= words.size
  claim Row { words, counts }.is_valid()
    and counts.links >= old counts.links - Int(self is :remove_link(_, _))
  claim Row { words, counts }.is_after(before, neighbor, @role())
  claim Row { words, counts }.differs_only_at(result, before)

  Counts { links, all, .. } = counts
  proof pigeonhole_in_range(words[..all], listed => listed, 0, max_nodes)
  match self {
    :add_spare => {
      words[all] = neighbor
      (counts.all, counts.flagged) = (all + 1, 1)
      [all; 3]
    }
    :remove_spare(at) => {
      words[at] = words[all - 1]
      counts.all = all - 1
      [at; 3]
    }
    :add_link(arc, spare_at) => {
      hole = spare_at else all
      words[hole] = words[links]
      words[arc_position(words, links)] = arc
      words[links] = neighbor
      (counts.links, counts.all) = (links + 1, all + u32(spare_at is none))
      [links, hole, hole]
    }
    :remove_link(at, last_raised) => {
      // The last entry of each kind fills the hole that the one before it leaves.
      if last_raised != at { move_link(edit words, last_raised, at) }
      move_link(edit words, links - 1, last_raised)
      words[links - 1] = words[all - 1]
      (counts.links, counts.all) = (links - 1, all - 1)
      [at, last_raised, links - 1]
    }
  }
}

// The arc of the link at a position, where the first link's is given.
pub inline fn arc_in(words: [u32], first: Arc, at: u32) -> Arc {
  proved require at < words.size

  pick(at == 0, first, words[arc_position(words, at)])
}

// The first link has no arc in the row, so this gives its own position, which spares a branch.
inline fn arc_position(words: [u32], at: u32) -> Int {
  claim result == if at == 0 { 0 } else { words.size - at }

  (words.size - at) * Int(at != 0)
}

// Moves a link toward the front. It leaves its arc behind if it becomes the first.
inline fn move_link(edit words: [u32], from: u32, to: u32) {
  proved require to <= from < words.size

  neighbor = words[from]
  words[arc_position(words, to)] = words[arc_position(words, from)]
  words[to] = neighbor
}
