// The terms of the claims about one node's row.

part of row

// A row as claims see it, wherever it's stored.
pub spec data Row { words: List<u32>, counts: Counts }

// Its neighbors and its arcs fit without overlapping, and no neighbor is there twice.
pub spec fn Row.is_valid(self) -> Bool {
  @counts.links <= @counts.all
    and @counts.words() <= @words.size
    and (every i in 0..@counts.all { @words[i] < max_nodes })
    and every i in 0..@counts.all, j in 0..i { @words[i] != @words[j] }
}

pub spec fn Row.has_at(self, at: Int, neighbor: u32) -> Bool {
  0 <= at < @counts.all and at < @words.size and @words[at] == neighbor
}

pub spec fn Row.position_of(self, neighbor: u32) -> u32? {
  claim if result is some(at) { @has_at(at, neighbor) }
  claim every at in 0..@counts.all {
    not @has_at(at, neighbor) or (result is some(first) and first <= at)
  }

  at = try @words.find(neighbor)
  if at < @counts.all { u32(at) } else { none }
}

pub spec fn Row.role_of(self, neighbor: u32) -> Role? {
  claim (result is not none) == any at in 0..@counts.all { @has_at(at, neighbor) }
  claim (result == :link) == any at in 0..@counts.links { @has_at(at, neighbor) }

  if (try @position_of(neighbor)) < @counts.links { :link } else { :spare }
}

// The role that the neighbor has afterward.
pub spec fn Change.role(self) -> Role? {
  match self {
    :add_spare => :spare
    :add_link(_, _) => :link
    :remove_spare(_) | :remove_link(_, _) => none
  }
}

pub spec fn Row.allows(self, change: Change, neighbor: u32) -> Bool {
  match change {
    :add_spare | :add_link(_, none) => neighbor < max_nodes and @role_of(neighbor) is none
    :remove_spare(at) | :add_link(_, some(at)) => @has_at(at, neighbor) and at >= @counts.links
    :remove_link(at, last_raised) => @has_at(at, neighbor) and at <= last_raised < @counts.links
  }
}

// One neighbor has a given role, and each other has the role that it had.
pub spec fn Row.is_after(self, before: Row, neighbor: u32, role: Role?) -> Bool {
  every other: u32 {
    @role_of(other) == if other == neighbor { role } else { before.role_of(other) }
  }
}

pub spec fn Row.differs_only_at(self, moved: Moved, before: Row) -> Bool {
  every at in 0..min(@counts.all, @words.size) {
    moved.has(u32(at)) or before.has_at(at, @words[at])
  }
}

// They have the same neighbors in the same order, but may differ in their room.
pub spec fn Row.is_like(self, other: Row) -> Bool {
  @counts == other.counts
    and @counts.words() <= @words.size
    and every at in 0..@counts.all { other.has_at(at, @words[at]) }
}
