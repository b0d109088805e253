// The steps of asking what losing an edge would cut off.

part of connectivity

// Removes an edge to see what happens, and puts it back. The side that was kept is the larger or
// the older, so the merge restores its identifier, and the split's new one is taken back.
fn Graph.try_losing(edit self, a: Int, b: Int) -> Cutoff? fails Problem {
  ids_used = @register().ids_used
  var cutoff: Cutoff? = none
  if @remove_edge(a, b) is some(Split { kept, detached }) {
    end = if @piece_of(a).id == detached.id { a } else { b }
    cutoff = Cutoff { end, detached_size: detached.size, kept_size: kept.size }
  }

  @add_edge(a, b)
  @take_back_ids(ids_used)
  cutoff
}
