// The steps of asking what losing an edge would cut off.
//
// A question starts as a trial, which removes the edge and puts it back. That suits a graph that
// keeps changing. But trying every edge of a long chain of rings would raise it through all the
// layers, which takes over a minute at a million nodes, and slows later calls. So once the trials'
// work is in proportion to the graph, a survey finds all of its bridges. That has the answers until
// an edge comes or goes.

part of connectivity

// What the questions have done since the edges last changed. The trials' work is in hunts' steps.
type Inquiry = tried(Int) | surveyed(Bridges)

// What a trial counts for, besides its hunts.
const trial_steps = 16

fn Graph.survey_if_due(edit self) {
  // This is less than the hunts' allowance in a sparse graph, so that the trials seldom raise much.
  most_work = (@numbers_used() + @joined_pairs) / 4
  if @inquiry is :tried(work) and work > most_work {
    @inquiry = :surveyed(Bridges.new(@layers))

    // Later removals would otherwise raise edges to make up for the looks that the trials took.
    @layers.renew_allowance()
  }
}

fn Graph.cutoff_in(self, bridges: Bridges, a: u32, b: u32) -> Cutoff? {
  (near, far) = if bridges.size_beyond(a, b) is none { (b, a) } else { (a, b) }
  beyond = try bridges.size_beyond(near, far)
  rest = @register().size_apart_from(beyond, @tree_of(near))
  (kept, detached) =
    keeper_first(Side { member: near, size: rest }, Side { member: far, size: beyond })
  Cutoff { end: detached.member, detached_size: detached.size, kept_size: kept.size }
}

// Removes an edge to see what happens, and puts it back. The side that was kept is the larger or
// the older, so the merge restores its identifier, and the split's new one is taken back.
fn Graph.try_losing(edit self, a: Int, b: Int, earlier_work: Int) -> Cutoff? fails Problem {
  (ids_used, steps) = (@register().ids_used, @hunt_steps())
  var cutoff: Cutoff? = none
  if @remove_edge(a, b) is some(Split { kept, detached }) {
    end = if @piece_of(a).id == detached.id { a } else { b }
    cutoff = Cutoff { end, detached_size: detached.size, kept_size: kept.size }
  }

  @add_edge(a, b)
  @take_back_ids(ids_used)
  @inquiry = :tried(earlier_work +% trial_steps +% (@hunt_steps() -% steps))
  cutoff
}
