// The steps of asking what losing an edge would cut off.
//
// A question starts as a trial, which removes the edge and puts it back. That suits a graph that
// keeps changing. But trying every edge of a long chain of rings would raise it through all the
// layers, which takes over a minute at a million nodes, and slows later calls. So once the trials'
// work is in proportion to the graph, a survey finds all of its bridges. That has the answers until
// two nodes get their first edge or lose their last. It doesn't see loops or parallel edges, since
// they change no answer but their own pair's, which a question gets by counting that pair's edges.

part of connectivity

// What the questions have done since the layers' edges changed. The trials' work is in hunts'
// steps.
type Inquiry = tried(Int) | surveyed(Bridges)

// What a trial counts for, besides its hunts.
const trial_steps = 16

// Drops the survey, or else the trials' work toward one, since the layers' edges are changing.
inline fn Inquiry.drop_survey(edit self) { self = :tried(0) }

fn Graph.survey_if_due(edit self) {
  claim @looks_like(old self) and identical(@edges, old @edges) and identical(@pairs, old @pairs)

  // This is less than the hunts' allowance in a sparse graph, so that the trials seldom raise much.
  most_work = (@numbers_used() + @joined_pairs) / 4
  if @inquiry is :tried(work) and work > most_work {
    proof layers_have_pairs(self)
    @inquiry = :surveyed(Bridges.new(@layers, @pairs))

    // Later removals would otherwise raise edges to make up for the looks that the trials took.
    @layers.renew_allowance()
  }
}

fn Graph.cutoff_in(self, bridges: Bridges, a: u32, b: u32) -> Cutoff? {
  proved require are_same_but_for_loops(bridges.edges, @pairs)
  proved require @multiplicity(a, b) == 1 and a != b
  claim if @is_trusted() { as_loss(result) == @loss(a, b) }

  proof if @is_trusted() { sides_make_piece(self, a, b) }
  proof loops_change_no_side(bridges.edges, @pairs, a, b)
  (near, far) = if bridges.size_beyond(a, b) is none { (b, a) } else { (a, b) }
  beyond = try bridges.size_beyond(near, far)
  rest = @register().size_apart_from(beyond, @tree_of(near))
  (kept, detached) =
    split_keeper_first(Side { member: near, size: rest }, Side { member: far, size: beyond })
  Cutoff { end: detached.member, detached_size: detached.size, kept_size: kept.size }
}

// Removes an edge to see what happens, and puts it back. The side that was kept is the larger or
// the older, so the merge restores its identifier, and the split's new one is taken back.
//
// The removal and the addition each call `drop_survey`, which wipes the count of the trials' work.
// So that's passed in as `earlier_work`, and put back afterward with this trial's added.
fn Graph.try_losing(edit self, a: Int, b: Int, earlier_work: Int) -> Cutoff? fails Problem {
  spec before = old self

  proved require @multiplicity(a, b) == 1 and a != b
  claim succeeds and @looks_like(before)
  claim if succeeds and @is_trusted() {
    as_loss(result) == before.loss(a, b) and as_loss(result) == @loss(a, b)
  }

  (ids_used, steps) = (@register().ids_used, @hunt_steps())
  split = @remove_edge(a, b)
  var cutoff: Cutoff? = none
  if split is some(Split { kept, detached }) {
    end = if @piece_of(a).id == detached.id { a } else { b }
    cutoff = Cutoff { end, detached_size: detached.size, kept_size: kept.size }
  }

  prove as_loss(cutoff) == @loss_in(split, a, b)
  spec parted = self
  merge = @add_edge(a, b)
  prove if @is_trusted() { parted.is_trusted() and (merge is none) == (split is none) }
  proof if @is_trusted() and split is some(apart) and merge is some(together) {
    merge_undoes_split(before, parted, self, a, b, apart, together)
  }

  prove if @is_trusted() {
    has_same_pieces(before.register(), @register()) and @has_moved_none(before)
  }

  @take_back_ids(ids_used)
  @inquiry = :tried(earlier_work +% trial_steps +% (@hunt_steps() -% steps))
  proof same_edges_lose_same(before, self, a, b)
  cutoff
}
