// Asks what losing an edge would cut off, at full size. The limits on time go by how long a graph
// took to build, or to sweep with no edits, so that they suit any machine.
import connectivity { Cutoff, Graph }
import random
import ./support/checks { Stopwatch, build, verify }

// Wiring is runs that branch off anywhere, and a feeder is one long run. In both, every twentieth
// node has a tie to a nearby one.
type Network = mesh | peers | wiring | feeder

const node_count = 1_000_000

fn edges_of(network: Network, edit rng: random.Rng) -> List<(Int, Int)> {
  var edges = List<(Int, Int)>()
  for node in 1..node_count {
    match network {
      :mesh => {
        if node % 1000 != 0 { edges.push((node - 1, node)) }
        if node >= 1000 { edges.push((node - 1000, node)) }
      }
      :peers => for _ in 0..4 { edges.push((node, rng.below(node_count))) }
      :wiring | :feeder => {
        is_branch = network is :wiring and rng.below(50) == 0
        edges.push((if is_branch { rng.below(node) } else { node - 1 }, node))
        if node % 20 == 0 { edges.push((node, node - 2 - rng.below(18))) }
      }
    }
  }

  edges
}

// Removes an edge and puts it back, and returns what a question should have said.
fn lose_and_mend(edit graph: Graph, a: Int, b: Int) -> Cutoff? {
  cutoff = graph.remove_edge(a, b).map(split => Cutoff {
    end: if graph.piece_of(a) == split.detached { a } else { b },
    detached_size: split.detached.size,
    kept_size: split.kept.size,
  })

  graph.add_edge(a, b)
  cutoff
}

fn ask_along_path() {
  var (graph, building) = build(node_count, List.filled_by(node_count - 1, k => (k, k + 1)))
  watch = Stopwatch.start()
  for k in 0..=999_998 {
    expected = if k <= 499_998 {
      Cutoff { end: k, detached_size: k + 1, kept_size: 999_999 - k }
    } else {
      Cutoff { end: k + 1, detached_size: 999_999 - k, kept_size: k + 1 }
    }

    verify(graph.cutoff_if_lost(k, k + 1) == expected, "the shorter stretch is cut off")
    watch.verify_within(building * 100, "a question doesn't walk the path")
  }

  Console.print("path: {watch.elapsed().ms()} ms")
}

// A planner asks about every line. Then an operator takes some out, and asks again before each.
fn plan_and_repair(network: Network, is_shuffled: Bool) {
  var rng = random.new(1), edges = edges_of(network, edit rng)
  var (graph, building) = build(node_count, edges)
  if is_shuffled { rng.shuffle(edit edges) }

  watch = Stopwatch.start()
  pieces = graph.pieces()
  answers = edges.map(((a, b)) => {
    watch.verify_within(building * 100, "asking about every edge takes seconds")
    graph.cutoff_if_lost(a, b)
  })

  planning = watch.elapsed()
  repair = Stopwatch.start()
  verify(graph.pieces() == pieces and graph.edge_count == edges.size, "asking changes nothing")
  for _ in 0..10_000 {
    at = rng.below(edges.size)
    (a, b) = edges[at]
    verify(graph.cutoff_if_lost(b, a) == answers[at], "the same graph gets the same answer")
    verify(lose_and_mend(edit graph, a, b) == answers[at], "a removal bears the answer out")
    repair.verify_within(building * 500, "a lone question doesn't make a survey")
  }

  order = if is_shuffled { "shuffled" } else { "in order" }
  Console.print(
    "{network}, {order}: {planning.ms()} ms to plan and {repair.elapsed().ms()} to repair, after {building.ms()} to build"
  )
}

// Rings of four nodes, each with one line to the next.
fn chain_of_rings() -> List<(Int, Int)> {
  var edges = List<(Int, Int)>()
  for k in 0..node_count {
    if k + 1 < node_count { edges.push((k, k + 1)) }
    if k % 4 == 0 { edges.push((k, k + 3)) }
  }

  edges
}

fn answer_in_chain(a: Int, b: Int) -> Cutoff? {
  if b != a + 1 or b % 4 != 0 { return none }
  if a <= 499_995 {
    return Cutoff { end: a, detached_size: a + 1, kept_size: 999_999 - a }
  }

  Cutoff { end: a + 1, detached_size: 999_999 - a, kept_size: a + 1 }
}

// What a planner does during a sweep.
type Habit = only_asks | doubles_weak_lines | flaps_a_loop

// Asks about each of the chain's edges, shuffled, and returns the time that it took.
fn sweep_chain(habit: Habit, time_limit: Duration) -> ignorable Duration {
  var rng = random.new(1), edges = chain_of_rings()
  var (graph, _) = build(node_count, edges)
  verify(graph.edge_count == 1_249_999, "the chain has all its edges")
  rng.shuffle(edit edges)

  watch = Stopwatch.start()
  for asked, (a, b) in edges {
    if habit is :flaps_a_loop and asked % 1000 == 0 { graph.add_edge(0, 0) }
    if habit is :flaps_a_loop and asked % 1000 == 500 { graph.remove_edge(0, 0) }
    answer = graph.cutoff_if_lost(a, b)
    verify(answer == answer_in_chain(a, b), "just the lines between rings are weak")
    if habit is :doubles_weak_lines and answer is not none { graph.add_edge(a, b) }
    watch.verify_within(time_limit, "a planner who {habit} isn't slowed")
  }

  took = watch.elapsed()
  if habit is :doubles_weak_lines {
    verify(graph.edge_count == 1_499_998, "each weak line was doubled")
    verify(edges.all(((a, b)) => graph.cutoff_if_lost(a, b) is none), "no line is weak now")
  }

  Console.print("chain, {habit}: {took.ms()} ms")
  took
}

// Adds a loop or a parallel edge, or takes away some that it added, singly or in an outage.
fn draw_edit(
  edit graph: Graph,
  edges: [(Int, Int)],
  edit added: List<(Int, Int)>,
  edit rng: random.Rng,
) {
  (a, b) = edges[rng.below(edges.size)]
  if added.size < 1000 {
    edge = if rng.chance(0.5) { (a, a) } else { (b, a) }
    graph.add_edge(edge.0, edge.1)
    added.push(edge)
  } else if rng.chance(0.5) {
    (c, d) = added.swap_remove(rng.below(added.size))
    graph.remove_edge(c, d)
  } else {
    graph.apply_outage(
      [],
      List.filled_by(rng.below(4), _ => added.swap_remove(rng.below(added.size))),
    )
  }
}

// Loops and parallel edges come and go during a sweep, about once in so many questions.
fn plan_amid_edits(network: Network, questions_per_edit: Size) {
  var rng = random.new(1), edges = edges_of(network, edit rng), added = List<(Int, Int)>()
  var (graph, building) = build(node_count, edges)
  rng.shuffle(edit edges)

  var unedited = copy graph
  answers = edges.map(((a, b)) => unedited.cutoff_if_lost(a, b))
  for _ in 0..1000 { draw_edit(edit graph, edges, edit added, edit rng) }

  watch = Stopwatch.start()
  for at, (a, b) in edges {
    if rng.below(questions_per_edit) == 0 { draw_edit(edit graph, edges, edit added, edit rng) }
    expected = if graph.edges_between(a, b) == 1 { answers[at] } else { none }
    verify(graph.cutoff_if_lost(a, b) == expected, "an edit changes only its own line's answer")
    watch.verify_within(building * 100, "a sweep amid such edits takes seconds")
  }

  took = watch.elapsed()
  Console.print(
    "{network}, an edit in {questions_per_edit}: {took.ms()} ms, after {building.ms()} to build"
  )
}

fn main() {
  ask_along_path()
  unedited = sweep_chain(:only_asks, 30s)
  for habit in [Habit.doubles_weak_lines, :flaps_a_loop] { sweep_chain(habit, unedited * 10) }
  for network in Network.all {
    for is_shuffled in [false, true] { plan_and_repair(network, is_shuffled) }
    for questions_per_edit in [1, 1000] { plan_amid_edits(network, questions_per_edit) }
  }
}
