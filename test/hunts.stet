// Checks that removals don't search the same side again and again, and that outages don't search
// the largest part. It counts the hunts' steps, so its limits can be tight, and it gives the same
// verdict on any machine.
import random
import ../connectivity { Graph }

// How each half of the graph is wired. All but `hub` start from a ring.
type Shape = few_chords | some_chords | many_chords | mesh | hub

// Where the bridge between the halves is, and whether there's a second one to find.
type Bridging = fixed | moving | doubled

const flaps = 1000

// A removal that takes more steps than this is slow.
const quick_steps = 500

fn two_halves(shape: Shape, half: Size, edit rng: random.Rng) -> Graph {
  var graph = Graph.new(2 * half)
  for first in [0, half] {
    for i in 0..half {
      far_ends: List<Int> = match shape {
        :few_chords => if i % 16 == 0 { [i + 1, rng.below(half)] } else { [i + 1] }
        :some_chords => if i % 4 == 0 { [i + 1, rng.below(half)] } else { [i + 1] }
        :many_chords => [i + 1, rng.below(half), rng.below(half)]
        :mesh => [i + 1, i + half.isqrt()]
        :hub => [0, 1]
      }

      for far_end in far_ends { graph.add_edge(first + i, first + far_end % half) }
    }
  }

  graph
}

// Adds and removes a bridge over and over. Returns whether the hunts kept within their limits.
fn flap(shape: Shape, bridging: Bridging, half: Size, most_slow: Size) -> Bool {
  var rng = random.new(1), slow = 0
  var graph = two_halves(shape, half, edit rng), bridge = (2, half + 2)
  for _ in 0..flaps {
    next = if bridging is :fixed { bridge } else { (rng.below(half), half + rng.below(half)) }
    if graph.edges_between(bridge.0, bridge.1) == 0 { graph.add_edge(bridge.0, bridge.1) }
    if bridging is :doubled { graph.add_edge(next.0, next.1) }

    before = graph.hunt_steps()
    is_split = graph.remove_edge(bridge.0, bridge.1) is not none
    if is_split == (bridging is :doubled) { panic("just the last bridge splits the halves") }
    slow += Int(graph.hunt_steps() - before > quick_steps)
    bridge = next
  }

  Console.print("{shape}, {bridging}, {2 * half} nodes: {slow} slow, {graph.hunt_steps()} steps")
  slow <= most_slow and graph.hunt_steps() <= 7 * half + 20 * flaps
}

// Removes a bridge over and over, with thousands of quick removals elsewhere in between.
fn flap_amid_traffic() -> Bool {
  half = 500_000
  var rng = random.new(1), slow = 0
  var graph = two_halves(:some_chords, half, edit rng)
  (a, b) = (graph.add_node(), graph.add_node())
  for _ in 0..200 {
    graph.add_edge(2, half + 2)
    before = graph.hunt_steps()
    if graph.remove_edge(2, half + 2) is none { panic("the bridge splits the halves") }
    slow += Int(graph.hunt_steps() - before > quick_steps)
    for _ in 0..4000 {
      graph.add_edge(a, b)
      graph.remove_edge(a, b)
    }
  }

  Console.print("amid traffic, {2 * half} nodes: {slow} slow")
  slow <= 33
}

// A node leaves that joined a well-wired core to four drawn branches, each half as large, and some
// of the branches' edges go too. Only the core has spares, so a hunt is short unless it's there.
fn spares_core(edit rng: random.Rng) -> Bool {
  (core, branch) = (10_000, 5000)
  var numbers = List.filled_by(core + 1 + 4 * branch, node => node)
  rng.shuffle(edit numbers)

  var graph = Graph.new(numbers.size), lost = List<(Int, Int)>()
  for node in 1..=core { graph.add_edge(numbers[node - 1], numbers[node]) }
  for _ in 0..4 * core {
    graph.add_edge(numbers[rng.below(core)], numbers[rng.below(core)])
  }

  (reach, loss) = (1 << rng.below(13), 1 << rng.below(13))
  for node in core + 1..numbers.size {
    earlier = (node - core - 1) % branch
    parent = if earlier == 0 { core } else { node - 1 - rng.below(min(reach, earlier)) }
    graph.add_edge(numbers[parent], numbers[node])
    if rng.below(loss) == 0 { lost.push((numbers[parent], numbers[node])) }
  }

  [entry] = graph.apply_outage([numbers[core]], lost) else panic("there was one piece")
  if entry.parts[0].size != core { panic("the core is the largest part") }
  Console.print("an outage with {entry.parts.size} parts: {graph.hunt_steps()} steps")
  graph.hunt_steps() < core
}

// A hub leaves, whose spokes go to each node of a well-wired ring, and to more that are alone. The
// ring only becomes one side as its links to the hub are replaced.
fn spares_rim() -> Bool {
  rim = 10_000
  var graph = Graph.new(3 * rim), rng = random.new(1)
  for node in 1..3 * rim { graph.add_edge(0, node) }
  for node in 1..=rim {
    graph.add_edge(node, node % rim + 1)
    for _ in 0..20 { graph.add_edge(node, 1 + rng.below(rim)) }
  }

  graph.remove_node(0)
  Console.print("a hub leaves its rim: {graph.hunt_steps()} steps")
  graph.hunt_steps() < rim
}

fn main() -> u8 {
  var is_within_limits = flap(:some_chords, :moving, 500_000, most_slow: 5), rng = random.new(1)
  for _ in 0..40 {
    if not spares_core(edit rng) { is_within_limits = false }
  }

  if not spares_rim() { is_within_limits = false }
  if not flap_amid_traffic() { is_within_limits = false }
  for shape in Shape.all {
    // The fewer spares a half has, the cheaper a search is, and the more of them precede a raise.
    searches = match shape {
      :few_chords => 17
      :some_chords => 5
      :mesh | :hub => 2
      :many_chords => 1
    }

    for bridging in Bridging.all {
      // A hunt that finds a second bridge stops partway, and leaves the rest to later ones.
      most_slow = if bridging is :doubled { 2 * searches + 8 } else { searches }
      if not flap(shape, bridging, 50_000, most_slow) { is_within_limits = false }
    }
  }

  if is_within_limits { 0 } else { 1 }
}
