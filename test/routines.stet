// Draws routines, which are a few edits that a network repeats for ever, and checks that each soon
// gets cheap. Alone, it has to take about as long on a large site as on a small one, which covers
// work that no counter sees. Amid other removals, its hunts have to become short.
import random
import ../connectivity { Graph }

// A site is a run of nodes. The first is its hub, and the next hundred have no other edges.
type Shape = wheel | twin_hubs | ladder

// Where an edge can end. The core is a run that's longer than the site.
type Spot = hub | near | middle | far | core

type Edge = (Spot, Spot)

// A line moves between two edges, by one step that adds the next and one that removes the last.
type Line = [Edge; 2]
data Step { line: Int, is_addition: Bool }

data Routine { shape: Shape, lines: List<Line>, steps: List<Step> }

const small_site = 2000
const large_site = 300_000
const routine_count = 150

// How many times as long a routine may take on the large site, whose trees are deeper.
const max_slowdown = 10

// The steps that a removal may take once a routine has settled. A site has many times more edges.
const quick_steps = 500

fn Routine.draw(edit rng: random.Rng) -> Routine {
  // Most of what happens in a network happens at its hubs.
  sources: List<Spot> = [:hub, :hub, :hub, :hub, :near, :middle]
  var lines = List<Line>(), steps = List<Step>()
  for line in 0..2 + rng.below(2) {
    target = if line == 0 { Spot.core } else { [Spot.far, :far, :core][rng.below(3)] }
    (first, second) = (sources[rng.below(sources.size)], sources[rng.below(sources.size)])
    lines.push([(first, target), (second, target)])
    for is_addition in [true, false] { steps.push(Step { line, is_addition }) }
  }

  rng.shuffle(edit steps)
  Routine { shape: Shape.all[rng.below(Shape.all.size)], lines, steps }
}

// A site and its core, as they are partway through a routine.
type Network { graph: Graph, site_size: Size, rounds: Int = 0 }

fn Network.new(shape: Shape, site_size: Size) -> Network {
  var graph = Graph.new(2 * site_size + 1)
  for node in 1..graph.node_count() {
    if node != site_size { graph.add_edge(node - 1, node) }
    if not 100 < node < site_size - 10 { continue }
    graph.add_edge(if shape is :ladder { node - 2 } else { 0 }, node)
    if shape is :twin_hubs { graph.add_edge(site_size / 2, node) }
  }

  Network { graph, site_size }
}

// The edge that a line uses in a round. No two lines or turns share one.
fn Network.edge(self, routine: Routine, line: Int, round: Int) -> (Int, Int) {
  (source, target) = routine.lines[line][round % 2]
  offset = 2 * line + round % 2
  (@node_at(source, offset), @node_at(target, offset))
}

fn Network.node_at(self, spot: Spot, offset: Int) -> Int {
  match spot {
    :hub => 0
    :near => 1
    :middle => @site_size / 2
    :far => @site_size - 1 - offset
    :core => @site_size + offset
  }
}

fn Network.starting(self, routine: Routine) -> Network {
  var network = self
  for line in 0..routine.lines.size {
    (a, b) = @edge(routine, line, 0)
    network.graph.add_edge(a, b)
  }

  network
}

fn Network.take_step(edit self, routine: Routine, step: Step) {
  (a, b) = @edge(routine, step.line, @rounds + Int(step.is_addition))
  if step.is_addition { @graph.add_edge(a, b) } else { @graph.remove_edge(a, b) }
}

// The time of the quickest batch of rounds, which leaves out both a slow start and a busy machine.
fn Network.settled_time(edit self, routine: Routine) -> Duration {
  var quickest = 1h
  for _ in 0..20 {
    began = Clock.monotonic()
    for _ in 0..20 {
      for step in routine.steps { @take_step(routine, step) }
      @rounds += 1
    }

    quickest = min(quickest, Clock.monotonic() - began)
  }

  quickest
}

// Whether the hunts become short, and stay so, though each step follows many removals elsewhere.
fn Network.settles_amid(edit self, routine: Routine, traffic: Size) -> Bool {
  (a, b) = (@graph.add_node(), @graph.add_node())
  for round in 0..200 {
    for step in routine.steps {
      for _ in 0..traffic {
        @graph.add_edge(a, b)
        @graph.remove_edge(a, b)
      }

      before = @graph.hunt_steps()
      @take_step(routine, step)
      if round >= 150 and @graph.hunt_steps() - before > quick_steps { return false }
    }

    @rounds += 1
  }

  true
}

// The same shape at both sizes.
data Sites { small: Network, large: Network }

fn Sites.new(shape: Shape) -> Sites {
  Sites { small: Network.new(shape, small_site), large: Network.new(shape, large_site) }
}

fn Sites.is_slow(self, routine: Routine) -> Bool {
  var on_small = @small.starting(routine), on_large = @large.starting(routine)
  on_large.settled_time(routine) > on_small.settled_time(routine) * max_slowdown
}

fn main() -> u8 {
  built = Shape.all.map(shape => Sites.new(shape))
  var rng = random.new(1), failures = 0
  for number in 0..routine_count {
    routine = Routine.draw(edit rng)
    var is_slow = built[Int(routine.shape)].is_slow(routine)

    // A stall can outlast all the batches, and now and then a Map is slow for one key. Unlike a
    // fault in the package, neither comes back when the sites are built again.
    for _ in 0..2 {
      is_slow = is_slow and Sites.new(routine.shape).is_slow(routine)
    }

    if is_slow {
      Console.print("slow on the large site: {routine}")
      failures += 1
    }

    var busy = built[Int(routine.shape)].small.starting(routine)
    traffic = 1 << (number % 8)
    if not busy.settles_amid(routine, traffic) {
      Console.print("still searching, amid {traffic} removals a step: {routine}")
      failures += 1
    }
  }

  Console.print("{failures} failures in {routine_count} routines")
  u8(failures > 0)
}
