// Checks that removals don't search the same side again and again. It counts the hunts' steps, so
// its limits can be tight, and it gives the same verdict on any machine.
import random
import ../core/layers { Layers }

// How each half of the graph is wired. All but `hub` start from a ring.
type Shape = few_chords | some_chords | many_chords | mesh | hub

// Where the bridge between the halves is, and whether there's a second one to find.
type Bridging = fixed | moving | doubled

const flaps = 1000

// A removal that takes more steps than this is slow.
const quick_steps = 500

fn add(edit layers: Layers, a: Int, b: Int) {
  if a != b and layers.find_edge(u32(a), u32(b)) is none { _ = layers.add_edge(u32(a), u32(b)) }
}

// Returns whether that split a piece.
fn remove(edit layers: Layers, a: Int, b: Int) -> Bool {
  standing = layers.find_edge(u32(a), u32(b)) else panic("the edge is there")
  layers.remove_edge(u32(a), u32(b), standing) is not none
}

fn two_halves(shape: Shape, half: Size, edit rng: random.Rng) -> Layers {
  var layers = Layers.new(2 * half)
  for first in [0, half] {
    for i in 0..half {
      far_ends: List<Int> = match shape {
        :few_chords => if i % 16 == 0 { [i + 1, rng.below(half)] } else { [i + 1] }
        :some_chords => if i % 4 == 0 { [i + 1, rng.below(half)] } else { [i + 1] }
        :many_chords => [i + 1, rng.below(half), rng.below(half)]
        :mesh => [i + 1, i + half.isqrt()]
        :hub => [0, 1]
      }

      for far_end in far_ends { add(edit layers, first + i, first + far_end % half) }
    }
  }

  layers
}

// Adds and removes a bridge over and over. Returns whether the hunts kept within their limits.
fn flap(shape: Shape, bridging: Bridging, half: Size, most_slow: Size) -> Bool {
  var rng = random.new(1), slow = 0
  var layers = two_halves(shape, half, edit rng), bridge = (2, half + 2)
  for _ in 0..flaps {
    next = if bridging is :fixed { bridge } else { (rng.below(half), half + rng.below(half)) }
    add(edit layers, bridge.0, bridge.1)
    if bridging is :doubled { add(edit layers, next.0, next.1) }

    before = layers.steps()
    is_split = remove(edit layers, bridge.0, bridge.1)
    if is_split == (bridging is :doubled) { panic("just the last bridge splits the halves") }
    slow += Int(layers.steps() - before > quick_steps)
    bridge = next
  }

  Console.print("{shape}, {bridging}, {2 * half} nodes: {slow} slow, {layers.steps()} steps")
  slow <= most_slow and layers.steps() <= 7 * half + 20 * flaps
}

fn main() -> u8 {
  var is_within_limits = flap(:some_chords, :moving, 500_000, most_slow: 5)
  for shape in Shape.all {
    // The fewer spares a half has, the cheaper a search is, and the more of them precede a raise.
    searches = match shape {
      :few_chords => 17
      :some_chords => 5
      :mesh | :hub => 2
      :many_chords => 1
    }

    for bridging in Bridging.all {
      // A hunt that finds a second bridge stops partway, and leaves the rest to later ones.
      most_slow = if bridging is :doubled { 2 * searches + 8 } else { searches }
      if not flap(shape, bridging, 50_000, most_slow) { is_within_limits = false }
    }
  }

  if is_within_limits { 0 } else { 1 }
}
