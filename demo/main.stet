// A program that uses the package. It watches a power grid as a storm takes its lines down, and
// says which towns go dark and when they're back.
import connectivity { Graph, PieceId }

// A node is a number, so each case's position serves as its node.
type Place = plant | ashby | brill | croft | dunmow | elstow

const lines: List<(Place, Place)> = [
  (:plant, :ashby),
  (:plant, :ashby),
  (:ashby, :brill),
  (:brill, :croft),
  (:croft, :ashby),
  (:croft, :dunmow),
  (:dunmow, :elstow),
]

fn names_in(grid: Graph, id: PieceId) -> Text {
  nodes = grid.nodes_in(id) else panic("the piece was just announced")
  nodes.map(node => Place.all[node].name).join(", ")
}

fn lose_line(edit grid: Graph, a: Place, b: Place) {
  Console.print("{a.name}-{b.name} is down")
  split = grid.remove_edge(Int(a), Int(b)) else return Console.print("  there's another way")

  // The larger side keeps the identifier, but that needn't be the side with the plant.
  powered = grid.piece_of(Int(Place.plant)).id
  for piece in [split.kept, split.detached] {
    state = if piece.id == powered { "has power" } else { "is dark" }
    Console.print("  piece {piece.id} {state}: {names_in(grid, piece.id)}")
  }
}

fn build_line(edit grid: Graph, a: Place, b: Place) {
  Console.print("{a.name}-{b.name} is up")
  merge = grid.add_edge(Int(a), Int(b)) else return
  Console.print("  piece {merge.kept.id} takes in piece {merge.absorbed.id}")
  Console.print("  it now has {merge.kept.size} of the {grid.node_count()} places")
}

fn main() {
  var grid = Graph.new(Place.all.size)
  for (a, b) in lines { grid.add_edge(Int(a), Int(b)) }

  lose_line(edit grid, :plant, :ashby)
  lose_line(edit grid, :brill, :croft)
  lose_line(edit grid, :croft, :dunmow)
  lose_line(edit grid, :plant, :ashby)
  build_line(edit grid, :plant, :elstow)
  build_line(edit grid, :dunmow, :brill)
}
