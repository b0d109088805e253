// The order in which an outage cuts its links, so that no hunt searches the largest part that
// remains.
//
// A hunt searches the smaller side of a cut. In the wrong order that can be the largest part, while
// the other side is many small ones that haven't been cut apart yet. So a cut always takes off the
// smallest tip, which is a side that has none of the other links in it. The rest of the tree has
// another tip that's as large, and each will stay in one part. So either the side is at most half
// of its part, or another part is as large as it is.

import ./ends { DirectedEnds, Ends, has_pair }
import ./forest { Forest }
import ./tours { TourPlace }

// A tour crosses each link twice, once toward each end. A link's crossings have the numbers 2i and
// 2i + 1, and those that are left make a ring in the order of their tour.
data Crossing { previous: Size = 0, next: Size = 0, is_cut: Bool = false }

// The side that a crossing leads to, if the next one comes straight back. It has at least `size`
// nodes, and is measured when its turn comes, since others that were cut may be mended onto it.
data Tip { crossing: Size, size: Int }

pub type CutOrder { crossings: List<Crossing>, tips: Heap<Tip> = Heap() }

// Leaves out the links of small trees, whose hunts are short in any order.
pub fn CutOrder.new(forest: Forest, links: [Ends]) -> CutOrder {
  var order = CutOrder { crossings: List.filled(2 * links.size, Crossing {}) }
  var stops = List<(TourPlace, Size)>()
  for crossing in 0..2 * links.size {
    (from, to) = ends_of(crossing, links)
    if forest.place_in_tour(from, to) is some(place) { stops.push((place, crossing)) }
  }

  stops.sort_by_int(((place, _)) => (Int(place.label) << 32) + place.offset)
  for tour in stops.chunks_by(((place, _)) => place.label) {
    for i in 0..tour.size { order.chain(tour[i].1, tour[(i + 1) % tour.size].1) }
  }

  order
}

// Returns the next of the links to cut. The last one that it returned has to be gone.
pub fn CutOrder.next(edit self, forest: Forest, links: [Ends]) -> DirectedEnds? {
  claim if result is some((a, b)) { has_pair(links, a, b) and forest.role(a, b) == :link }

  // A tip goes back at most once, since the forest doesn't change during this call.
  for _ in 0..=@tips.size {
    tip = try @tips.pop(is_smaller)
    there = @crossing(tip.crossing)
    if there.is_cut { continue }

    (from, to) = ends_of(tip.crossing, links)
    if forest.size_beyond(from, to) is some(size) and size > tip.size {
      @tips.push(Tip { ..tip, size }, is_smaller)
      continue
    }

    @crossing(tip.crossing).is_cut = true
    @crossing(there.next).is_cut = true
    if there.previous != there.next { @chain(there.previous, @crossing(there.next).next) }
    return (from, to)
  }

  panic("a tip that has just been measured hasn't grown")
}

// Has one crossing follow another, and notes the tip between them if they're of one link.
fn CutOrder.chain(edit self, first: Size, second: Size) {
  @crossing(first).next = second
  @crossing(second).previous = first
  if first / 2 == second / 2 { @tips.push(Tip { crossing: first, size: 1 }, is_smaller) }
}

inline fn CutOrder.crossing(self, number: Size) -> edit Crossing {
  @crossings.get(number) else no_such_crossing()
}

fn ends_of(crossing: Size, links: [Ends]) -> DirectedEnds {
  (a, b) = links.get(crossing / 2) else no_such_crossing()
  if crossing % 2 == 0 { (a, b) } else { (b, a) }
}

fn no_such_crossing() -> never { panic("a ring has only the links' crossings") }

fn is_smaller(a: Tip, b: Tip) -> Bool { a.size < b.size }
