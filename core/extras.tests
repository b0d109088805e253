test "each pair's extra edges are counted, and go one at a time" {
  var extras = Extras.new()
  for ends in [(1, 2), (1, 1), (1, 2)] { extras.add((u32(ends.0), u32(ends.1))) }
  expect extras.count((1, 2)) == 2 and extras.count((1, 1)) == 1 and extras.count((1, 3)) == 0
  expect extras.remove_one(each((0, 1), (1, 3))) == 0
  expect extras.remove_one((1, 2)) == 2
  expect extras.remove_one((1, 2)) == 1
  expect extras.remove_one((1, 2)) == 0
  expect extras.counts.size == 1
}
