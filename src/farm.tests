fn neighbors_in_three_by_three(valve: ValveId, reach: u32) -> List<ValveId> {
  copy Farm.new(3, 3, reach).neighbors_of(valve)
}

test neighbors_in_three_by_three {
  5, 0           => []
  5, 1           => [2, 4, 6, 8]
  3, 1           => [2, 6]
  1, 2           => [2, 3, 4, 5, 7]
  1, 0xffff_ffff => [2, 3, 4, 5, 6, 7, 8, 9]
}

test "a cut link or a valve that's off splits a line, and a new link joins it" {
  var farm = Farm.new(5, 1)
  expect farm.islands(_ => true) == [[1, 2, 3, 4, 5]]
  expect farm.islands(valve => valve != 3) == [[1, 2], [3], [4, 5]]
  farm.cut(2, 1)
  expect farm.islands(_ => true) == [[1], [2, 3, 4, 5]]
  farm.link(1, 5)
  expect farm.islands(valve => valve != 3) == [[1, 4, 5], [2], [3]]
  expect farm.neighbors_of(5) == [4, 1]
}

test "the pairs that are counted are the links that are made" {
  (columns, rows) = (each(1..=7), each(1..=7))
  for reach in [u32(0), 1, 2, 3, 4, 5, 6, 7, 8, 9, 0xffff_ffff] {
    link_ends = Farm.new(columns, rows, reach).neighbors.sum(near => near.size)
    expect 2 * pairs_within_reach(columns, rows, reach) == link_ends
  }
}
