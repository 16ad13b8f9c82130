import ./region_samples { Sample, all_points, region_of }

test "a region contains the points that every dimension allows" {
  region = region_of([[0, 2], [1]])
  expect region.contains([0, 1]) and region.contains([2, 1])
  expect not region.contains([1, 1]) and not region.contains([0, 0])
}

test "the first point is found unless a dimension allows nothing" {
  expect region_of([[70, 65], [1]]).first_point() == [65, 1]
  expect region_of([[0], []]).first_point() is none
  expect region_of([]).first_point() == []
}

test "narrower means a strict subset of the points" (first: Sample, second: Sample) {
  a = first.region()
  b = second.region()
  in_a = Set.of(all_points().filter(point => a.contains(point)))
  in_b = Set.of(all_points().filter(point => b.contains(point)))
  if in_a.is_empty() { return }
  expect a.is_narrower_than(b) == (in_b.has_all(in_a) and in_a.size < in_b.size)
}

test "regions overlap if they share a point" (first: Sample, second: Sample) {
  a = first.region()
  b = second.region()
  expect a.overlaps(b) == all_points().any(point => a.contains(point) and b.contains(point))
}

test "an intersection has the points that are in both" (first: Sample, second: Sample) {
  a = first.region()
  b = second.region()
  for point in all_points() {
    expect a.intersection(b).contains(point) == (a.contains(point) and b.contains(point))
  }
}
