import ./region_samples { Sample, all_points, is_in, region_of, space_of }

test "a scope contains the points that every dimension allows" {
  scope = Scope(region_of([[0, 2], [1]]), space_of(2, 3))
  expect scope.contains([0, 1]) and scope.contains([2, 1])
  expect not scope.contains([1, 1]) and not scope.contains([0, 0])
}

test "a scope keeps nothing for a dimension in which it allows everything" {
  scope = Scope(region_of([[0, 1, 2], [1], [0, 1, 2], [1, 2]]), space_of(4, 3))
  expect scope.conditions.map(each => (each.dimension, each.lists_all)) == [(1, false), (3, true)]
}

test "narrower means a strict subset of the points" (a: Sample, b: Sample) {
  in_a = Set.of(all_points().filter(point => is_in(point, a.region())))
  in_b = Set.of(all_points().filter(point => is_in(point, b.region())))
  if in_a.is_empty() { return }
  expect a.scope().is_narrower_than(b.scope()) == (in_b.has_all(in_a) and in_a.size < in_b.size)
}

test "a scope reaches a region that has points if they share one" (a: Sample, b: Sample) {
  expect (a.scope().reaches(b.region()) and b.region().first_point() is not none)
    == all_points().any(point => is_in(point, a.region()) and is_in(point, b.region()))
}

test "a scope's intersection with a region has the points that are in both" (a: Sample, b: Sample) {
  both = a.scope().intersection(b.region())
  for point in all_points() {
    expect is_in(point, both) == (is_in(point, a.region()) and is_in(point, b.region()))
  }
}
