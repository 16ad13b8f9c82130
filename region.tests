import ./region_samples { region_of }

test "the first point is found unless a dimension allows nothing" {
  expect region_of([[70, 65], [1]]).first_point() == [65, 1]
  expect region_of([[0], []]).first_point() is none
  expect region_of([]).first_point() == []
}
