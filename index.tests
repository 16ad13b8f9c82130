import ./region_samples { Sample, region_of }

test "where rules allow few values, those that are near are just those that overlap" (
  samples: List<Sample>,
) {
  regions = samples.map(sample => sample.region())
  index = Index(regions, 3)
  for region in regions {
    near = index.near(region)
    for other in 0..regions.size { expect near.has(other) == regions[other].overlaps(region) }
  }
}

test "a rule that allows many values is near every rule, unless another dimension parts them" {
  many = List.filled_by(most_values + 1, value => Size(value))
  regions = [
    region_of([many, [0]]),
    region_of([[3], [0]]),
    region_of([[3], [1]]),
    region_of([[100], [0]]),
  ]

  index = Index(regions, 2)
  expect index.near(regions[0]).list() == [0, 1, 3]
  expect index.near(regions[1]).list() == [0, 1]
}

test "in a large dimension, a rule may allow more values and still be told apart" {
  size = most_values + 1
  regions = List.filled_by(values_per_listed + 1, group => {
    region_of([List.filled_by(size, at => Size(group * size + at))])
  })

  index = Index(regions, 1)
  for rule, region in regions { expect index.near(region).list() == [rule] }
}
