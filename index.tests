import random
import ./region_samples { Sample, all_points, is_in, region_of, space_of }

test "where rules allow few values, those that are near are just those that overlap" (
  samples: List<Sample>,
) {
  scopes = samples.map(sample => sample.scope())
  index = Index(scopes, space_of(3, 3))
  for sample in samples {
    near = index.near(sample.region())
    points = all_points().filter(point => is_in(point, sample.region()))
    for other, scope in scopes {
      expect near.has(other) == points.any(point => scope.contains(point))
    }
  }
}

test "a rule that allows many values is near every rule, unless another dimension parts them" {
  many = List.filled_by(most_values + 1, value => Size(value))
  regions = [
    region_of([many, [0]]),
    region_of([[3], [0]]),
    region_of([[3], [1]]),
    region_of([[100], [0]]),
  ]

  space = space_of(2, 101)
  scopes = regions.map(region => Scope(region, space))
  index = Index(scopes, space)
  expect index.near(regions[0]).list() == [0, 1, 3]
  expect index.near(regions[1]).list() == [0, 1]
}

test "in a large dimension, a rule may allow more values and still be told apart" {
  size = most_values + 1
  regions = List.filled_by(values_per_listed + 1, group => {
    region_of([List.filled_by(size, at => Size(group * size + at))])
  })

  space = space_of(1, size * regions.size)
  scopes = regions.map(region => Scope(region, space))
  index = Index(scopes, space)
  for rule, region in regions { expect index.near(region).list() == [rule] }
}

test "the overlapping rules are exact, whether they allow no values, a few, many or all" (
  seed: u64,
) {
  var rng = random.new(seed)
  size = 3 * most_values
  regions = List.filled_by(20, _ => {
    region_of(List.filled_by(2, _ => {
      count = [0, 1, 1, most_values, most_values + 1, most_values + 1, size][rng.below(7)]
      start = rng.below(size - count + 1)
      List.filled_by(count, at => Size(start + at))
    }))
  })

  scopes = regions.map(region => Scope(region, space_of(2, size)))
  index = Index(scopes, space_of(2, size))
  for rule, a in regions {
    found = index.later_overlapping(rule)
    for other, b in regions {
      expect found.has(other)
        == (other > rule and every at in 0..2 { a.allowed[at].has_any(b.allowed[at]) })
    }
  }
}
