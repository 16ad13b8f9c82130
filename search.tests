import random
import ./region_samples { Sample, all_points, is_in, region_of, space_of }

fn outside_all(region: Region, covers: [Region]) -> Point? {
  scopes = covers.map(cover => Scope(cover, space_of(region.allowed.size, 3)))
  uncovered_point(region, scopes, List.filled_by(covers.size, cover => Size(cover)))
}

fn check_against_every_point(region: Region, covers: [Region]) {
  free = all_points().filter(p => is_in(p, region) and not covers.any(c => is_in(p, c)))
  if outside_all(region, covers) is some(point) {
    expect free.has(point)
  } else {
    expect free.is_empty()
  }
}

test "it finds an uncovered point exactly when there is one" (
  region: Sample,
  covers: List<Sample>,
) {
  check_against_every_point(region.region(), covers.map(cover => cover.region()))
}

// No cover here can be cut away at first, so each of these searches has to split.
test "it's right when many small covers leave little or nothing" {
  var rng = random.new(1)
  for _ in 0..500 {
    covers = List.filled_by(8 + rng.below(30), _ => {
      Sample { excluded: [1 + rng.below(6), 1 + rng.below(6), rng.below(7)] }.region()
    })

    check_against_every_point(Sample { excluded: [0, 0, 0] }.region(), covers)
  }
}

test "it finds the one point that's left, wherever that is" {
  var points = all_points()
  gap = points.remove(each(0..27))
  covers = points.map(point => region_of(point.map(value => [value])))
  expect outside_all(Sample { excluded: [0, 0, 0] }.region(), covers) == gap
}

test "it doesn't list the points" {
  // Cover n has the points whose first 1 is in dimension n, so only one of 2^200 is left.
  covers = List.filled_by(200, n => {
    region_of(List.filled_by(200, at => if at < n { [0] } else if at == n { [1] } else { [0, 1] }))
  })

  everything = region_of(List.filled_by(200, _ => [0, 1]))
  expect outside_all(everything, covers.reversed()) == List.filled(200, Size(0))
}

test "it's right where dimensions have enough values to be split in many ways" (seed: u64) {
  var rng = random.new(seed)
  space = space_of(3, 8)
  covers = List.filled_by(10 + rng.below(40), _ => {
    region_of(space.allowed.map(values => values.list().filter(_ => rng.below(5) < 3)))
  })

  points = List.filled_by(512, n => [n / 64, n / 8 % 8, n % 8].map(value => Size(value)))
  free = points.filter(point => not covers.any(cover => is_in(point, cover)))
  scopes = covers.map(cover => Scope(cover, space))
  found = uncovered_point(space, scopes, List.filled_by(scopes.size, cover => Size(cover)))
  expect if found is some(point) { free.has(point) } else { free.is_empty() }
}

test "it still splits when each cover's share of the region is too small for a float" {
  covers = [Size(0), 1].map(value => region_of(List.filled_by(1100, _ => [value])))
  expect outside_all(region_of(List.filled_by(1100, _ => [0, 1])), covers) is some(point)
    and point.has(0)
    and point.has(1)
}
