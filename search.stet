// Finds a point of a region that none of some other regions cover.
//
// This is as hard as Boolean satisfiability, and the search is the usual one for that (DPLL). It
// first cuts away what it can with no guess, and only then splits the region in two. It works on
// whole sets of values, so it never lists the points.
//
// It splits first on the dimensions that have led to dead ends. Otherwise, if a few covers leave no
// point, it would find that out again for each combination of the splits that came before them.
//
// That isn't enough if thousands of covers each have a tenant of their own, and differ in their
// other dimensions, since each combination of those is a dead end. So it parts such covers first.

part proofs/search_ends

import bitset { BitSet }
import ./region { Point, Region, have_dimensions }

// A piece of the region that's still to be searched, and the covers that may reach into it. A cover
// is a position in a list of regions.
data Piece { region: Region, covers: List<Size> }

pub spec fn is_covered(regions: [Region], covers: [Size], point: [Size]) -> Bool {
  any cover in covers { cover < regions.size and regions[cover].has_point(point) }
}

spec fn Piece.fits(self, regions: [Region]) -> Bool {
  have_dimensions(regions, @region.allowed.size) and every cover in @covers { cover < regions.size }
}

// The piece has this point, and none of its covers do.
spec fn Piece.is_open_at(self, regions: [Region], point: [Size]) -> Bool {
  @region.has_point(point) and not is_covered(regions, @covers, point)
}

// In this dimension, the region has a value that the cover lacks.
spec fn is_way_out(region: Region, cover: Region, dimension: Int) -> Bool {
  0 <= dimension < region.allowed.size and dimension < cover.allowed.size and any value: Size {
    region.allowed[dimension].has(value) and not cover.allowed[dimension].has(value)
  }
}

// In this dimension, the region has values on both sides of the cover's edge.
spec fn is_cut(region: Region, cover: Region, dimension: Int) -> Bool {
  region.shares_a_value(cover, dimension) and is_way_out(region, cover, dimension)
}

// Each cover has some of the region's points, and lacks others.
spec fn is_partly_in_each(region: Region, regions: [Region], covers: [Size]) -> Bool {
  every cover in covers {
    cover < regions.size
      and (every dimension in 0..region.allowed.size {
        region.shares_a_value(regions[cover], dimension)
      })
      and any dimension in 0..region.allowed.size { is_way_out(region, regions[cover], dimension) }
  }
}

// Returns a point of `region` that's outside `regions[cover]` for every cover, if there is one.
pub fn uncovered_point(take region: Region, regions: [Region], take covers: List<Size>) -> Point? {
  proved require have_dimensions(regions, region.allowed.size)
  proved require every cover in covers { cover < regions.size }
  claim if result is some(point) {
    (old region).has_point(point) and not is_covered(regions, old covers, point)
  } else {
    every point: Point {
      if (old region).has_point(point) { is_covered(regions, old covers, point) }
    }
  }

  spec whole = Piece { region, covers }

  // For each dimension, how often a piece proved to be covered while it was the last one split.
  var dead_ends = List.filled(region.allowed.size, 0.0), last_split: Size? = none
  var pending: List<Piece> = [Piece { region, covers }]
  while pending.pop() is some(next) {
    decreases pending.sum(waiting => waiting.weight(regions))
    invariant every point: Point {
      whole.is_open_at(regions, point)
        == any waiting in pending { waiting.is_open_at(regions, point) }
    }

    piece = simplified(next, regions) else {
      if last_split is some(dimension) { dead_ends[dimension] += 1.0 }
      continue
    }

    if piece.covers.is_empty() {
      if piece.region.first_point() is some(point) { return point }
    } else if parted(piece, regions) is some((dimension, inside, outside)) {
      // The last few covers are too few to part, so this steers their splits to the same dimension.
      dead_ends[dimension] += 1.0
      last_split = dimension
      pending.push(outside)
      pending.push(inside)
    } else {
      (cover, dimension) = choose_split(piece, regions, dead_ends)
      last_split = dimension

      // The smaller half is searched first, so that the stack only grows when a dimension is
      // halved.
      (larger, smaller) = split(piece, regions, cover, dimension)
      pending.push(larger)
      pending.push(smaller)
    }
  }

  none
}

// Cuts away each cover that the piece sticks out of in only one dimension, since what's left is
// then still a region. It drops the covers that miss the piece, and returns none if one covers it
// all.
fn simplified(take piece: Piece, regions: [Region]) -> Piece? {
  proved require piece.fits(regions)
  claim if result is some(rest) {
    rest.fits(regions) and is_partly_in_each(rest.region, regions, rest.covers)
  }

  claim if result is some(rest) { rest.weight(regions) <= (old piece).weight(regions) } by {
    if result is some(rest) { part_is_no_heavier(rest, old piece, regions) }
  }

  claim every point: Point {
    (old piece).is_open_at(regions, point)
      == (result is some(rest) and rest.is_open_at(regions, point))
  }

  spec whole = piece
  var region = take piece.region, covers = take piece.covers
  loop {
    decreases covers.size

    // Values are only ever taken away, which is why the piece gets no heavier.
    invariant is_part_of(region, whole.region)

    var remaining = List<Size>(), has_shrunk = false
    for at, cover in covers {
      invariant every point: Point {
        whole.is_open_at(regions, point)
          == (region.has_point(point)
            and not is_covered(regions, remaining, point)
            and not is_covered(regions, covers[at..], point))
      }

      invariant has_shrunk or is_partly_in_each(region, regions, remaining)

      if not region.overlaps(regions[cover]) { continue }
      dimension = try way_out(region, regions[cover], 0)
      if way_out(region, regions[cover], dimension + 1) is none {
        region.allowed[dimension].remove_all(regions[cover].allowed[dimension])
        has_shrunk = true
      } else {
        remaining.push(cover)
      }
    }

    if not has_shrunk { return Piece { region, covers: remaining } }
    covers = remaining
  }
}

// Returns the first dimension from `start` on in which the region has a value that the cover lacks.
fn way_out(region: Region, cover: Region, start: Size) -> Size? {
  require cover.allowed.size == region.allowed.size
  claim if result is some(found) { start <= found and is_way_out(region, cover, found) }
  claim every dimension in start..(result else region.allowed.size) {
    every value: Size {
      if region.allowed[dimension].has(value) { cover.allowed[dimension].has(value) }
    }
  }

  for dimension in start..region.allowed.size {
    if not cover.allowed[dimension].has_all(region.allowed[dimension]) { return dimension }
  }

  none
}

// Splits a piece along one dimension, into the values that a cover allows there and the others. It
// returns the larger half first.
fn split(piece: Piece, regions: [Region], cover: Size, dimension: Size) -> (Piece, Piece) {
  proved require piece.fits(regions)
  proved require cover < regions.size and is_cut(piece.region, regions[cover], dimension)
  claim result.0.fits(regions) and result.1.fits(regions)
  claim result.0.weight(regions) + result.1.weight(regions) < piece.weight(regions)
  claim every point: Point {
    piece.is_open_at(regions, point)
      == (result.0.is_open_at(regions, point) or result.1.is_open_at(regions, point))
  }

  var inside = copy piece, outside = copy piece
  inside.region.allowed[dimension].retain_all(regions[cover].allowed[dimension])
  outside.region.allowed[dimension].remove_all(regions[cover].allowed[dimension])
  proof half_is_lighter(inside, piece, regions, cover, dimension)
  proof half_is_lighter(outside, piece, regions, cover, dimension)
  is_inside_smaller =
    inside.region.allowed[dimension].count() < outside.region.allowed[dimension].count()
  if is_inside_smaller { (outside, inside) } else { (inside, outside) }
}

// Splits a piece so that most of its covers reach into only one half, if some dimension allows
// that. It returns the dimension, and then the halves.
fn parted(piece: Piece, regions: [Region]) -> (Size, Piece, Piece)? {
  proved require piece.fits(regions) and is_partly_in_each(piece.region, regions, piece.covers)
  claim if result is some((dimension, inside, outside)) {
    dimension < piece.region.allowed.size
      and inside.fits(regions)
      and outside.fits(regions)
      and inside.weight(regions) + outside.weight(regions) < piece.weight(regions)
      and every point: Point {
        piece.is_open_at(regions, point)
          == (inside.is_open_at(regions, point) or outside.is_open_at(regions, point))
      }
  }

  for dimension, values in piece.region.allowed {
    // This rules out most dimensions in one pass.
    cut = piece.covers.count(cover => not regions[cover].allowed[dimension].has_all(values))
    if cut <= piece.covers.size / 2 { continue }

    side = half_of_values(piece, regions, dimension)
    var rest = copy values
    rest.remove_all(side)
    only_inside = piece.covers.filter(cover => not regions[cover].allowed[dimension].has_any(rest))
    only_outside = piece.covers.filter(cover => not regions[cover].allowed[dimension].has_any(side))
    if only_inside.is_empty() or only_outside.is_empty() { continue }
    if only_inside.size + only_outside.size <= piece.covers.size / 2 { continue }

    var inside = copy piece, outside = copy piece
    inside.region.allowed[dimension].retain_all(side)
    outside.region.allowed[dimension] = rest
    proof half_is_lighter(inside, piece, regions, only_outside[0], dimension)
    proof half_is_lighter(outside, piece, regions, only_inside[0], dimension)
    return (dimension, inside, outside)
  }

  none
}

// Gathers the values of whole covers, up to half of those that the piece has in this dimension.
fn half_of_values(piece: Piece, regions: [Region], dimension: Size) -> BitSet {
  proved require piece.fits(regions) and dimension < piece.region.allowed.size

  values = piece.region.allowed[dimension]
  half = values.count() / 2
  var side = BitSet.new(), size = Size(0)
  for cover in piece.covers {
    own = regions[cover].allowed[dimension]
    if own.count_shared(values) <= half - size {
      side.add_all(own)
      size = side.count_shared(values)
    }
  }

  side
}

// Picks a cover that has few ways out, and whose ways out have led to many dead ends. Of those ways
// it picks the one with the most dead ends, and then the one that settles the most covers for each
// value that it has left. Any way out of any cover would give the right answer.
fn choose_split(piece: Piece, regions: [Region], dead_ends: [F64]) -> (Size, Size) {
  proved require piece.fits(regions) and dead_ends.size == piece.region.allowed.size
  proved require not piece.covers.is_empty()
  proved require is_partly_in_each(piece.region, regions, piece.covers)
  claim result.0 < regions.size and result.1 < piece.region.allowed.size
  claim is_cut(piece.region, regions[result.0], result.1)

  allowed = piece.region.allowed
  var demand = List.filled(allowed.size, 0), chosen = Size(0), ways = List<Size>(), top_score = 0.0
  for at, cover in piece.covers {
    invariant at == 0 or not ways.is_empty()
    invariant every way in ways {
      chosen < regions.size and is_cut(piece.region, regions[chosen], way)
    }

    var ways_out = List<Size>()
    for dimension, values in allowed {
      invariant every way in ways_out { is_cut(piece.region, regions[cover], way) }
      invariant every done in 0..dimension {
        if is_way_out(piece.region, regions[cover], done) { not ways_out.is_empty() }
      }

      if not regions[cover].allowed[dimension].has_all(values) {
        ways_out.push(dimension)
        demand[dimension] += 1
      }
    }

    score = (1.0 + ways_out.sum(way => dead_ends[way])) / F64(ways_out.size)
    if ways.is_empty() or score > top_score { (chosen, ways, top_score) = (cover, ways_out, score) }
  }

  best = ways.max_by(way => (dead_ends[way], F64(demand[way]) / F64(allowed[way].count())))
  (chosen, best else panic("a simplified piece has a way out of each of its covers"))
}
