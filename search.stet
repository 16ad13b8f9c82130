// Finds a point of a region that none of some rules cover.
//
// This is as hard as Boolean satisfiability, and the search is the usual one for that (DPLL). It
// first cuts away what it can with no guess, and only then splits the region in two. It works on
// whole sets of values, so it never lists the points.
//
// It splits first on the dimensions that have led to dead ends. Otherwise, if a few covers leave no
// point, it would find that out again for each combination of the splits that came before them.
//
// That isn't enough if thousands of covers each have a tenant of their own, and differ in their
// other dimensions, since each combination of those is a dead end. So it parts such covers first.

part proofs/search_ends

import bitset { BitSet }
import ./region { Point, Region }
import ./scope { Condition, Scope }

// A piece of the region that's still to be searched, and the covers that may reach into it. A cover
// is a position in a list of scopes.
data Piece { region: Region, covers: List<Size> }

pub spec fn is_covered(scopes: [Scope], covers: [Size], point: [Size]) -> Bool {
  any cover in covers { cover < scopes.size and scopes[cover].admits(point) }
}

spec fn Piece.fits(self, scopes: [Scope]) -> Bool {
  (every scope in scopes { scope.dimension_count == @region.allowed.size })
    and every cover in @covers { cover < scopes.size }
}

// The piece has this point, and none of its covers do.
spec fn Piece.is_open_at(self, scopes: [Scope], point: [Size]) -> Bool {
  @region.has_point(point) and not is_covered(scopes, @covers, point)
}

// The region has a value that the condition allows.
spec fn is_way_in(region: Region, condition: Condition) -> Bool {
  condition.dimension < region.allowed.size and any value: Size {
    region.allowed[condition.dimension].has(value) and condition.values.has(value)
  }
}

// The region has a value that the condition doesn't allow.
spec fn is_way_out(region: Region, condition: Condition) -> Bool {
  condition.dimension < region.allowed.size and any value: Size {
    region.allowed[condition.dimension].has(value) and not condition.values.has(value)
  }
}

// The region has values on both sides of the condition's edge.
spec fn is_cut(region: Region, condition: Condition) -> Bool {
  is_way_in(region, condition) and is_way_out(region, condition)
}

// Each cover reaches into the region, and lacks some of its values.
spec fn is_partly_in_each(region: Region, scopes: [Scope], covers: [Size]) -> Bool {
  every cover in covers {
    cover < scopes.size
      and (every condition in scopes[cover].conditions { is_way_in(region, condition) })
      and any condition in scopes[cover].conditions { is_way_out(region, condition) }
  }
}

// Returns a point of `region` that's outside `scopes[cover]` for every cover, if there is one.
pub fn uncovered_point(take region: Region, scopes: [Scope], take covers: List<Size>) -> Point? {
  proved require every scope in scopes { scope.dimension_count == region.allowed.size }
  proved require every cover in covers { cover < scopes.size }
  claim if result is some(point) {
    (old region).has_point(point) and not is_covered(scopes, old covers, point)
  } else {
    every point: Point {
      if (old region).has_point(point) { is_covered(scopes, old covers, point) }
    }
  }

  spec whole = Piece { region, covers }

  // For each dimension, how often a piece proved to be covered while it was the last one split.
  var dead_ends = List.filled(region.allowed.size, 0.0), last_split: Size? = none
  var pending: List<Piece> = [Piece { region, covers }]
  while pending.pop() is some(next) {
    decreases pending.sum(waiting => waiting.weight(scopes))
    invariant every point: Point {
      whole.is_open_at(scopes, point)
        == any waiting in pending { waiting.is_open_at(scopes, point) }
    }

    piece = simplified(next, scopes) else {
      if last_split is some(dimension) { dead_ends[dimension] += 1.0 }
      continue
    }

    if piece.covers.is_empty() {
      if piece.region.first_point() is some(point) { return point }
    } else if parted(piece, scopes) is some((dimension, inside, outside)) {
      // The last few covers are too few to part, so this steers their splits to the same dimension.
      dead_ends[dimension] += 1.0
      last_split = dimension
      pending.push(outside)
      pending.push(inside)
    } else {
      (cover, way) = choose_split(piece, scopes, dead_ends)
      last_split = scopes[cover].conditions[way].dimension

      // The smaller half is searched first, so that the stack only grows when a dimension is
      // halved.
      (larger, smaller) = split(piece, scopes, cover, way)
      pending.push(larger)
      pending.push(smaller)
    }
  }

  none
}

// Cuts away each cover that the piece sticks out of in only one dimension, since what's left is
// then still a region. It drops the covers that miss the piece, and returns none if one covers it
// all.
fn simplified(take piece: Piece, scopes: [Scope]) -> Piece? {
  proved require piece.fits(scopes)
  claim if result is some(rest) {
    rest.fits(scopes) and is_partly_in_each(rest.region, scopes, rest.covers)
  }

  claim if result is some(rest) { rest.weight(scopes) <= (old piece).weight(scopes) } by {
    if result is some(rest) { part_is_no_heavier(rest, old piece, scopes) }
  }

  claim every point: Point {
    (old piece).is_open_at(scopes, point)
      == (result is some(rest) and rest.is_open_at(scopes, point))
  }

  spec whole = piece
  var region = take piece.region, covers = take piece.covers
  loop {
    decreases covers.size

    // Values are only ever taken away, which is why the piece gets no heavier.
    invariant region.is_part_of(whole.region)

    var remaining = List<Size>(), has_shrunk = false
    for at, cover in covers {
      invariant every point: Point {
        whole.is_open_at(scopes, point)
          == (region.has_point(point)
            and not is_covered(scopes, remaining, point)
            and not is_covered(scopes, covers[at..], point))
      }

      invariant has_shrunk or is_partly_in_each(region, scopes, remaining)

      if not scopes[cover].reaches(region) { continue }
      way = try way_out(region, scopes[cover], 0)
      if way_out(region, scopes[cover], way + 1) is none {
        condition = scopes[cover].conditions[way]
        region.allowed[condition.dimension].remove_all(condition.values)
        has_shrunk = true
      } else {
        remaining.push(cover)
      }
    }

    if not has_shrunk { return Piece { region, covers: remaining } }
    covers = remaining
  }
}

// Returns the position of the cover's first condition from `start` on that lacks one of the
// region's values.
fn way_out(region: Region, cover: Scope, start: Size) -> Size? {
  require cover.dimension_count == region.allowed.size
  claim if result is some(found) {
    start <= found < cover.conditions.size and is_way_out(region, cover.conditions[found])
  }

  claim every way in start..(result else cover.conditions.size) {
    not is_way_out(region, cover.conditions[way])
  }

  for way in start..cover.conditions.size {
    condition = cover.conditions[way]
    if not condition.values.has_all(region.allowed[condition.dimension]) { return way }
  }

  none
}

// Splits a piece along one dimension, into the values that a cover allows there and the others. It
// returns the larger half first.
fn split(piece: Piece, scopes: [Scope], cover: Size, way: Size) -> (Piece, Piece) {
  proved require piece.fits(scopes)
  proved require cover < scopes.size and way < scopes[cover].conditions.size
  proved require is_cut(piece.region, scopes[cover].conditions[way])
  claim result.0.fits(scopes) and result.1.fits(scopes)
  claim result.0.weight(scopes) + result.1.weight(scopes) < piece.weight(scopes)
  claim every point: Point {
    piece.is_open_at(scopes, point)
      == (result.0.is_open_at(scopes, point) or result.1.is_open_at(scopes, point))
  }

  Condition { dimension, values, .. } = scopes[cover].conditions[way]
  var inside = copy piece, outside = copy piece
  inside.region.allowed[dimension].retain_all(values)
  outside.region.allowed[dimension].remove_all(values)
  proof half_is_lighter(inside, piece, scopes, cover)
  proof half_is_lighter(outside, piece, scopes, cover)
  is_inside_smaller =
    inside.region.allowed[dimension].count() < outside.region.allowed[dimension].count()
  if is_inside_smaller { (outside, inside) } else { (inside, outside) }
}

// Splits a piece so that most of its covers reach into only one half, if some dimension allows
// that. It returns the dimension, and then the halves.
fn parted(piece: Piece, scopes: [Scope]) -> (Size, Piece, Piece)? {
  proved require piece.fits(scopes) and is_partly_in_each(piece.region, scopes, piece.covers)
  claim if result is some((dimension, inside, outside)) {
    dimension < piece.region.allowed.size
      and inside.fits(scopes)
      and outside.fits(scopes)
      and inside.weight(scopes) + outside.weight(scopes) < piece.weight(scopes)
      and every point: Point {
        piece.is_open_at(scopes, point)
          == (inside.is_open_at(scopes, point) or outside.is_open_at(scopes, point))
      }
  }

  for dimension, values in piece.region.allowed {
    // This rules out most dimensions in one pass.
    cut = piece.covers.count(
      cover => scopes[cover].condition_on(dimension) is some(own) and not own.values.has_all(values)
    )
    if cut <= piece.covers.size / 2 { continue }

    side = half_of_values(piece, scopes, dimension)
    var rest = copy values
    rest.remove_all(side)
    only_inside = piece.covers.filter(
      cover => scopes[cover].condition_on(dimension) is some(own) and not own.values.has_any(rest)
    )
    only_outside = piece.covers.filter(
      cover => scopes[cover].condition_on(dimension) is some(own) and not own.values.has_any(side)
    )
    if only_inside.is_empty() or only_outside.is_empty() { continue }
    if only_inside.size + only_outside.size <= piece.covers.size / 2 { continue }

    var inside = copy piece, outside = copy piece
    inside.region.allowed[dimension].retain_all(side)
    outside.region.allowed[dimension] = rest
    proof half_is_lighter(inside, piece, scopes, only_outside[0])
    proof half_is_lighter(outside, piece, scopes, only_inside[0])
    return (dimension, inside, outside)
  }

  none
}

// Gathers the values of whole covers, up to half of those that the piece has in this dimension.
fn half_of_values(piece: Piece, scopes: [Scope], dimension: Size) -> BitSet {
  proved require piece.fits(scopes) and dimension < piece.region.allowed.size

  values = piece.region.allowed[dimension]
  half = values.count() / 2
  var side = BitSet.new(), size = Size(0)
  for cover in piece.covers {
    own = (scopes[cover].condition_on(dimension) else continue).values
    if own.count_shared(values) <= half - size {
      side.add_all(own)
      size = side.count_shared(values)
    }
  }

  side
}

// Picks a cover that has few ways out, and whose ways out have led to many dead ends. Of those ways
// it picks the one with the most dead ends, and then the one that settles the most covers for each
// value that it has left. Any way out of any cover would give the right answer.
fn choose_split(piece: Piece, scopes: [Scope], dead_ends: [F64]) -> (Size, Size) {
  proved require piece.fits(scopes) and dead_ends.size == piece.region.allowed.size
  proved require not piece.covers.is_empty()
  proved require is_partly_in_each(piece.region, scopes, piece.covers)
  claim result.0 < scopes.size and result.1 < scopes[result.0].conditions.size
  claim is_cut(piece.region, scopes[result.0].conditions[result.1])

  allowed = piece.region.allowed
  var demand = List.filled(allowed.size, 0), chosen = Size(0), ways = List<Size>(), top_score = 0.0
  for cover in piece.covers {
    var ways_out = List<Size>(), blame = 1.0
    for way, condition in scopes[cover].conditions {
      if not condition.values.has_all(allowed[condition.dimension]) {
        ways_out.push(way)
        demand[condition.dimension] += 1
        blame += dead_ends[condition.dimension]
      }
    }

    score = blame / F64(ways_out.size)
    if ways.is_empty() or score > top_score { (chosen, ways, top_score) = (cover, ways_out, score) }
  }

  best = ways.max_by(way => {
    dimension = scopes[chosen].conditions[way].dimension
    (dead_ends[dimension], F64(demand[dimension]) / F64(allowed[dimension].count()))
  })

  (chosen, best else panic("a simplified piece has a way out of each of its covers"))
}
