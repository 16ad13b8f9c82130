// Finds a point of a region that none of some rules cover.
//
// This is as hard as Boolean satisfiability, and the search is the usual one for that (DPLL). It
// first cuts away what it can with no guess, and only then splits the region in two. It works on
// whole sets of values, so it never lists the points.
//
// guide.stet says where to split, which decides how long all of this takes.

part proofs/search_ends, proofs/skipped_half

import ./guide { Guide, Split }
import ./region { Point, Region }
import ./scope { Condition, Scope }

// A piece of the region that's still to be searched, and the covers that may reach into it. A cover
// is a position in a list of scopes.
data Piece { region: Region, covers: List<Size> }

// Returns a point of `region` that's outside `scopes[cover]` for every cover, if there is one.
pub fn uncovered_point(take region: Region, scopes: [Scope], take covers: List<Size>) -> Point? {
  proved require every scope in scopes { scope.dimension_count == region.allowed.size }
  proved require every cover in covers { cover < scopes.size }
  claim if result is some(point) {
    (old region).has_point(point) and not is_covered(scopes, old covers, point)
  } else {
    every point: Point {
      if (old region).has_point(point) { is_covered(scopes, old covers, point) }
    }
  }

  spec whole = Piece { region, covers }

  var guide = Guide(region.allowed.size)
  var pending: List<Piece> = [Piece { region, covers }]
  while pending.pop() is some(next) {
    decreases pending.sum(waiting => waiting.work_bound())

    // An importer's release proves this loop again, and can't work these sizes out by itself.
    invariant guide.dimension_count() == whole.region.allowed.size
    invariant every waiting in pending {
      waiting.is_valid_for(scopes) and waiting.region.allowed.size == whole.region.allowed.size
    }

    invariant if whole.is_open(scopes) {
      any waiting in pending { waiting.is_open(scopes) }
    }

    invariant every waiting in pending {
      every point: Point {
        if waiting.is_open_at(scopes, point) { whole.is_open_at(scopes, point) }
      }
    }

    piece = simplified(next, scopes, edit guide) else continue
    if piece.covers.is_empty() {
      if piece.region.first_point() is some(point) { return point }
      continue
    }

    if not guide.has_blame() { guide.seed_blame(scopes, piece.covers) }
    split = choose_split(piece, scopes, guide)
    (inside, outside) = halves(piece, split)
    if is_free_of_conditions(outside, piece, scopes, split.dimension) {
      pending.push(outside)
    } else if inside.size_in(split.dimension) < outside.size_in(split.dimension) {
      // The smaller half is searched first, so that the stack only grows when a dimension is
      // halved.
      pending.push(outside)
      pending.push(inside)
    } else {
      pending.push(inside)
      pending.push(outside)
    }
  }

  none
}

// Cuts away each cover that the piece sticks out of in only one dimension, since what's left is
// then still a region. It drops the covers that miss the piece, and returns none if one covers it
// all.
fn simplified(take piece: Piece, scopes: [Scope], edit guide: Guide) -> Piece? {
  proved require piece.is_valid_for(scopes) and guide.dimension_count() == piece.region.allowed.size
  claim guide.dimension_count() == (old guide).dimension_count()
  claim if result is some(rest) {
    rest.is_valid_for(scopes)
      and rest.region.allowed.size == guide.dimension_count()
      and is_partly_in_each(rest.region, scopes, rest.covers)
  }

  claim if result is some(rest) { rest.work_bound() <= (old piece).work_bound() } by {
    if result is some(rest) { part_is_no_more_work(rest, old piece) }
  }

  claim every point: Point {
    (old piece).is_open_at(scopes, point)
      == (result is some(rest) and rest.is_open_at(scopes, point))
  }

  spec whole = piece
  var region = take piece.region, covers = take piece.covers
  loop {
    decreases covers.size

    // Values are only ever taken away, which is why the piece's work bound doesn't grow.
    invariant region.is_within(whole.region)

    var remaining = List<Size>(), has_shrunk = false
    for at, cover in covers {
      invariant every point: Point {
        whole.is_open_at(scopes, point)
          == (region.has_point(point)
            and not is_covered(scopes, remaining, point)
            and not is_covered(scopes, covers[at..], point))
      }

      invariant has_shrunk or is_partly_in_each(region, scopes, remaining)

      if not scopes[cover].reaches(region) { continue }
      way = way_out(region, scopes[cover], 0) else {
        guide.note_dead_end(scopes[cover])
        return none
      }

      if way_out(region, scopes[cover], way + 1) is none {
        condition = scopes[cover].conditions[way]
        region.allowed[condition.dimension].remove_all(condition.values)
        has_shrunk = true
      } else {
        remaining.push(cover)
      }
    }

    if not has_shrunk { return Piece { region, covers: remaining } }
    covers = remaining
  }
}

// Returns the position of the cover's first condition from `start` on that lacks one of the
// region's values.
fn way_out(region: Region, cover: Scope, start: Size) -> Size? {
  require cover.dimension_count == region.allowed.size
  claim if result is some(found) {
    start <= found < cover.conditions.size and is_way_out(region, cover.conditions[found])
  }

  claim every way in start..(result else cover.conditions.size) {
    not is_way_out(region, cover.conditions[way])
  }

  for way in start..cover.conditions.size {
    condition = cover.conditions[way]
    if not condition.values.has_all(region.allowed[condition.dimension]) { return way }
  }

  none
}

// Takes the guide's split if both of its halves have values, so that nothing has to be proved of
// the guide. Otherwise it splits along an edge of the first cover.
fn choose_split(piece: Piece, scopes: [Scope], guide: Guide) -> Split {
  proved require piece.is_valid_for(scopes) and guide.dimension_count() == piece.region.allowed.size
  proved require not piece.covers.is_empty()
  proved require is_partly_in_each(piece.region, scopes, piece.covers)
  claim divides(result, piece.region)

  if guide.propose(piece.region, scopes, piece.covers) is some(split) {
    values = piece.region.allowed[split.dimension]
    if split.side.has_any(values) and not split.side.has_all(values) { return split }
  }

  cover = scopes[piece.covers[0]]
  way = way_out(piece.region, cover, 0) else panic("a simplified piece has a way out of each cover")
  Split { dimension: cover.conditions[way].dimension, side: cover.conditions[way].values }
}

// Returns the half that's on the split's side, and then the other.
fn halves(piece: Piece, split: Split) -> (Piece, Piece) {
  proved require divides(split, piece.region)
  claim result.0.is_cut_from(piece, split.dimension)
    and result.1.is_cut_from(piece, split.dimension)
  claim result.0.work_bound() + result.1.work_bound() < piece.work_bound()
  claim every point: Point {
    piece.region.has_point(point)
      == (result.0.region.has_point(point) or result.1.region.has_point(point))
  }

  var inside = copy piece, outside = copy piece
  inside.region.allowed[split.dimension].retain_all(split.side)
  outside.region.allowed[split.dimension].remove_all(split.side)
  proof half_is_less_work(inside, piece, split.dimension)
  proof half_is_less_work(outside, piece, split.dimension)
  (inside, outside)
}

// Whether each condition on the dimension allows either none of the half's values or all of the
// whole's. An open point then stays open if it's moved into this half, so the other can be skipped.
// `split_off_untouched` in guide.stet looks for splits that leave such a half.
fn is_free_of_conditions(half: Piece, whole: Piece, scopes: [Scope], dimension: Size) -> Bool {
  proved require whole.is_valid_for(scopes) and half.is_cut_from(whole, dimension)
  claim if result and whole.is_open(scopes) { half.is_open(scopes) } by {
    if result { open_point_moves(half, whole, scopes, dimension) }
  }

  whole.covers.all(cover => spares(scopes[cover], half.region, whole.region, dimension))
}

fn spares(cover: Scope, half: Region, whole: Region, dimension: Size) -> Bool {
  proved require dimension < half.allowed.size and dimension < whole.allowed.size
  claim if result { is_spared_by(cover, half, whole, dimension) }

  condition = cover.condition_on(dimension) else return true
  not condition.values.has_any(half.allowed[dimension])
    or condition.values.has_all(whole.allowed[dimension])
}

fn Piece.size_in(self, dimension: Size) -> Size {
  proved require dimension < @region.allowed.size

  @region.allowed[dimension].count()
}

// The rest of this file defines the terms that claims use. None of it runs.

pub spec fn is_covered(scopes: [Scope], covers: [Size], point: [Size]) -> Bool {
  any cover in covers { cover < scopes.size and scopes[cover].admits(point) }
}

spec fn Piece.is_valid_for(self, scopes: [Scope]) -> Bool {
  (every scope in scopes { scope.dimension_count == @region.allowed.size })
    and every cover in @covers { cover < scopes.size }
}

// The piece has this point, and none of its covers do.
spec fn Piece.is_open_at(self, scopes: [Scope], point: [Size]) -> Bool {
  @region.has_point(point) and not is_covered(scopes, @covers, point)
}

spec fn Piece.is_open(self, scopes: [Scope]) -> Bool {
  any point: Point { @is_open_at(scopes, point) }
}

// This piece has some of the whole's values in one dimension, and is otherwise the same.
spec fn Piece.is_cut_from(self, whole: Piece, dimension: Int) -> Bool {
  @covers == whole.covers
    and @region.is_within(whole.region)
    and 0 <= dimension < @region.allowed.size
    and (any value: Size { @region.allowed[dimension].has(value) })
    and every other in 0..@region.allowed.size {
      other == dimension or whole.region.is_within_in(@region, other)
    }
}

// The region has a value that the condition allows.
spec fn is_way_in(region: Region, condition: Condition) -> Bool {
  condition.dimension < region.allowed.size and any value: Size {
    region.allowed[condition.dimension].has(value) and condition.values.has(value)
  }
}

// The region has a value that the condition doesn't allow.
spec fn is_way_out(region: Region, condition: Condition) -> Bool {
  condition.dimension < region.allowed.size and any value: Size {
    region.allowed[condition.dimension].has(value) and not condition.values.has(value)
  }
}

// The region has values on both sides of the split.
spec fn divides(split: Split, region: Region) -> Bool {
  split.dimension < region.allowed.size
    and (any value: Size {
      region.allowed[split.dimension].has(value) and split.side.has(value)
    })
    and any value: Size {
      region.allowed[split.dimension].has(value) and not split.side.has(value)
    }
}

// Each cover reaches into the region, and lacks some of its values.
spec fn is_partly_in_each(region: Region, scopes: [Scope], covers: [Size]) -> Bool {
  every cover in covers {
    cover < scopes.size
      and (every condition in scopes[cover].conditions { is_way_in(region, condition) })
      and any condition in scopes[cover].conditions { is_way_out(region, condition) }
  }
}

spec fn is_spared_by(cover: Scope, half: Region, whole: Region, dimension: Int) -> Bool {
  every condition in cover.conditions {
    condition.dimension != dimension
      or not is_way_in(half, condition)
      or not is_way_out(whole, condition)
  }
}
