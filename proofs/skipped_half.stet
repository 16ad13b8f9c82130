// Why the search may skip a half, if the other is free of conditions. None of this runs.

part of search

proof fn open_point_moves(half: Piece, whole: Piece, scopes: [Scope], dimension: Size) {
  require whole.is_valid_for(scopes) and half.is_cut_from(whole, dimension)
  require every cover in whole.covers {
    is_spared_by(scopes[cover], half.region, whole.region, dimension)
  }

  claim if whole.is_open(scopes) { half.is_open(scopes) }

  prove every point: Point {
    every value: Size {
      if whole.is_open_at(scopes, point) and half.region.allowed[dimension].has(value) {
        half.is_open(scopes)
      }
    }
  } by {
    moved = point.with_item_at(dimension, value)
    prove half.region.has_point(moved)

    // The moved point meets no condition that it didn't meet before.
    prove half.is_open_at(scopes, moved)
  }
}
