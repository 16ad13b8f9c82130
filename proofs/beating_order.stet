// Why beating puts the rules that match a point in an order. None of this runs.

part of precedence

// Among the rules that match a point, none beats itself, and beating is transitive.
pub proof fn beating_is_an_order(precedence: [Size], point: [Size]) {
  require every dimension in precedence { dimension < point.size }
  claim every a: Region { not beats(a, a, precedence) }
  claim every a: Region {
    every b: Region {
      every c: Region {
        if a.has_point(point)
            and b.has_point(point)
            and c.has_point(point)
            and beats(a, b, precedence)
            and beats(b, c, precedence) {
          beats(a, c, precedence)
        }
      }
    }
  } by {
    if a.has_point(point)
        and b.has_point(point)
        and c.has_point(point)
        and beats(a, b, precedence)
        and beats(b, c, precedence) {
      beating_is_transitive(a, b, c, precedence, point)
    }
  }
}

proof fn beating_is_transitive(a: Region, b: Region, c: Region, precedence: [Size], point: [Size]) {
  require every dimension in precedence { dimension < point.size }
  require a.has_point(point) and b.has_point(point) and c.has_point(point)
  require beats(a, b, precedence) and beats(b, c, precedence)
  claim beats(a, c, precedence)

  subset_is_within(a, b)
  subset_is_within(b, c)
  subset_is_within(c, a)

  // Where a and c first differ, b lies between them.
  if precedence.find_where(dimension => not are_level_in(a, c, dimension)) is some(place) {
    prove every earlier in 0..place { are_level_in(a, c, precedence[earlier]) }
    prove every earlier in 0..precedence.size {
      if is_ahead_at(a, b, precedence, earlier) or is_ahead_at(b, c, precedence, earlier) {
        place <= earlier
      }
    }

    prove is_ahead_at(a, c, precedence, place)
  }
}
