// Which of two rules beats the other, where they both match. A rule is its region here.

import bitset { BitSet }
import ./region { Region, left_out, subset_is_within }

// The numbers of some dimensions, weightiest first.
pub type Precedence = List<Size>

// Why one rule beats another: it's more specific, or this dimension of the precedence decided.
pub type Advantage = more_specific | dimension(Size)

// The spec's meaning of "beats".
pub spec fn beats(a: Region, b: Region, precedence: [Size]) -> Bool {
  a.is_strict_subset_of(b)
    or (not b.is_strict_subset_of(a)
      and any place in 0..precedence.size { is_ahead_at(a, b, precedence, place) })
}

// The advantage is that a is more specific if it is, and otherwise the dimension that decides.
pub spec fn is_reason(a: Region, b: Region, precedence: [Size], reason: Advantage) -> Bool {
  match reason {
    :more_specific => a.is_strict_subset_of(b)
    :dimension(dimension) => not a.is_strict_subset_of(b) and any place in 0..precedence.size {
      precedence[place] == dimension and is_ahead_at(a, b, precedence, place)
    }
  }
}

// The two first differ at this place in the precedence, and a allows a strict subset there.
pub spec fn is_ahead_at(a: Region, b: Region, precedence: [Size], place: Int) -> Bool {
  0 <= place < precedence.size
    and (every earlier in 0..place { are_level_in(a, b, precedence[earlier]) })
    and is_within_in(a, b, precedence[place])
    and not is_within_in(b, a, precedence[place])
}

spec fn are_level_in(a: Region, b: Region, dimension: Int) -> Bool {
  is_within_in(a, b, dimension) and is_within_in(b, a, dimension)
}

// In this dimension, b allows each value that a does. Being left out isn't a value.
spec fn is_within_in(a: Region, b: Region, dimension: Int) -> Bool {
  0 <= dimension < a.allowed.size and dimension < b.allowed.size and every value: Size {
    if value != left_out and a.allowed[dimension].has(value) { b.allowed[dimension].has(value) }
  }
}

// Returns why a beats b, or none if it doesn't. That's only exact if neither is empty, which is
// enough, since an empty one matches no context.
pub fn advantage(a: Region, b: Region, precedence: [Size]) -> Advantage? {
  require a.allowed.size == b.allowed.size
  require precedence.all(dimension => dimension < a.allowed.size)
  claim if a.is_inhabited() and b.is_inhabited() { (result is not none) == beats(a, b, precedence) }
  claim if a.is_inhabited() and b.is_inhabited() and result is some(reason) {
    is_reason(a, b, precedence, reason)
  }

  claim if result is some(:dimension(dimension)) { dimension < a.allowed.size }

  if a.is_narrower_than(b) { return :more_specific }

  // If b is the narrower, a has all of b's values in every dimension, so it can't win below.
  proof subset_is_within(b, a)
  for place, dimension in precedence {
    invariant every earlier in 0..place { are_level_in(a, b, precedence[earlier]) }

    if not has_values(b.allowed[dimension], a.allowed[dimension]) { return none }
    if not has_values(a.allowed[dimension], b.allowed[dimension]) { return :dimension(dimension) }
  }

  none
}

// A precedence compares just the declared values, so a rule gains nothing by listing them all.
fn has_values(whole: BitSet, part: BitSet) -> Bool {
  claim result == every value: Size {
    if value != left_out and part.has(value) { whole.has(value) }
  }

  if whole.has(left_out) or not part.has(left_out) { return whole.has_all(part) }
  var values = copy part
  values.remove(left_out)
  whole.has_all(values)
}

// Among the rules that match a point, none beats itself, and beating is transitive.
pub proof fn beating_is_an_order(precedence: [Size], point: [Size]) {
  require every dimension in precedence { dimension < point.size }
  claim every a: Region { not beats(a, a, precedence) }
  claim every a: Region {
    every b: Region {
      every c: Region {
        if a.has_point(point)
            and b.has_point(point)
            and c.has_point(point)
            and beats(a, b, precedence)
            and beats(b, c, precedence) {
          beats(a, c, precedence)
        }
      }
    }
  } by {
    if a.has_point(point)
        and b.has_point(point)
        and c.has_point(point)
        and beats(a, b, precedence)
        and beats(b, c, precedence) {
      beating_is_transitive(a, b, c, precedence, point)
    }
  }
}

proof fn beating_is_transitive(a: Region, b: Region, c: Region, precedence: [Size], point: [Size]) {
  require every dimension in precedence { dimension < point.size }
  require a.has_point(point) and b.has_point(point) and c.has_point(point)
  require beats(a, b, precedence) and beats(b, c, precedence)
  claim beats(a, c, precedence)

  subset_is_within(a, b)
  subset_is_within(b, c)
  subset_is_within(c, a)

  // Where a and c first differ, b lies between them.
  if precedence.find_where(dimension => not are_level_in(a, c, dimension)) is some(place) {
    prove every earlier in 0..place { are_level_in(a, c, precedence[earlier]) }
    prove every earlier in 0..precedence.size {
      if is_ahead_at(a, b, precedence, earlier) or is_ahead_at(b, c, precedence, earlier) {
        place <= earlier
      }
    }

    prove is_ahead_at(a, c, precedence, place)
  }
}
