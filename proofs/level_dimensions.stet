// Why a precedence can do without the dimensions in which two rules are level. None of this runs.

part of precedence

spec fn decides(a: Region, b: Region, precedence: [Size], dimension: Size) -> Bool {
  any place in 0..precedence.size {
    precedence[place] == dimension and is_ahead_at(a, b, precedence, place)
  }
}

proof fn level_dimensions_can_go(a: Region, b: Region, precedence: [Size], kept: BitSet) {
  require every dimension in precedence { kept.has(dimension) or are_level_in(a, b, dimension) }
  claim are_ranked_alike(a, b, precedence, precedence.filter(dimension => kept.has(dimension)))

  shorter = precedence.filter(dimension => kept.has(dimension))
  prove every decider: Size {
    decides(a, b, precedence, decider) == decides(a, b, shorter, decider)
  } by {
    same_dimension_decides(a, b, precedence, kept, decider)
  }

  prove every place in 0..precedence.size {
    if is_ahead_at(a, b, precedence, place) { decides(a, b, shorter, precedence[place]) }
  }

  prove every place in 0..shorter.size {
    if is_ahead_at(a, b, shorter, place) { decides(a, b, precedence, shorter[place]) }
  }
}

proof fn same_dimension_decides(
  a: Region,
  b: Region,
  precedence: [Size],
  kept: BitSet,
  decider: Size,
) {
  decreases precedence.size
  require every dimension in precedence { kept.has(dimension) or are_level_in(a, b, dimension) }
  claim decides(a, b, precedence, decider)
    == decides(a, b, precedence.filter(dimension => kept.has(dimension)), decider)

  last = precedence.last() else return
  before = precedence[..precedence.size - 1]
  same_dimension_decides(a, b, before, kept, decider)
  last_decides_if_level(a, b, before.filter(dimension => kept.has(dimension)), last, decider)
}

proof fn last_decides_if_level(a: Region, b: Region, before: [Size], last: Size, decider: Size) {
  claim decides(a, b, before + [last], decider)
    == (decides(a, b, before, decider)
      or (last == decider
        and (every dimension in before { are_level_in(a, b, dimension) })
        and a.has_values_within(b, last)
        and not b.has_values_within(a, last)))
}
