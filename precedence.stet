// Which of two rules beats the other, where they both match.

part proofs/beating_order, proofs/level_dimensions

import bitset { BitSet }
import ./region { Region, subset_is_within }
import ./scope { Scope, mentions, share_a_space }

// The numbers of some dimensions, weightiest first.
pub type Precedence = List<Size>

// Why one rule beats another: it's more specific, or this dimension of the precedence decided.
pub type Advantage = more_specific | dimension(Size)

// Returns why a beats b, or none if it doesn't. That's only exact if neither is empty, which is
// enough, since an empty one matches no context.
pub fn advantage(a: Scope, b: Scope, precedence: [Size]) -> Advantage? {
  spec are_comparable = identical(a.space, b.space)
    and a.region.is_inhabited()
    and b.region.is_inhabited()
    and every dimension in precedence { dimension < a.dimension_count }

  claim if are_comparable {
    (result is not none) == beats(a.region, b.region, precedence)
  }

  claim if are_comparable and result is some(reason) {
    is_reason(a.region, b.region, precedence, reason)
  }

  claim if result is some(:dimension(dimension)) { precedence.has(dimension) }

  if a.is_narrower_than(b) { return :more_specific }

  // If b is the narrower, a has all of b's values in every dimension, so it can't win below.
  prove if are_comparable and b.region.is_subset_of(a.region) { b.region.is_within(a.region) } by {
    subset_is_within(b.region, a.region)
  }

  // A precedence compares just the declared values, so a rule gains nothing by listing them all.
  for place, dimension in precedence {
    invariant if are_comparable {
      every earlier in 0..place { are_level_in(a.region, b.region, precedence[earlier]) }
    }

    if not a.has_values_within(b, dimension) { return none }
    if not b.has_values_within(a, dimension) { return :dimension(dimension) }
  }

  none
}

// Drops the dimensions that no rule mentions, since every two rules are level in those.
pub fn without_unmentioned(precedence: [Size], scopes: [Scope]) -> Precedence {
  spec are_comparable = share_a_space(scopes) and every scope in scopes {
    every dimension in precedence { dimension < scope.dimension_count }
  }

  claim result.all(dimension => precedence.has(dimension))
  claim if are_comparable { rank_alike(scopes, precedence, result) }

  var mentioned = BitSet.new()
  for at, scope in scopes {
    invariant every done in scopes[..at] {
      every condition in done.conditions { mentioned.has(condition.dimension) }
    }

    mentioned.add_all(BitSet.of(scope.conditions.map(condition => condition.dimension)))
  }

  kept = precedence.filter(dimension => mentioned.has(dimension))
  prove every a in scopes {
    every b in scopes {
      if are_comparable { are_ranked_alike(a.region, b.region, precedence, kept) }
    }
  } by {
    level_dimensions_can_go(a.region, b.region, precedence, mentioned)
  }

  kept
}

// The rest of this file defines the terms that claims use. None of it runs.

// A more specific rule beats a broader one, and where neither is, the precedence decides. SPEC.md
// has no precedence, so this follows the rule on beating in NOTES.md.
pub spec fn beats(a: Region, b: Region, precedence: [Size]) -> Bool {
  a.is_strict_subset_of(b)
    or (not b.is_strict_subset_of(a)
      and any place in 0..precedence.size { is_ahead_at(a, b, precedence, place) })
}

// The advantage is that a is more specific if it is, and otherwise the dimension that decides.
pub spec fn is_reason(a: Region, b: Region, precedence: [Size], reason: Advantage) -> Bool {
  match reason {
    :more_specific => a.is_strict_subset_of(b)
    :dimension(dimension) => not a.is_strict_subset_of(b) and any place in 0..precedence.size {
      precedence[place] == dimension and is_ahead_at(a, b, precedence, place)
    }
  }
}

// The two first differ at this place in the precedence, and a allows a strict subset there.
pub spec fn is_ahead_at(a: Region, b: Region, precedence: [Size], place: Int) -> Bool {
  0 <= place < precedence.size
    and (every earlier in 0..place { are_level_in(a, b, precedence[earlier]) })
    and a.has_values_within(b, precedence[place])
    and not b.has_values_within(a, precedence[place])
}

spec fn are_level_in(a: Region, b: Region, dimension: Int) -> Bool {
  a.has_values_within(b, dimension) and b.has_values_within(a, dimension)
}

// Under either precedence, the same rules beat one another, and for the same reasons.
pub spec fn rank_alike(scopes: [Scope], one: [Size], other: [Size]) -> Bool {
  every a in scopes {
    every b in scopes { are_ranked_alike(a.region, b.region, one, other) }
  }
}

spec fn are_ranked_alike(a: Region, b: Region, one: [Size], other: [Size]) -> Bool {
  beats(a, b, one) == beats(a, b, other) and every reason: Advantage {
    is_reason(a, b, one, reason) == is_reason(a, b, other, reason)
  }
}
