// Proposes where a search should split a region next. Any split gives a right answer, so all of
// this only affects the time, and which point is found if there are several.
//
// A cover that reaches into both halves has to be dealt with twice. So a good split parts the
// covers, as one between tenants or at the root of a decision tree does. Not every cover counts the
// same, though, or a crowd that has no bearing on the answer would outvote the few that settle it.

import bitset { BitSet }
import ./region { Region }
import ./scope { Scope }

// One half is to have these values in the dimension, and the other half the rest.
pub data Split { dimension: Size, side: BitSet }

pub type Guide {
  // For each dimension, about how many recent dead ends had a cover that mentions it.
  blame: List<F64>,
  dead_ends: F64 = 0.0,

  // How many dead ends it takes before the other dimensions get their turn. A thousand take a few
  // milliseconds, so little is lost in a puzzle that doesn't matter. The figure isn't delicate: 10
  // and 10,000 do about as well on bench/stalls.stet.
  patience: F64 = 1000.0,
}

// The values of a cover's condition that cuts through the region, and that cover's weight.
data Edge { values: read BitSet, weight: F64 }

pub fn Guide.new(dimension_count: Size) -> Guide {
  Guide { blame: List.filled(dimension_count, 0.0) }
}

pub fn Guide.dimension_count(self) -> Size { @blame.size }

// This is false until `seed_blame` has run, and true for the rest of the search.
pub fn Guide.has_blame(self) -> Bool { @blame.any(blame => blame > 0.0) }

// There are no dead ends to go by at the first split, so one is shared out among all the covers.
// `new` doesn't do this, because most searches never split.
pub fn Guide.seed_blame(edit self, scopes: [Scope], covers: [Size]) {
  proved require every cover in covers {
    cover < scopes.size and scopes[cover].dimension_count == @dimension_count()
  }

  claim @dimension_count() == (old self).dimension_count()

  share = 1.0 / F64(covers.size)
  for cover in covers {
    for condition in scopes[cover].conditions { @blame[condition.dimension] += share }
  }
}

// Records that this cover had all that was left of a piece.
pub fn Guide.note_dead_end(edit self, cover: Scope) {
  require cover.dimension_count == @dimension_count()
  claim @dimension_count() == (old self).dimension_count()

  for condition in cover.conditions { @blame[condition.dimension] += 1.0 }
  @dead_ends += 1.0

  // Blame would keep the search in a hard puzzle, even if a few other covers leave no point. So
  // it's turned upside down now and then, at intervals that double.
  if @dead_ends >= @patience {
    for edit blame in @blame { blame = 1.0 / (1.0 + blame) }
    @patience *= 2.0
  }
}

// Takes a split that leaves only one half to search if there is one, and otherwise the cleanest. It
// returns none if no split parts any covers that have weight.
pub fn Guide.propose(self, region: Region, scopes: [Scope], covers: [Size]) -> Split? {
  proved require region.allowed.size == @dimension_count()
  proved require every cover in covers {
    cover < scopes.size and scopes[cover].dimension_count == @dimension_count()
  }

  claim result is not some(split) or split.dimension < region.allowed.size

  edges = @edges_by_dimension(region, scopes, covers)
  split_off_untouched(region, edges) else cleanest_split(region, edges)
}

// Looks for a dimension in which some values are in no edge, and parts those from the rest. That
// pays because of `is_free_of_conditions` in search.stet, which then has the search skip the rest.
// So every cover that has an edge in that dimension is dropped, and no work is doubled.
fn split_off_untouched(region: Region, edges: [List<Edge>]) -> Split? {
  proved require edges.size == region.allowed.size
  claim result is not some(split) or split.dimension < region.allowed.size

  for dimension, values in region.allowed {
    if edges[dimension].is_empty() { continue }
    var side = BitSet.new()
    for edge in edges[dimension] { side.add_all(edge.values) }
    if not side.has_all(values) { return Split { dimension, side } }
  }

  none
}

// Tries two splits in each dimension, and scores each by the weight of that dimension's edges and
// by how cleanly it parts them.
fn cleanest_split(region: Region, edges: [List<Edge>]) -> Split? {
  proved require edges.size == region.allowed.size
  claim result is not some(split) or split.dimension < region.allowed.size

  // No split scores more than its dimension's edges weigh, so most dimensions needn't be tried.
  weights = edges.map(own => own.sum(edge => edge.weight))
  var best: Split? = none, top_score = 0.0
  for dimension in List.filled_by(weights.size, at => Size(at)).sorted_by(at => -weights[at]) {
    if weights[dimension] <= top_score { break }
    values = region.allowed[dimension]
    heaviest_first = edges[dimension].sorted_by(edge => -edge.weight)
    for side in [half_of(values, heaviest_first), cluster_of(values, heaviest_first)] {
      score = weights[dimension] * cleanness(values, side, heaviest_first)
      if score > top_score { (best, top_score) = (Split { dimension, side }, score) }
    }
  }

  best
}

// A cover weighs more the more of the region it has, and the more blame its dimensions have. That's
// a geometric mean, so that one dimension which plays no part in dead ends makes a cover light.
fn Guide.edges_by_dimension(
  self,
  region: Region,
  scopes: [Scope],
  covers: [Size],
) -> List<List<Edge>> {
  proved require region.allowed.size == @dimension_count()
  proved require every cover in covers {
    cover < scopes.size and scopes[cover].dimension_count == @dimension_count()
  }

  claim result.size == region.allowed.size

  sizes = region.allowed.map(values => F64(values.count()))
  logs = @blame.map(blame => blame.ln())
  var edges = List.filled_by(sizes.size, _ => List<Edge>())
  for cover in covers {
    conditions = scopes[cover].conditions
    var share = 1.0, log_sum = 0.0
    for condition in conditions {
      dimension = condition.dimension
      share *= F64(condition.values.count_shared(region.allowed[dimension])) / sizes[dimension]
      log_sum += logs[dimension]
    }

    // Squaring makes blame count for more than share, which shrinks with each condition that a
    // cover has. It's only a matter of tuning. The first power does about as well on
    // bench/stalls.stet, but the cube stalls on a hard puzzle beside a crowd of rules that share
    // its dimensions.
    mean_blame = (log_sum / F64(conditions.size)).exp()
    weight = share * mean_blame * mean_blame
    for condition in conditions {
      if condition.values.has_all(region.allowed[condition.dimension]) { continue }
      edges[condition.dimension].push(Edge { values: condition.values, weight })
    }
  }

  edges
}

// Gathers whole edges, up to half of the values. This suits many small edges, such as tenants'.
fn half_of(values: BitSet, edges: [Edge]) -> BitSet {
  half = values.count() / 2
  var side = BitSet.new(), size = Size(0)
  for edge in edges {
    if edge.values.count_shared(values) > half - size { continue }
    side.add_all(edge.values)
    size = side.count_shared(values)
    if size == half { break }
  }

  side
}

// Gathers the first edge and those that are linked to it by overlaps, short of all the values. This
// finds where a tree branches, however uneven that is.
fn cluster_of(values: BitSet, edges: [Edge]) -> BitSet {
  var side = BitSet.new(), rest = copy values
  for at, edge in edges {
    if at > 0 and not edge.values.has_any(side) { continue }
    if not edge.values.has_any(rest) or edge.values.has_all(rest) { continue }
    side.add_all(edge.values)
    side.retain_all(values)
    rest.remove_all(side)
  }

  side
}

// Returns 1 if no edge reaches into both halves. Otherwise it weighs those that do against the ones
// that the average point is rid of, so that shaving off a few values scores little.
fn cleanness(values: BitSet, side: BitSet, edges: [Edge]) -> F64 {
  var inside = copy values, outside = copy values
  inside.retain_all(side)
  outside.remove_all(side)
  if inside.is_empty() or outside.is_empty() { return 0.0 }

  share_inside = F64(inside.count()) / F64(values.count())
  var shed = 0.0, doubled = 0.0
  for edge in edges {
    if not edge.values.has_any(outside) {
      shed += edge.weight * (1.0 - share_inside)
    } else if not edge.values.has_any(inside) {
      shed += edge.weight * share_inside
    } else {
      doubled += edge.weight
    }
  }

  shed / (shed + doubled)
}
