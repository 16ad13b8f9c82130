// Why a scope's conditions are enough to stand for its region. None of this runs.

part of scope

// Only b's conditions can keep a from being within it, and a has to mention their dimensions.
pub proof fn conditions_decide(a: Scope, b: Scope) {
  claim if identical(a.space, b.space) {
    a.region.is_within(b.region)
      == every needed in b.conditions { a.region.is_within_in(b.region, needed.dimension) }
  }

  claim every needed in b.conditions {
    if identical(a.space, b.space) and a.region.is_within_in(b.region, needed.dimension) {
      mentions(a.conditions, needed.dimension)
    }
  }
}

pub proof fn conditions_give_the_points(scope: Scope) {
  claim every point: Point {
    scope.has_point(point) == (scope.space.has_point(point) and scope.admits(point))
  }
}
