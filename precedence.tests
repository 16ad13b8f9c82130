import ./region { left_out }
import ./region_samples { Sample, region_of, space_of }

// Each dimension is optional, and has the values 1 to `highest`.
fn scope_of(allowed: [List<Size>], highest: Size = 2) -> Scope {
  Scope(region_of(allowed), space_of(allowed.size, highest + 1))
}

test "a narrower rule wins by that, whatever the precedence" {
  narrow = scope_of([[1], [1, 2]])
  broad = scope_of([[1, 2], [1, 2]])
  precedence = each<Precedence>([], [0], [1], [0, 1], [1, 0])
  expect advantage(narrow, broad, precedence) == :more_specific
  expect advantage(broad, narrow, precedence) is none
}

test "the first listed dimension in which two rules differ decides" {
  a = scope_of([[1], [1, 2], [1]])
  b = scope_of([[1, 2], [1], [1]])
  expect advantage(a, b, [2, 0, 1]) == :dimension(0) and advantage(b, a, [2, 0, 1]) is none
  expect advantage(b, a, [2, 1, 0]) == :dimension(1) and advantage(a, b, [2, 1, 0]) is none
  expect advantage(a, b, [2]) is none and advantage(b, a, [2]) is none
}

test "if neither has a subset of the other's values there, later dimensions aren't consulted" {
  a = scope_of([[1, 2], [1]], highest: 4)
  b = scope_of([[2, 3, 4], [1, 2]], highest: 4)
  expect advantage(a, b, [0, 1]) is none and advantage(b, a, [0, 1]) is none
}

test "a dimension doesn't decide if two rules differ only in whether it may be left out" {
  listed = scope_of([[1, 2], [1, 2]])
  unmentioned = scope_of([[left_out, 1, 2], [1]])
  expect advantage(listed, unmentioned, [0, 1]) is none
  expect advantage(unmentioned, listed, [0, 1]) == :dimension(1)
  expect advantage(scope_of([[1], [1, 2]]), unmentioned, [0, 1]) == :dimension(0)
}

test "no two rules beat each other" (first: Sample, second: Sample) {
  a = first.scope()
  b = second.scope()
  precedence = each<Precedence>([], [1], [2, 0], [0, 1, 2])
  expect advantage(a, b, precedence) is none or advantage(b, a, precedence) is none
}
