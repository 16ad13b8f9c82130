import ./region_samples { Sample, region_of }

test "a narrower rule wins by that, whatever the precedence" {
  narrow = region_of([[1], [1, 2]])
  broad = region_of([[1, 2], [1, 2]])
  precedence = each<Precedence>([], [0], [1], [0, 1], [1, 0])
  expect advantage(narrow, broad, precedence) == :more_specific
  expect advantage(broad, narrow, precedence) is none
}

test "the first listed dimension in which two rules differ decides" {
  a = region_of([[1], [1, 2], [1]])
  b = region_of([[1, 2], [1], [1]])
  expect advantage(a, b, [2, 0, 1]) == :dimension(0) and advantage(b, a, [2, 0, 1]) is none
  expect advantage(b, a, [2, 1, 0]) == :dimension(1) and advantage(a, b, [2, 1, 0]) is none
  expect advantage(a, b, [2]) is none and advantage(b, a, [2]) is none
}

test "if neither has a subset of the other's values there, later dimensions aren't consulted" {
  a = region_of([[1, 2], [1]])
  b = region_of([[2, 3, 4], [1, 2]])
  expect advantage(a, b, [0, 1]) is none and advantage(b, a, [0, 1]) is none
}

test "a dimension doesn't decide if two rules differ only in whether it may be left out" {
  listed = region_of([[1, 2], [1, 2]])
  unmentioned = region_of([[left_out, 1, 2], [1]])
  expect advantage(listed, unmentioned, [0, 1]) is none
  expect advantage(unmentioned, listed, [0, 1]) == :dimension(1)
  expect advantage(region_of([[1], [1, 2]]), unmentioned, [0, 1]) == :dimension(0)
}

test "no two rules beat each other" (first: Sample, second: Sample) {
  a = first.region()
  b = second.region()
  precedence = each<Precedence>([], [1], [2, 0], [0, 1, 2])
  expect advantage(a, b, precedence) is none or advantage(b, a, precedence) is none
}
