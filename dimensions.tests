import ./tests/service { service }

fn allowed_by(conditions: [Subset]) -> List<List<Size>> {
  service().region_of(conditions).allowed.map(values => values.list())
}

test "a dimension needs a name of its own, and a value" {
  expect Dimensions([("tier", ["free"]), ("tier", ["pro"])]) fails :repeated_dimension("tier")
  expect Dimensions([("region", ["us"]), ("tier", [])]) fails :no_values("tier")
}

test "a value that's declared twice counts once" {
  dimensions = Dimensions([("tier", ["free", "free", "pro"])])
  expect dimensions.region_of([]).allowed[0].list() == [1, 2]
  expect dimensions.point_of([("tier", "pro")]) == [2]
}

test "conditions restrict only the dimensions that they name" {
  expect allowed_by([]) == [[1, 2, 3], [1, 2, 3], [1, 2, 3]]
  expect allowed_by([("tier", ["pro"])]) == [[1, 2, 3], [2], [1, 2, 3]]
  expect allowed_by([("tier", []), ("region", ["uk", "us", "uk"])]) == [[1, 3], [], [1, 2, 3]]
}

test "conditions with a wrong name are refused" {
  expect allowed_by([("teir", ["pro"])]) fails NameError.unknown_dimension("teir")
  expect allowed_by([("tier", ["pro", "eu"])]) fails NameError.unknown_value("tier", "eu")
  expect allowed_by([("tier", ["pro"]), ("tier", ["free"])]) fails NameError.repeated_dimension(
    "tier"
  )
}

test "a context gives each dimension one known value, in any order" {
  dimensions = service()
  expect dimensions.point_of([("tier", "pro"), ("tenant", "acme"), ("region", "uk")]) == [3, 2, 1]
  expect dimensions.point_of([("region", "uk")]) fails :missing_dimension("tier")
  expect dimensions.point_of([("region", "UK")]) fails :unknown_value("region", "UK")
  expect dimensions.point_of([("os", "ios")]) fails :unknown_dimension("os")
  expect dimensions.point_of([("tier", "pro"), ("tier", "pro")]) fails :repeated_dimension("tier")
}

test "a point's context leads back to it" {
  dimensions = service(["acme", "bolt"])
  point: Point = [Size(each(1..=3)), Size(each(1..=3)), Size(each(1..=2))]
  expect dimensions.point_of(dimensions.context_of(point)) == point
}

test "so does one that leaves optional dimensions out" {
  dimensions = service(["acme", "bolt"]).with_optional(["region", "tier", "tenant"])
  point: Point = [Size(each(0..=3)), Size(each(0..=3)), Size(each(0..=2))]
  expect dimensions.point_of(dimensions.context_of(point)) == point
}

test "a precedence is refused for its first entry that's undeclared or repeated" {
  dimensions = service()
  expect dimensions.precedence_of([]).is_empty()
  expect dimensions.precedence_of(["tier", "region"]) == [1, 0]
  expect dimensions.precedence_of(["tier", "os", "tier", "Tier"]) fails :unknown_dimension("os")
  expect dimensions.precedence_of(["os", "os"]) fails :unknown_dimension("os")
  expect dimensions.precedence_of(["tier", "region", "region", "tier", "os"]) fails error
    and error == :repeated_dimension("region")
}
