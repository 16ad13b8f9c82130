// What claims mean by "in order". None of this runs.

// The order is strict, so no number is there twice.
pub spec fn is_ascending(numbers: [Size]) -> Bool {
  every later in 0..numbers.size {
    every earlier in 0..later { numbers[earlier] < numbers[later] }
  }
}
