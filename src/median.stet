// Fewer values than this can't outvote a wild one.
const min_values = 3

// The middle value, or the lower of the middle two. Returns none if there are too few.
pub fn median<T: Ordered + Copy + Plain>(values: [T]) -> T? {
  claim (result is none) == (values.size < 3)
  claim if result is some(middle) { values.has(middle) }

  // At least half are no higher, and over half are no lower. Only one value can meet both.
  claim if result is some(middle) { values.count(value => value <= middle) * 2 >= values.size }
  claim if result is some(middle) { values.count(value => value >= middle) * 2 > values.size }

  if values.size < min_values { return none }
  values.sorted()[(values.size - 1) / 2]
}

expect median([9, 1]) is none
expect median([1, 900, 2]) == 2
expect median([4, 1, 3, 2]) == 2
