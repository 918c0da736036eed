part of cycles

// Rising indexes that are as many as their range is long have all of it.
proof fn has_no_gaps(indexes: [Size]) {
  require indexes.size > 0 and every i in 1..indexes.size { indexes[i - 1] < indexes[i] }
  claim indexes[indexes.size - 1] - indexes[0] >= indexes.size - 1
  claim if indexes[indexes.size - 1] - indexes[0] == indexes.size - 1 {
    every index in indexes[0]..=indexes[indexes.size - 1] { indexes.has(index) }
  }

  if indexes.size > 1 { has_no_gaps(indexes[..indexes.size - 1]) }
}
