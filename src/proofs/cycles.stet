part of cycles

// Rising indexes that are as many as their range is long have all of it.
proof fn has_no_gaps(indexes: [Size]) {
  require indexes.size > 0 and every i in 1..indexes.size { indexes[i - 1] < indexes[i] }
  claim indexes[indexes.size - 1] - indexes[0] >= indexes.size - 1
  claim if indexes[indexes.size - 1] - indexes[0] == indexes.size - 1 {
    every index in indexes[0]..=indexes[indexes.size - 1] { indexes.has(index) }
  }

  if indexes.size > 1 { has_no_gaps(indexes[..indexes.size - 1]) }
}

// A truck's stays are in order, so what's between two that are next to each other is in none.
proof fn legs_are_on_the_road(route: [Visit], first: Int, truck: Str, fleet: Fleet) {
  require fleet.has_orderly_visits() and 0 <= first and 0 < route.size <= fleet.visits.size - first
  require identical(route, fleet.visits[first..first + route.size])
  require route[0].truck == truck and route[route.size - 1].truck == truck
  claim every span: Span {
    if is_leg(span, route) { is_on_the_road(span, truck, fleet) }
  }

  prove every visit in route { visit.truck == truck }
}
