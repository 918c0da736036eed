part of routes

proof fn loads_are_group(route: Route, cycles: [Cycle]) {
  claim identical(
    cycles.filter(cycle => route.has_load(cycle)),
    cycles
      .filter(cycle => cycle.fate is :tipped(_))
      .filter(
        cycle => (cycle.origin, cycle.destination, cycle.excavator)
          == (route.origin, route.destination, route.excavator)
      ),
  )
}

proof fn kilograms_add_up(routes: [Route], groups: [MapEntry<(Text, Text?, Text), List<Cycle>>]) {
  require routes.size == groups.size
  require every i, route in routes {
    route.kilograms == groups[i].value.sum(cycle => cycle.payload)
  }

  claim routes.sum(route => route.kilograms)
    == groups.sum(group => group.value.sum(cycle => cycle.payload))

  if routes.size > 0 {
    kilograms_add_up(routes[..routes.size - 1], groups[..groups.size - 1])
  }
}
