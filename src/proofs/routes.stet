part of routes

proof fn loads_are_group(route: Route, cycles: [Cycle], types: TruckTypes) {
  claim identical(
    cycles.filter(cycle => route.has_load(cycle, types)),
    cycles
      .filter(cycle => cycle.fate is :tipped(_))
      .filter(cycle => key_of(cycle, types) == route.key()),
  )
}

proof fn kilograms_add_up(routes: [Route], groups: [MapEntry<RouteKey, List<Cycle>>]) {
  require routes.size == groups.size
  require every i, route in routes {
    route.kilograms == groups[i].value.sum(cycle => cycle.payload)
  }

  claim routes.sum(route => route.kilograms)
    == groups.sum(group => group.value.sum(cycle => cycle.payload))

  if routes.size > 0 {
    kilograms_add_up(routes[..routes.size - 1], groups[..groups.size - 1])
  }
}
