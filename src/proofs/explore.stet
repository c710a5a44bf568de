// Why the search reaches all that can be reached, and nothing else.

part of explore

spec fn Exploration.is_passable(
  self,
  world: World,
  removed: GateId?,
  exit: Exit,
  wave: Int,
) -> Bool {
  gate = exit.gate else return true
  removed != gate and any keys in key_sets_of(world, gate) {
    every key in keys { @is_found_before(key, wave) }
  }
}

// The order lists each visited area at its rank, and no visit is later than this wave.
spec fn Exploration.is_ordered(self, wave: Int) -> Bool {
  (every rank in 0..@order.size {
    @visit_of(@order[rank]) is some(visit) and visit.rank == rank
  })
    and every area: AreaId {
      if @visit_of(area) is some(visit) {
        1 <= visit.wave <= wave and 0 <= visit.rank < @order.size and @order[visit.rank] == area
      }
    }
}

// Each visit leans only on those of lower rank.
spec fn Exploration.is_sound(self, world: World, removed: GateId?) -> Bool {
  every area: AreaId {
    if @visit_of(area) is some(visit) { can_walk(world, removed, area, visit.wave, visit.rank) }
  }
}

spec fn Exploration.is_consistent(self, world: World, removed: GateId?, wave: Int) -> Bool {
  @is_ordered(wave)
    and @has_right_pickups(world)
    and @is_sound(world, removed)
    and @needs_no_unused_gate(world)
}

// All that's new since `before` is of this wave, and the rest is unchanged.
spec fn Exploration.extends(self, before: Exploration, wave: Int) -> Bool {
  (every area: AreaId {
    @visit_of(area) == before.visit_of(area)
      or (before.visit_of(area) is none and @visit_of(area) is some(visit) and visit.wave == wave)
  })
    and every find: FindId {
      @pickup_of(find) == before.pickup_of(find)
        or (before.pickup_of(find) is none
          and @pickup_of(find) is some(pickup)
          and pickup.wave == wave)
    }
}

spec fn Exploration.has_tried(
  self,
  world: World,
  removed: GateId?,
  exits: [Exit],
  wave: Int,
) -> Bool {
  every exit in exits {
    if @is_passable(world, removed, exit, wave) { @is_visited_by(exit.to, wave) }
  }
}

// No exit that's open in this wave leads anywhere new.
spec fn Exploration.is_closed(self, world: World, removed: GateId?, wave: Int) -> Bool {
  every area: AreaId {
    if @is_visited_by(area, wave) { @has_tried(world, removed, exits_of(world, area), wave) }
  }
}

proof fn walk_stays_possible(
  world: World,
  removed: GateId?,
  area: AreaId,
  wave: Int,
  depth: Int,
  later: Int,
  deeper: Int,
) {
  require wave <= later, depth <= deeper
  decreases depth
  claim if can_walk(world, removed, area, wave, depth) {
    can_walk(world, removed, area, later, deeper)
  }

  if depth < 0 { return }
  prove every from: AreaId {
    if can_walk(world, removed, from, wave, depth - 1) {
      can_walk(world, removed, from, later, deeper - 1)
    }
  } by {
    walk_stays_possible(world, removed, from, wave, depth - 1, later, deeper - 1)
  }

  prove every home: AreaId {
    if can_walk(world, removed, home, wave - 1, depth - 1) {
      can_walk(world, removed, home, later - 1, deeper - 1)
    }
  } by {
    walk_stays_possible(world, removed, home, wave - 1, depth - 1, later - 1, deeper - 1)
  }
}

proof fn step_is_sound(
  search: Exploration,
  world: World,
  removed: GateId?,
  from: AreaId,
  exit: Exit,
  wave: Int,
) {
  require search.is_ordered(wave), search.has_right_pickups(world), search.is_sound(world, removed)
  require search.visit_of(from) is not none, exits_of(world, from).has(exit)
  require search.is_passable(world, removed, exit, wave)
  claim can_walk(world, removed, exit.to, wave, search.order.size)

  depth = search.order.size - 1
  if search.visit_of(from) is some(visit) {
    walk_stays_possible(world, removed, from, visit.wave, visit.rank, wave, depth)
  }

  prove every key: FindId {
    if search.is_found_before(key, wave) { can_fetch(world, removed, key, wave - 1, depth) }
  } by {
    if search.pickup_of(key) is some(pickup) and search.visit_of(pickup.area) is some(visit) {
      walk_stays_possible(world, removed, pickup.area, visit.wave, visit.rank, wave - 1, depth)
    }
  }
}

proof fn stays_tried(
  before: Exploration,
  after: Exploration,
  world: World,
  removed: GateId?,
  exits: [Exit],
  wave: Int,
) {
  require after.extends(before, wave), before.has_tried(world, removed, exits, wave)
  claim after.has_tried(world, removed, exits, wave)
}

proof fn stays_closed(
  before: Exploration,
  after: Exploration,
  world: World,
  removed: GateId?,
  wave: Int,
  earlier: Int,
) {
  require after.extends(before, wave), earlier < wave, before.is_closed(world, removed, earlier)
  claim after.is_closed(world, removed, earlier)
}

// A wave that reaches nothing new leaves nothing for a later one.
proof fn closed_for_good(
  search: Exploration,
  world: World,
  removed: GateId?,
  wave: Int,
  later: Int,
) {
  require search.is_ordered(wave - 1), search.has_right_pickups(world)
  require search.is_closed(world, removed, wave), wave <= later
  claim search.is_closed(world, removed, later)
}

proof fn closed_is_complete(
  search: Exploration,
  world: World,
  removed: GateId?,
  area: AreaId,
  wave: Int,
  depth: Int,
) {
  require search.has_right_pickups(world), search.is_visited_by(world.start, 1)
  require every any_wave: Int { search.is_closed(world, removed, any_wave) }
  require wave <= Int.max_value()
  decreases depth
  claim if can_walk(world, removed, area, wave, depth) { search.is_visited_by(area, wave) }

  if depth < 0 or wave < 1 { return }
  prove every from: AreaId {
    if can_walk(world, removed, from, wave, depth - 1) { search.is_visited_by(from, wave) }
  } by {
    closed_is_complete(search, world, removed, from, wave, depth - 1)
  }

  prove every home: AreaId {
    if can_walk(world, removed, home, wave - 1, depth - 1) { search.is_visited_by(home, wave - 1) }
  } by {
    closed_is_complete(search, world, removed, home, wave - 1, depth - 1)
  }

  prove every key: FindId {
    if can_fetch(world, removed, key, wave - 1, depth - 1) { search.is_found_before(key, wave) }
  }
}

proof fn visits_are_exact(
  search: Exploration,
  world: World,
  removed: GateId?,
  area: AreaId,
  wave: Int,
) {
  require search.has_right_pickups(world), search.is_visited_by(world.start, 1)
  require search.is_sound(world, removed)
  require every any_wave: Int { search.is_closed(world, removed, any_wave) }
  require wave <= Int.max_value()
  claim search.is_visited_by(area, wave) == is_reachable(world, removed, area, wave)

  prove every depth: Int {
    if can_walk(world, removed, area, wave, depth) { search.is_visited_by(area, wave) }
  } by {
    closed_is_complete(search, world, removed, area, wave, depth)
  }

  if search.visit_of(area) is some(visit) and visit.wave <= wave {
    walk_stays_possible(world, removed, area, visit.wave, visit.rank, wave, visit.rank)
  }
}

proof fn last_wave_is_exact(search: Exploration, world: World, removed: GateId?, last: Int) {
  require search.is_consistent(world, removed, last - 1), search.is_visited_by(world.start, 1)
  require every wave: Int {
    if wave <= last { search.is_closed(world, removed, wave) }
  }

  require 1 <= last <= Int.max_value()
  claim search.is_exact(world, removed)

  prove every wave: Int {
    if wave > last { search.is_closed(world, removed, wave) }
  } by {
    closed_for_good(search, world, removed, last, wave)
  }

  prove every area: AreaId, wave: Int {
    search.is_visited_by(area, wave) == is_reachable(world, removed, area, wave)
  } by {
    visits_are_exact(search, world, removed, area, wave)
  }
}

proof fn walls_open_nothing(world: World, gate: GateId, area: AreaId, wave: Int, depth: Int) {
  decreases depth
  claim if can_walk(world, gate, area, wave, depth) { can_walk(world, none, area, wave, depth) }

  if depth < 0 { return }
  prove every from: AreaId {
    if can_walk(world, gate, from, wave, depth - 1) { can_walk(world, none, from, wave, depth - 1) }
  } by {
    walls_open_nothing(world, gate, from, wave, depth - 1)
  }

  prove every home: AreaId {
    if can_walk(world, gate, home, wave - 1, depth - 1) {
      can_walk(world, none, home, wave - 1, depth - 1)
    }
  } by {
    walls_open_nothing(world, gate, home, wave - 1, depth - 1)
  }
}

pub proof fn unused_gate_changes_nothing(
  search: Exploration,
  world: World,
  gate: GateId,
  area: AreaId,
) {
  require search.is_exact(world, none), search.needs_no_unused_gate(world), search.is_unused(gate)
  claim is_ever_reachable(world, gate, area) == (search.visit_of(area) is not none)

  prove every wave: Int, depth: Int {
    if can_walk(world, gate, area, wave, depth) { search.is_visited_by(area, wave) }
  } by {
    walls_open_nothing(world, gate, area, wave, depth)
  }
}
