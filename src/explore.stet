// Explores a world in waves. In each wave the player goes everywhere that the finds of earlier
// waves let her, so what she picks up in one wave opens gates in the next.

part proofs/explore

import ./reach {
  can_cross, can_fetch, can_walk, exits_of, finds_of, is_ever_reachable, is_findable, is_reachable,
  key_sets_of,
}
import ./world { AreaId, Exit, FindId, Gate, GateId, World }

pub data Visit {
  wave: Int,
  rank: Int,      // How many areas were reached before this one.
  from: AreaId?,  // The area that it was entered from, which is none for the start.
  gate: GateId?,  // The gate between the two, if there's one.
}

pub data Pickup { wave: Int, area: AreaId }

// An area or a find that's out of reach has none for its visit or its pickup.
pub data Exploration {
  order: List<AreaId>,
  visits: SideTable<AreaId, Visit?>,
  pickups: SideTable<FindId, Pickup?>,
}

pub spec fn Exploration.visit_of(self, area: AreaId) -> Visit? {
  if Int(area) < @visits.items.size { @visits[area] } else { none }
}

pub spec fn Exploration.pickup_of(self, find: FindId) -> Pickup? {
  if Int(find) < @pickups.items.size { @pickups[find] } else { none }
}

pub spec fn Exploration.is_found_before(self, find: FindId, wave: Int) -> Bool {
  @pickup_of(find) is some(pickup) and pickup.wave < wave
}

pub spec fn Exploration.is_visited_by(self, area: AreaId, wave: Int) -> Bool {
  @visit_of(area) is some(visit) and visit.wave <= wave
}

// Each pickup is from an area that holds the find, and no visit to such an area came sooner.
pub spec fn Exploration.has_right_pickups(self, world: World) -> Bool {
  (every find: FindId {
    if @pickup_of(find) is some(pickup) {
      finds_of(world, pickup.area).has(find)
        and @visit_of(pickup.area) is some(visit)
        and visit.wave == pickup.wave
    }
  })
    and every area: AreaId {
      if @visit_of(area) is some(visit) {
        every find in finds_of(world, area) { @is_found_before(find, visit.wave + 1) }
      }
    }
}

// Each area and each find is in the earliest wave that can reach it, and has no wave if none can.
pub spec fn Exploration.is_exact(self, world: World, removed: GateId?) -> Bool {
  (every area: AreaId, wave: Int {
    @is_visited_by(area, wave) == is_reachable(world, removed, area, wave)
  })
    and every find: FindId, wave: Int {
      @is_found_before(find, wave + 1) == is_findable(world, removed, find, wave)
    }
}

pub spec fn Exploration.is_unused(self, gate: GateId) -> Bool {
  every area: AreaId { @visit_of(area)?.gate != gate }
}

// Every visit could still be made if any one gate that none of them used were walled up.
pub spec fn Exploration.needs_no_unused_gate(self, world: World) -> Bool {
  every gate: GateId {
    if @is_unused(gate) { @is_sound(world, gate) }
  }
}

pub fn Exploration.has_reached(self, area: AreaId) -> Bool { @visits[area] is not none }

pub fn Exploration.has_reached_by(self, area: AreaId, wave: Int) -> Bool {
  @visits[area] is some(visit) and visit.wave <= wave
}

// Whether some area was first entered through the gate.
pub fn Exploration.has_used(self, gate: GateId) -> Bool {
  claim if not result { @is_unused(gate) }

  @visits.items.any(visit => visit?.gate == gate)
}

// Whether all of these abilities were found before the wave.
pub fn Exploration.holds(self, keys: [FindId], wave: Int) -> Bool {
  claim result == every key in keys { @is_found_before(key, wave) }

  keys.all(key => @pickups[key] is some(pickup) and pickup.wave < wave)
}

pub fn Exploration.can_open(self, gate: Gate, wave: Int) -> Bool {
  claim result == any keys in gate.key_sets {
    every key in keys { @is_found_before(key, wave) }
  }

  gate.key_sets.any(keys => @holds(keys, wave))
}

pub fn Exploration.can_pass(self, world: World, removed: GateId?, exit: Exit, wave: Int) -> Bool {
  claim result == @is_passable(world, removed, exit, wave)

  gate = exit.gate else return true
  removed != gate and @can_open(world.gates[gate], wave)
}

fn Exploration.enter(edit self, world: World, area: AreaId, visit: Visit) {
  proved require @is_ordered(visit.wave), @has_right_pickups(world), @visit_of(area) is none
  proved require visit.wave >= 1, visit.rank == @order.size
  claim @order == old @order + [area]
  claim every other: AreaId {
    @visit_of(other) == if other == area { visit } else { (old self).visit_of(other) }
  }

  claim @extends(old self, visit.wave)
  claim @is_ordered(visit.wave)
  claim @has_right_pickups(world)

  @order.push(area)
  @visits[area] = visit
  finds = world.areas[area].finds
  for at, find in finds {
    invariant every other: FindId {
      @pickup_of(other)
        == if (old self).pickup_of(other) is none and finds[..at].has(other) {
          Pickup { wave: visit.wave, area }
        } else {
          (old self).pickup_of(other)
        }
    }

    if @pickups[find] is none { @pickups[find] = Pickup { wave: visit.wave, area } }
  }
}

fn Exploration.try_exits(edit self, world: World, removed: GateId?, from: AreaId, wave: Int) {
  proved require @is_consistent(world, removed, wave), @visit_of(from) is not none
  claim @is_consistent(world, removed, wave),
    @extends(old self, wave),
    (old @order).is_prefix_of(@order)
  claim @has_tried(world, removed, exits_of(world, from), wave)

  exits = world.areas[from].exits
  for exit in exits {
    if not @has_reached(exit.to) and @can_pass(world, removed, exit, wave) {
      proof step_is_sound(self, world, removed, from, exit, wave)
      prove every other: GateId {
        if @is_unused(other) and exit.gate != other {
          can_walk(world, other, exit.to, wave, @order.size)
        }
      } by {
        prove if @is_unused(other) { @is_sound(world, other) }
        step_is_sound(self, world, other, from, exit, wave)
      }

      @enter(world, exit.to, Visit { wave, rank: @order.size, from, gate: exit.gate })
    }
  }
}

// Searches breadth first from all the areas that have been reached.
fn Exploration.flood(edit self, world: World, removed: GateId?, wave: Int) {
  proved require wave >= 1, @is_consistent(world, removed, wave)
  claim @is_consistent(world, removed, wave),
    @extends(old self, wave),
    (old @order).is_prefix_of(@order)
  claim @is_closed(world, removed, wave)

  var next = 0
  while next < @order.size {
    // The areas before `next` have no open exit left to try.
    invariant every rank in 0..next {
      @has_tried(world, removed, exits_of(world, @order[rank]), wave)
    }

    spec before = self
    @try_exits(world, removed, @order[next], wave)
    prove every rank in 0..next {
      @has_tried(world, removed, exits_of(world, @order[rank]), wave)
    } by {
      stays_tried(before, self, world, removed, exits_of(world, @order[rank]), wave)
    }

    next += 1
  }
}

// Waves are numbered from 1. A gate that's `removed` is a wall, in both directions.
pub fn explore(world: World, removed: GateId? = none) -> Exploration {
  claim result.is_exact(world, removed)
  claim result.has_right_pickups(world), result.needs_no_unused_gate(world)
  claim result.pickups.items.size == world.finds.size

  var exploration = Exploration {
    order: [],
    visits: SideTable.filled(world.areas, none),
    pickups: SideTable.filled(world.finds, none),
  }

  exploration.enter(world, world.start, Visit { wave: 1, rank: 0, from: none, gate: none })
  exploration.flood(world, removed, 1)
  var wave = 1
  loop {
    // Each wave keeps what the first one established.
    invariant wave >= 1,
      exploration.is_consistent(world, removed, wave),
      exploration.is_visited_by(world.start, 1)

    // A later wave can't give an earlier one anywhere new to go.
    invariant every done: Int {
      if done <= wave { exploration.is_closed(world, removed, done) }
    }

    spec before = exploration
    wave += 1
    reached_count = exploration.order.size
    exploration.flood(world, removed, wave)
    prove every done: Int {
      if done < wave { exploration.is_closed(world, removed, done) }
    } by {
      stays_closed(before, exploration, world, removed, wave, done)
    }

    if exploration.order.size == reached_count {
      proof last_wave_is_exact(exploration, world, removed, wave)
      return exploration
    }
  }
}
