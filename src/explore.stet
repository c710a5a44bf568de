// Explores a world in waves. In each wave the player goes everywhere that the finds of earlier
// waves let her, so what she picks up in one wave opens gates in the next.

import ./world { AreaId, Exit, FindId, Gate, GateId, World }

pub data Visit {
  wave: Int,
  rank: Int,      // How many areas were reached before this one.
  from: AreaId?,  // The area that it was entered from, which is none for the start.
  gate: GateId?,  // The gate between the two, if there's one.
}

pub data Pickup { wave: Int, area: AreaId }

// An area or a find that's out of reach has none for its visit or its pickup.
pub data Exploration {
  order: List<AreaId>,
  visits: SideTable<AreaId, Visit?>,
  pickups: SideTable<FindId, Pickup?>,
}

pub fn Exploration.has_reached(self, area: AreaId) -> Bool { @visits[area] is not none }

pub fn Exploration.has_reached_by(self, area: AreaId, wave: Int) -> Bool {
  @visits[area] is some(visit) and visit.wave <= wave
}

// Whether all of these abilities were found before the wave.
pub fn Exploration.holds(self, keys: [FindId], wave: Int) -> Bool {
  keys.all(key => @pickups[key] is some(pickup) and pickup.wave < wave)
}

pub fn Exploration.can_open(self, gate: Gate, wave: Int) -> Bool {
  gate.key_sets.any(keys => @holds(keys, wave))
}

fn Exploration.can_pass(self, world: World, removed: GateId?, exit: Exit, wave: Int) -> Bool {
  gate = exit.gate else return true
  removed != gate and @can_open(world.gates[gate], wave)
}

fn Exploration.enter(edit self, world: World, area: AreaId, visit: Visit) {
  @order.push(area)
  @visits[area] = visit
  for find in world.areas[area].finds {
    if @pickups[find] is none { @pickups[find] = Pickup { wave: visit.wave, area } }
  }
}

// Searches breadth first from all the areas that have been reached.
fn Exploration.flood(edit self, world: World, removed: GateId?, wave: Int) {
  var next = 0
  while next < @order.size {
    from = @order[next]
    for exit in world.areas[from].exits {
      if not @has_reached(exit.to) and @can_pass(world, removed, exit, wave) {
        @enter(world, exit.to, Visit { wave, rank: @order.size, from, gate: exit.gate })
      }
    }

    next += 1
  }
}

// Waves are numbered from 1. A gate that's `removed` is a wall, in both directions.
pub fn explore(world: World, removed: GateId? = none) -> Exploration {
  var exploration = Exploration {
    order: [],
    visits: SideTable.filled(world.areas, none),
    pickups: SideTable.filled(world.finds, none),
  }

  exploration.enter(world, world.start, Visit { wave: 1, rank: 0, from: none, gate: none })
  exploration.flood(world, removed, 1)
  var wave = 1
  loop {
    wave += 1
    reached_count = exploration.order.size
    exploration.flood(world, removed, wave)
    if exploration.order.size == reached_count { return exploration }
  }
}
