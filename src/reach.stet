// What it means for a player to reach something. Only claims use these definitions.

import ./world { AreaId, Exit, FindId, GateId, World }

pub spec fn exits_of(world: World, area: AreaId) -> [Exit] {
  if Int(area) < world.areas.size { world.areas[area].exits } else { [] }
}

pub spec fn finds_of(world: World, area: AreaId) -> [FindId] {
  if Int(area) < world.areas.size { world.areas[area].finds } else { [] }
}

pub spec fn key_sets_of(world: World, gate: GateId) -> [List<FindId>] {
  if Int(gate) < world.gates.size { world.gates[gate].key_sets } else { [] }
}

// The player can be at the start, or beyond an exit that she can get to and cross. `depth` bounds
// the chain of reasons, so that nothing is reached by means of itself.
pub spec fn can_walk(world: World, removed: GateId?, area: AreaId, wave: Int, depth: Int) -> Bool {
  decreases (depth, 0)

  if wave < 1 or depth < 0 { return false }
  area == world.start or any from: AreaId {
    can_walk(world, removed, from, wave, depth - 1) and any exit in exits_of(world, from) {
      exit.to == area and can_cross(world, removed, exit, wave, depth - 1)
    }
  }
}

// She can cross a gate that's still there if earlier waves gave her all of one of its key sets.
pub spec fn can_cross(world: World, removed: GateId?, exit: Exit, wave: Int, depth: Int) -> Bool {
  decreases (depth, 2)

  gate = exit.gate else return true
  removed != gate and any keys in key_sets_of(world, gate) {
    every key in keys { can_fetch(world, removed, key, wave - 1, depth) }
  }
}

pub spec fn can_fetch(world: World, removed: GateId?, find: FindId, wave: Int, depth: Int) -> Bool {
  decreases (depth, 1)

  any area: AreaId {
    finds_of(world, area).has(find) and can_walk(world, removed, area, wave, depth)
  }
}

// Whether the area can be reached in this wave, or before it.
pub spec fn is_reachable(world: World, removed: GateId?, area: AreaId, wave: Int) -> Bool {
  any depth: Int { can_walk(world, removed, area, wave, depth) }
}

pub spec fn is_findable(world: World, removed: GateId?, find: FindId, wave: Int) -> Bool {
  any area: AreaId {
    finds_of(world, area).has(find) and is_reachable(world, removed, area, wave)
  }
}

pub spec fn is_ever_reachable(world: World, removed: GateId?, area: AreaId) -> Bool {
  any wave: Int { is_reachable(world, removed, area, wave) }
}
