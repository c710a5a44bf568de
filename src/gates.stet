// Works out when each gate opens, with what, and whether a player can get around it.

import ./explore { Exploration, Visit }
import ./reach { is_ever_reachable, is_findable, is_reachable }
import ./world { AreaId, FindId, Gate, GateId, World }

// A return is long if the gate opens this many waves after the area in front of it was reached.
const long_return_waves = 3

pub data Opening {
  wave: Int,
  near: AreaId,  // The side that the player comes to first.
  far: AreaId,
  key_sets: List<List<FindId>>,  // Those of the gate's key sets that she holds by then.
}

// A player can come up to the gate in this wave, with a key set from earlier waves.
pub spec fn is_passable(world: World, gate: Gate, wave: Int) -> Bool {
  (is_reachable(world, none, gate.from, wave)
      or (not gate.is_one_way and is_reachable(world, none, gate.to, wave)))
    and any keys in gate.key_sets {
      every key in keys { is_findable(world, none, key, wave - 1) }
    }
}

// The gate opens in the first wave that it's passable, and never if there's no such wave.
pub spec fn opens_when_passable(world: World, gate: Gate, opening: Opening?) -> Bool {
  every wave: Int {
    if wave >= 1 {
      (opening is some(opened) and opened.wave <= wave) == is_passable(world, gate, wave)
    }
  }
}

// It's opened with some of its own key sets, and every key in them is from an earlier wave.
pub spec fn Opening.follows_its_keys(self, exploration: Exploration, gate: Gate) -> Bool {
  not @key_sets.is_empty() and every keys in @key_sets {
    gate.key_sets.has(keys) and every key in keys { exploration.is_found_before(key, @wave) }
  }
}

// With the gate walled up, a player can still get to both of its sides.
pub spec fn is_bypassable(world: World, id: GateId) -> Bool {
  Int(id) < world.gates.size
    and is_ever_reachable(world, id, world.gates[id].from)
    and is_ever_reachable(world, id, world.gates[id].to)
}

// Returns the gate's near side and its far side.
pub fn sides(exploration: Exploration, gate: Gate) -> (AreaId, AreaId) {
  is_reversed = not gate.is_one_way
    and exploration.visits[gate.to] is some(to)
    and not (exploration.visits[gate.from] is some(from)
      and (from.wave, from.rank) < (to.wave, to.rank))
  if is_reversed { (gate.to, gate.from) } else { (gate.from, gate.to) }
}

// The first wave that begins with all of these abilities in hand.
pub fn ready_wave(exploration: Exploration, keys: [FindId]) -> Int? {
  claim every wave: Int {
    (result is some(ready) and ready <= wave)
      == (wave >= 1 and every key in keys { exploration.is_found_before(key, wave) })
  }

  var ready = 1
  for key in keys { ready = max(ready, (try exploration.pickups[key]).wave + 1) }

  ready
}

// The first wave that begins with any one of these key sets in hand.
fn first_ready_wave(exploration: Exploration, key_sets: [List<FindId>]) -> Int? {
  claim every wave: Int {
    (result is some(ready) and ready <= wave)
      == (wave >= 1 and any keys in key_sets {
        every key in keys { exploration.is_found_before(key, wave) }
      })
  }

  var first: Int? = none
  for keys in key_sets {
    if ready_wave(exploration, keys) is some(ready) { first = min(ready, first else ready) }
  }

  first
}

// Returns none for a gate that never opens.
pub fn opening(world: World, exploration: Exploration, gate: Gate) -> Opening? {
  proved require exploration.is_exact(world, none)
  claim opens_when_passable(world, gate, result)
  claim if result is some(opened) { opened.follows_its_keys(exploration, gate) }

  (near, far) = sides(exploration, gate)
  arrival = try exploration.visits[near]
  ready = try first_ready_wave(exploration, gate.key_sets)
  wave = max(arrival.wave, ready)
  Opening { wave, near, far, key_sets: gate.key_sets.filter(keys => exploration.holds(keys, wave)) }
}

// Whether there's anything new behind the gate by the time that it opens.
pub fn Opening.leads_onward(self, exploration: Exploration) -> Bool {
  not exploration.has_reached_by(@far, @wave - 1)
}

pub fn Opening.is_long_return(self, exploration: Exploration) -> Bool {
  @leads_onward(exploration) and exploration.has_reached_by(@near, @wave - long_return_waves)
}

// Returns how the far side is reached in a world without this gate, if both sides still are. That
// world is explored afresh, so a way around can't use a find that only this gate leads to.
pub fn bypass(world: World, exploration: Exploration, id: GateId) -> Visit? {
  claim (result is not none) == is_bypassable(world, id)

  gate = world.gates[id]
  (near, far) = sides(exploration, gate)
  without = explore.explore(world, removed: id)
  prove every area: AreaId {
    is_ever_reachable(world, id, area) == (without.visit_of(area) is not none)
  }

  if without.has_reached(near) { without.visits[far] } else { none }
}

// Walling up a gate that the exploration didn't use changes nothing. So however many gates there
// are, the world is explored again at most once for each area.
pub fn has_bypass(world: World, exploration: Exploration, id: GateId) -> Bool {
  proved require exploration.is_exact(world, none), exploration.needs_no_unused_gate(world)
  claim result == is_bypassable(world, id)

  if exploration.has_used(id) { return bypass(world, exploration, id) is not none }
  gate = world.gates[id]
  proof explore.unused_gate_changes_nothing(exploration, world, id, gate.from)

  // The same goes for its other side.
  proof explore.unused_gate_changes_nothing(exploration, world, id, gate.to)
  exploration.has_reached(gate.from) and exploration.has_reached(gate.to)
}
