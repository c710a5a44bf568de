// A game world, as its designer listed it.

import unicode

pub type AreaId = index of World.areas
pub type FindId = index of World.finds
pub type GateId = index of World.gates

pub data World {
  title: Text,
  start: AreaId,
  end: AreaId? = none,
  areas: List<Area>,
  finds: List<Find>,
  gates: List<Gate>,
}

pub data Area { name: Text, finds: List<FindId> = [], exits: List<Exit> = [] }

// One direction of a path, a drop or a gate.
pub data Exit { to: AreaId, gate: GateId? = none }

// Anything that can be picked up. It's an ability if some gate asks for it.
pub data Find { name: Text }

// Any one of the key sets opens the gate, for a player who holds every ability in that set.
pub data Gate {
  name: Text,
  from: AreaId,
  to: AreaId,
  is_one_way: Bool,
  key_sets: List<List<FindId>>,
}

// Names are ordered by their lowercase forms.
pub fn name_order(name: Str) -> Text { unicode.lower(name) }

// A chart tells finds apart by their names alone.
pub spec fn World.has_distinct_finds(self) -> Bool {
  every at, find in @finds {
    every other_at, other in @finds {
      if find.name == other.name { at == other_at }
    }
  }
}

pub fn World.area_ids(self) -> List<AreaId> { List.filled_by(@areas.size, at => AreaId(at)) }
pub fn World.find_ids(self) -> List<FindId> { List.filled_by(@finds.size, at => FindId(at)) }
pub fn World.gate_ids(self) -> List<GateId> { List.filled_by(@gates.size, at => GateId(at)) }

// The finds that some gate asks for.
pub fn World.abilities(self) -> Set<FindId> {
  Set.of(@gates.flat_map(gate => gate.key_sets.flat_map(keys => keys)))
}

pub fn World.add_drop(edit self, from: AreaId, to: AreaId) { @areas[from].exits.push(Exit { to }) }

pub fn World.add_path(edit self, first: AreaId, second: AreaId) {
  @add_drop(first, second)
  @add_drop(second, first)
}

pub fn World.add_gate(edit self, take gate: Gate) {
  id = GateId(@gates.size)
  @areas[gate.from].exits.push(Exit { to: gate.to, gate: id })
  if not gate.is_one_way { @areas[gate.to].exits.push(Exit { to: gate.from, gate: id }) }
  @gates.push(gate)
}
