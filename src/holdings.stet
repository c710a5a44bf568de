// What one player can hold, and what it opens. Every search that follows her asks here. What she
// holds is a set of bits, by the FindIds of her abilities.

part proofs/holdings

import bitset { BitSet }
import ./explore { Exploration }
import ./reach { finds_of, key_sets_of }
import ./world { AreaId, Exit, FindId, GateId, World }

// A set may have hundreds of keys, or one among thousands of finds. It has `bits` only if testing
// them a word at a time takes fewer steps than testing each key.
pub type KeySet { pub readonly keys: List<FindId>, bits: BitSet? }
  claim if @bits is some(bits) {
    every find: Int {
      bits.has(find) == any key in @keys { Int(key) == find }
    }
  }

// A world's abilities, where they lie, and the key sets of its gates.
pub data Keys {
  abilities: List<FindId>,
  found_in: SideTable<AreaId, BitSet>,
  key_sets: SideTable<GateId, List<KeySet>>,
}

fn bits_of(finds: [FindId]) -> BitSet { BitSet.of(finds.map(find => Size(Int(find)))) }

fn KeySet.new(keys: [FindId]) -> KeySet {
  claim result.keys == keys

  bits = bits_of(keys)
  KeySet { keys, bits: if bits.key().size < keys.size { bits } else { none } }
}

pub inline fn KeySet.is_held(self, held: BitSet) -> Bool {
  claim result == every key in @keys { held.has(Int(key)) }

  if @bits is some(bits) { held.has_all(bits) } else { @keys.all(key => held.has(Int(key))) }
}

pub fn Keys.new(world: World) -> Keys {
  claim result.are_of(world)

  abilities = world.abilities()
  Keys {
    abilities: abilities.keys(),
    found_in: SideTable.filled_by(
      world.areas,
      area => bits_of(area.finds.filter(find => abilities.has(find))),
    ),
    key_sets: SideTable.filled_by(world.gates, gate => gate.key_sets.map(keys => KeySet(keys))),
  }
}

// The abilities that the waves before this one find.
pub fn Keys.found_before(self, exploration: Exploration, wave: Int) -> BitSet {
  bits_of(@abilities.filter(key => exploration.holds([key], wave)))
}

pub inline fn Keys.can_pass(self, exit: Exit, held: BitSet) -> Bool {
  claim every world: World {
    if @are_of(world) { result == is_open(world, exit, held) }
  }

  gate = exit.gate else return true
  @key_sets[gate].any(key_set => key_set.is_held(held))
}
