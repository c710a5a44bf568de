// What the keys are and what they open, in terms of the world itself.

part of holdings

pub spec fn is_key(world: World, find: FindId) -> Bool {
  any gate in world.gates {
    any keys in gate.key_sets { keys.has(find) }
  }
}

pub spec fn is_open(world: World, exit: Exit, held: BitSet) -> Bool {
  gate = exit.gate else return true
  any keys in key_sets_of(world, gate) {
    every key in keys { held.has(Int(key)) }
  }
}

spec fn lists_keys(world: World, found_in: SideTable<AreaId, BitSet>) -> Bool {
  found_in.items.size == world.areas.size and every area: AreaId, find: FindId {
    if Int(area) < world.areas.size and is_key(world, find) {
      found_in[area].has(Int(find)) == finds_of(world, area).has(find)
    }
  }
}

pub spec fn Keys.are_of(self, world: World) -> Bool {
  lists_keys(world, @found_in)
    and @key_sets.items.size == world.gates.size
    and every at, gate in world.gates {
      @key_sets.items[at].size == gate.key_sets.size
        and every position, keys in gate.key_sets { @key_sets.items[at][position].keys == keys }
    }
}
