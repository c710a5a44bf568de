// Finds the abilities that a player can't finish without.
//
// Taking one out of the world only shuts the exits that no other key set opens, so the walks that
// are left are among those already found. That lets one pass judge every ability, with no new
// search.

import bitset { BitSet }
import graph
import ./holdings { Keys }
import ./situations { Situation, Situations }
import ./world { FindId, World }

// The abilities that she could finish without from this situation, given those of the next ones.
fn spare_from(world: World, keys: Keys, found: Situations, spare: [BitSet], at: Size) -> BitSet {
  Situation { area, held, .. } = found.all[at]
  if world.end == area { return BitSet.new().complement(world.finds.size) }
  var unused = BitSet.new()
  for number, exit in found.exits[area] {
    beyond = spare[found.next[at][number]]
    gate = exit.gate else {
      unused.add_all(beyond)
      continue
    }

    if unused.has_all(beyond) { continue }
    for key_set in keys.key_sets[gate] {
      if not key_set.is_held(held) { continue }
      var others = copy beyond
      for key in key_set.keys { others.remove(Int(key)) }
      unused.add_all(others)
    }
  }

  unused
}

// An ability is required if she couldn't finish were it alone taken out of the world.
pub fn abilities(world: World, found: Situations) -> Set<FindId> {
  keys = Keys(world)
  steps = graph.Graph.of_u32_lists(found.next)
  entrances = steps.reversed()
  var spare = List.filled(found.all.size, BitSet.new())

  // allow(slow-guard): The guard looks at a list of one situation.
  order = steps.postorder([0])

  // Each set only grows. Whenever one does, the situations that lead to it are judged again.
  entrances.iterate_to_fixed_point(order, List.filled(spare.size, true), at => {
    unused = spare_from(world, keys, found, spare, at)
    has_grown = not spare[at].has_all(unused)
    spare[at] = unused
    has_grown
  })

  world.abilities().filter(ability => not spare[0].has(Int(ability)))
}
