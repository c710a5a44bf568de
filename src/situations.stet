// Follows every walk of one player, who never respawns and stops at the ending. What she can do
// next depends only on her situation, which is where she is and what she holds, so each is visited
// once.

import bitset { BitSet }
import unicode
import ./world { AreaId, Exit, FindId, World, bits_of }

pub const max_situations = 200_000

pub data Situation {
  area: AreaId,
  held: BitSet,   // Her abilities, by their FindIds. Other finds would only add situations.
  before: Size?,  // The last but one situation on the best walk here.
}

// Situations are numbered in the order of their best walks, so the start is 0.
pub data Situations {
  exits: SideTable<AreaId, List<Exit>>,  // By the names that they lead to. The ending has none.
  all: List<Situation>,

  // For each situation, where each of its area's exits takes her. A shut one leaves her as she is.
  next: List<List<u32>>,
}

// The number of each situation, by its area and the key of what she holds.
type Numbers = SideTable<AreaId, Map<List<u64>, Size>>

// Names are ordered by their lowercase forms.
pub fn name_order(name: Str) -> Text { unicode.lower(name) }

fn exits_in_order(world: World, area: AreaId) -> List<Exit> {
  if world.end == area { return [] }
  world.areas[area].exits.sorted_by(exit => name_order(world.areas[exit.to].name))
}

fn abilities_by_area(world: World) -> SideTable<AreaId, BitSet> {
  abilities = world.abilities()
  SideTable.filled_by(world.areas, area => bits_of(area.finds.filter(find => abilities.has(find))))
}

pub fn opens(keys: [FindId], held: BitSet) -> Bool { keys.all(key => held.has(Int(key))) }

fn can_pass(world: World, exit: Exit, held: BitSet) -> Bool {
  gate = exit.gate else return true
  world.gates[gate].key_sets.any(keys => opens(keys, held))
}

// Adds the situation if it's new.
fn Situations.number_of(edit self, edit numbers: Numbers, situation: Situation) -> Size {
  if numbers[situation.area].get(situation.held.key()) is some(known) { return known }
  numbers[situation.area][situation.held.key()] = @all.size
  @all.push(situation)
  @all.size - 1
}

// Searches breadth first, and tries exits in the order of their names, so the first walk that comes
// to a situation is its best. Returns none if there are more situations than the limit.
pub fn search(world: World, limit: Int = max_situations) -> Situations? {
  found_in = abilities_by_area(world)
  exits = SideTable<AreaId, List<Exit>>.filled_by(world.area_ids(), id => exits_in_order(world, id))
  var found = Situations { exits, all: [], next: [] }
  var numbers = Numbers.filled(world.areas, Map())
  start = Situation { area: world.start, held: found_in[world.start], before: none }
  _ = found.number_of(edit numbers, start)

  while found.next.size < found.all.size {
    if found.all.size > limit { return none }
    from = found.next.size
    Situation { area, held, .. } = copy found.all[from]
    var next = List<u32>()
    for exit in exits[area] {
      if can_pass(world, exit, held) {
        var after = Situation { area: exit.to, held, before: from }
        after.held.add_all(found_in[exit.to])
        next.push(u32(found.number_of(edit numbers, after)))
      } else {
        next.push(u32(from))
      }
    }

    found.next.push(next)
  }

  found
}

// The areas of the best walk to a situation, from the start.
pub fn Situations.walk_to(self, last: Size) -> List<AreaId> {
  var walk: List<AreaId> = [@all[last].area], at = last
  while @all[at].before is some(before) {
    walk.push(@all[before].area)
    at = before
  }

  walk.reversed()
}
