// Follows every walk of one player, who never respawns and stops at the ending. What she can do
// next depends only on her situation, which is where she is and what she holds, so each is visited
// once.

part proofs/situations

import bitset { BitSet }
import ./holdings { Keys, is_key, is_open }
import ./reach { exits_of, finds_of }
import ./walks { can_step, can_use, has_taken, is_walk }
import ./world { AreaId, Exit, FindId, World, name_order }

pub const max_situations = 200_000

pub data Situation {
  area: AreaId,
  held: BitSet,   // Her abilities, by their FindIds. Other finds would only add situations.
  before: Size?,  // The last but one situation on the best walk here.
}

// Situations are numbered in the order of their best walks, so the start is 0.
pub data Situations {
  exits: SideTable<AreaId, List<Exit>>,  // By the names that they lead to. The ending has none.
  all: List<Situation>,

  // For each situation, where each of its area's exits takes her. A shut one leaves her as she is.
  next: List<List<u32>>,
}

// The number of each situation, by its area and the key of what she holds.
type Numbers = SideTable<AreaId, Map<List<u64>, Size>>

fn exits_in_order(world: World, area: AreaId) -> List<Exit> {
  claim lists_exits(world, area, result)

  if world.end == area { return [] }
  world.areas[area].exits.sorted_by(exit => name_order(world.areas[exit.to].name))
}

// Adds the situation if it's new.
fn number_of(edit all: List<Situation>, edit numbers: Numbers, situation: Situation) -> Size {
  proved require are_numbered(all, numbers)
  claim are_numbered(all, numbers), all == old all or all == old all + [situation]
  claim result < all.size and all[result].area == situation.area
  claim every find: Int { all[result].held.has(find) == situation.held.has(find) }

  if numbers[situation.area].get(situation.held.key()) is some(known) { return known }
  numbers[situation.area][situation.held.key()] = all.size
  all.push(situation)
  all.size - 1
}

// Returns where each exit takes her from a situation.
fn try_exits(
  edit all: List<Situation>,
  edit numbers: Numbers,
  world: World,
  keys: Keys,
  from: Size,
  exits: [Exit],
) -> List<u32> {
  proved require from < all.size, lists_exits(world, all[from].area, exits), keys.are_of(world)
  proved require are_numbered(all, numbers), are_reached(world, all)
  claim (old all).is_prefix_of(all), are_numbered(all, numbers), are_reached(world, all)
  claim are_all_steps(world, all, from, result)

  held = copy all[from].held
  var next = List<u32>()
  for at, exit in exits {
    invariant (old all).is_prefix_of(all), are_numbered(all, numbers), are_reached(world, all)
    invariant are_steps(world, all, from, next), cover(world, all, from, next, exits[..at])

    if keys.can_pass(exit, held) {
      var after = Situation { area: exit.to, held, before: from }
      after.held.add_all(keys.found_in[exit.to])
      next.push(u32(number_of(edit all, edit numbers, after)))
    } else {
      next.push(u32(from))
    }
  }

  next
}

// Searches breadth first, and tries exits in the order of their names, so the first walk that comes
// to a situation is its best. Returns none if there are more situations than the limit.
pub fn search(world: World, limit: u32 = max_situations) -> Situations? {
  claim if result is some(found) { found.are_exact(world) }

  keys = Keys(world)
  exits = SideTable<AreaId, List<Exit>>.filled_by(world.area_ids(), id => exits_in_order(world, id))
  var all = List<Situation>()
  var next = List<List<u32>>()
  var numbers = Numbers.filled(world.areas, Map())
  start = Situation { area: world.start, held: keys.found_in[world.start], before: none }
  _ = number_of(edit all, edit numbers, start)

  while next.size < all.size {
    invariant next.size <= all.size, next.size <= limit, all.size > 0, all[0] == start
    invariant are_numbered(all, numbers), are_reached(world, all), are_linked(world, all, next)

    if all.size > limit { return none }
    from = next.size
    area = all[from].area
    next.push(try_exits(edit all, edit numbers, world, keys, from, exits[area]))
  }

  Situations { exits, all, next }
}

// The areas of the best walk to a situation, from the start.
pub fn Situations.walk_to(self, world: World, last: Size) -> List<AreaId> {
  proved require @are_exact(world)
  claim last < @all.size and is_walk(world, result) and @all[last].describes(world, result)

  var backward = List<AreaId>(), at = last
  while @all[at].before is some(before) {
    invariant walk_of(@all, last) == walk_of(@all, at) + backward.reversed()

    backward.push(@all[at].area)
    at = before
  }

  proof best_walk_is_real(world, @all, last)
  [@all[at].area] + backward.reversed()
}
