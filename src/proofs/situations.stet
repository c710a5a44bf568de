// Why each walk comes to one of the situations, and each step between two of them can be taken.

part of situations

// She's in this situation at the end of the walk.
pub spec fn Situation.describes(self, world: World, walk: [AreaId]) -> Bool {
  walk.last() == @area and every find: FindId {
    if is_key(world, find) { @held.has(Int(find)) == has_taken(world, walk, find) }
  }
}

// The exits that a walk can take from the area.
spec fn lists_exits(world: World, area: AreaId, exits: [Exit]) -> Bool {
  every exit: Exit {
    exits.has(exit) == (world.end != area and exits_of(world, area).has(exit))
  }
}

// She holds what she held before, and what's here.
spec fn Situation.follows(self, world: World, before: Situation) -> Bool {
  every find: FindId {
    if is_key(world, find) {
      @held.has(Int(find)) == (before.held.has(Int(find)) or finds_of(world, @area).has(find))
    }
  }
}

spec fn Situation.leads_to(self, world: World, after: Situation) -> Bool {
  world.end != @area
    and after.follows(world, self)
    and any exit in exits_of(world, @area) { exit.to == after.area and is_open(world, exit, @held) }
}

// The situation is the start's, or is one step on from one of these.
spec fn Situation.comes_from(self, world: World, earlier: [Situation], count: Int) -> Bool {
  before = @before else return @describes(world, [world.start])
  before < count and before < earlier.size and earlier[before].leads_to(world, self)
}

spec fn are_reached(world: World, all: [Situation]) -> Bool {
  every at, situation in all { situation.comes_from(world, all, at) }
}

spec fn are_numbered(all: [Situation], numbers: Numbers) -> Bool {
  every area: AreaId, key: List<u64> {
    if Int(area) < numbers.items.size and numbers[area].get(key) is some(at) {
      at < all.size and all[at].area == area and all[at].held.key() == key
    }
  }
}

// Each of the targets is a step that she can take, or no step at all.
spec fn are_steps(world: World, all: [Situation], from: Int, targets: [u32]) -> Bool {
  0 <= from < all.size and every to in targets {
    to < all.size and (to == from or all[from].leads_to(world, all[to]))
  }
}

// Each of these exits that's open leads to one of the targets.
spec fn cover(world: World, all: [Situation], from: Int, targets: [u32], exits: [Exit]) -> Bool {
  0 <= from < all.size and every exit in exits {
    if is_open(world, exit, all[from].held) {
      any to in targets {
        to < all.size and all[to].area == exit.to and all[to].follows(world, all[from])
      }
    }
  }
}

spec fn are_all_steps(world: World, all: [Situation], from: Int, targets: [u32]) -> Bool {
  are_steps(world, all, from, targets)
    and (world.end == all[from].area
      or cover(world, all, from, targets, exits_of(world, all[from].area)))
}

spec fn are_linked(world: World, all: [Situation], next: [List<u32>]) -> Bool {
  every from, targets in next { are_all_steps(world, all, from, targets) }
}

// All that the rest of the program relies on.
pub spec fn Situations.are_exact(self, world: World) -> Bool {
  @next.size == @all.size
    and 0 < @all.size <= u32.max_value()
    and @all[0].describes(world, [world.start])
    and (every targets in @next {
      every to in targets { to < @all.size }
    })
    and are_reached(world, @all)
    and are_linked(world, @all, @next)
}

spec fn walk_of(all: [Situation], at: Int) -> [AreaId] {
  decreases at

  if not 0 <= at < all.size { return [] }
  if all[at].before is some(before) and before < at {
    walk_of(all, before) + [all[at].area]
  } else {
    [all[at].area]
  }
}

proof fn step_is_real(world: World, before: Situation, walk: [AreaId], after: Situation) {
  require before.describes(world, walk), before.leads_to(world, after)
  claim can_step(world, walk, after.area), after.describes(world, walk + [after.area])
}

proof fn best_walk_is_real(world: World, all: [Situation], at: Int) {
  require are_reached(world, all), 0 <= at < all.size
  decreases at
  claim is_walk(world, walk_of(all, at)), all[at].describes(world, walk_of(all, at))

  if all[at].before is some(before) { best_walk_is_real(world, all, before) }
}

// A step from one situation to another can be taken after any walk that comes to the first.
pub proof fn listed_step_is_real(
  world: World,
  found: Situations,
  from: Int,
  to: u32,
  walk: [AreaId],
) {
  require found.are_exact(world), 0 <= from < found.all.size, found.next[from].has(to), to != from
  require found.all[from].describes(world, walk)
  claim to < found.all.size
  claim can_step(world, walk, found.all[to].area),
    found.all[to].describes(world, walk + [found.all[to].area])

  step_is_real(world, found.all[from], walk, found.all[to])
}

// Any step that she can take is listed.
pub proof fn real_step_is_listed(
  world: World,
  found: Situations,
  from: Int,
  walk: [AreaId],
  area: AreaId,
) {
  require found.are_exact(world), 0 <= from < found.all.size
  require found.all[from].describes(world, walk), can_step(world, walk, area)
  claim any to in found.next[from] {
    to < found.all.size and found.all[to].describes(world, walk + [area])
  }

  prove are_all_steps(world, found.all, from, found.next[from])
}

pub proof fn real_walk_is_listed(world: World, found: Situations, walk: [AreaId]) {
  require found.are_exact(world), is_walk(world, walk)
  decreases walk.size
  claim any situation in found.all { situation.describes(world, walk) }

  if walk.size <= 1 { return }
  (before, area) = (walk[..walk.size - 1], walk[walk.size - 1])
  real_walk_is_listed(world, found, before)
  if found.all.find_where(situation => situation.describes(world, before)) is some(from) {
    real_step_is_listed(world, found, from, before, area)
  }
}
