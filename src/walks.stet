// What it means for one player to take a walk, which is the areas that she has been in, in order.
// Only claims use these definitions.

import ./reach { exits_of, finds_of, key_sets_of }
import ./world { AreaId, Exit, FindId, World }

// These let a claim speak of a walk, or a number of steps, of any size.
pub spec data AnyWalk { areas: [AreaId] }
pub spec data Steps { count: Int }

// She takes every find in each area that she's in.
pub spec fn has_taken(world: World, walk: [AreaId], find: FindId) -> Bool {
  any area in walk { finds_of(world, area).has(find) }
}

pub spec fn can_use(world: World, walk: [AreaId], exit: Exit) -> Bool {
  gate = exit.gate else return true
  any keys in key_sets_of(world, gate) {
    every key in keys { has_taken(world, walk, key) }
  }
}

pub spec fn has_finished(world: World, walk: [AreaId]) -> Bool {
  walk.last() is some(here) and world.end == here
}

pub spec fn can_step(world: World, walk: [AreaId], to: AreaId) -> Bool {
  here = walk.last() else return false
  not has_finished(world, walk)
    and any exit in exits_of(world, here) { exit.to == to and can_use(world, walk, exit) }
}

// It begins at the start, and she can take each step with what she has picked up before it.
pub spec fn is_walk(world: World, walk: [AreaId]) -> Bool {
  if walk.size <= 1 { return walk == [world.start] }
  before = walk[..walk.size - 1]
  is_walk(world, before) and can_step(world, before, walk[walk.size - 1])
}

pub spec fn can_finish_within(world: World, walk: [AreaId], steps: Int) -> Bool {
  decreases steps

  has_finished(world, walk)
    or (steps > 0 and any to: AreaId {
      can_step(world, walk, to) and can_finish_within(world, walk + [to], steps - 1)
    })
}

pub spec fn can_finish(world: World, walk: [AreaId]) -> Bool {
  any steps: Steps { can_finish_within(world, walk, steps.count) }
}

// She could still finish before the walk's last step, and can't after it.
pub spec fn is_fatal(world: World, walk: [AreaId]) -> Bool {
  walk.size >= 2
    and is_walk(world, walk)
    and can_finish(world, walk[..walk.size - 1])
    and not can_finish(world, walk)
}

// No walk leaves her unable to finish, not even the one of no steps.
pub spec fn is_always_finishable(world: World) -> Bool {
  every walk: AnyWalk {
    if is_walk(world, walk.areas) { can_finish(world, walk.areas) }
  }
}
