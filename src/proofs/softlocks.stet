// Why a situation has hope exactly when the walks that come to it can still be finished.

part of softlocks

spec fn is_hopeful(world: World, situation: Situation) -> Bool {
  every walk: AnyWalk {
    if situation.describes(world, walk.areas) { can_finish(world, walk.areas) }
  }
}

spec fn are_reversed(next: [List<u32>], sources: [List<u32>]) -> Bool {
  sources.size == next.size and every to: u32, from: u32 {
    if to < sources.size {
      sources[to].has(from) == (from < next.size and next[from].has(to))
    }
  }
}

// Only hopeful situations are flagged, and the ending's all are.
spec fn are_sound(world: World, found: Situations, has_hope: [Bool]) -> Bool {
  has_hope.size == found.all.size and every at, situation in found.all {
    if has_hope[at] { is_hopeful(world, situation) } else { world.end != situation.area }
  }
}

// If the situation is flagged, so are those that lead to it.
spec fn is_spread(sources: [List<u32>], has_hope: [Bool], to: Int) -> Bool {
  if 0 <= to < sources.size and to < has_hope.size and has_hope[to] {
    every from in sources[to] { from < has_hope.size and has_hope[from] }
  }
}

// No step leads from a situation that isn't flagged to one that is.
spec fn are_closed(next: [List<u32>], has_hope: [Bool]) -> Bool {
  has_hope.size == next.size and every from, targets in next {
    every to in targets {
      if to < has_hope.size and has_hope[to] { has_hope[from] }
    }
  }
}

spec fn are_right(world: World, found: Situations, has_hope: [Bool]) -> Bool {
  has_hope.size == found.all.size and every at, situation in found.all {
    every walk: AnyWalk {
      if situation.describes(world, walk.areas) { has_hope[at] == can_finish(world, walk.areas) }
    }
  }
}

proof fn finishes(world: World, walk: [AreaId], steps: Steps) {
  require can_finish_within(world, walk, steps.count)
  claim can_finish(world, walk)
}

proof fn finishes_a_step_earlier(world: World, walk: [AreaId], to: AreaId) {
  require can_step(world, walk, to), can_finish(world, walk + [to])
  claim can_finish(world, walk)

  prove every steps: Steps {
    if can_finish_within(world, walk + [to], steps.count) { can_finish(world, walk) }
  } by {
    prove can_finish_within(world, walk + [to], max(steps.count, 0))
    finishes(world, walk, Steps { count: max(steps.count, 0) + 1 })
  }
}

proof fn hope_spreads_back(world: World, found: Situations, from: Int, to: u32) {
  require found.are_exact(world), 0 <= from < found.all.size, to < found.all.size
  require found.next[from].has(to), to != from, is_hopeful(world, found.all[to])
  claim is_hopeful(world, found.all[from])

  prove every walk: AnyWalk {
    if found.all[from].describes(world, walk.areas) { can_finish(world, walk.areas) }
  } by {
    situations.listed_step_is_real(world, found, from, to, walk.areas)
    finishes_a_step_earlier(world, walk.areas, found.all[to].area)
  }
}

proof fn no_hope_is_missed(
  world: World,
  found: Situations,
  has_hope: [Bool],
  at: Int,
  walk: [AreaId],
  steps: Int,
) {
  require found.are_exact(world),
    are_sound(world, found, has_hope),
    are_closed(found.next, has_hope)
  require 0 <= at < found.all.size,
    found.all[at].describes(world, walk),
    can_finish_within(world, walk, steps)
  decreases steps
  claim has_hope[at]

  if steps <= 0 or has_finished(world, walk) { return }
  prove every area: AreaId {
    if can_step(world, walk, area) and can_finish_within(world, walk + [area], steps - 1) {
      has_hope[at]
    }
  } by {
    situations.real_step_is_listed(world, found, at, walk, area)
    prove every to in found.next[at] {
      if found.all[to].describes(world, walk + [area]) { has_hope[to] }
    } by {
      no_hope_is_missed(world, found, has_hope, to, walk + [area], steps - 1)
    }
  }
}

proof fn flags_are_right(world: World, found: Situations, has_hope: [Bool]) {
  require found.are_exact(world),
    are_sound(world, found, has_hope),
    are_closed(found.next, has_hope)
  claim are_right(world, found, has_hope)

  prove every at: Int, walk: AnyWalk, steps: Steps {
    if 0 <= at < found.all.size
        and found.all[at].describes(world, walk.areas)
        and can_finish_within(world, walk.areas, steps.count) {
      has_hope[at]
    }
  } by {
    no_hope_is_missed(world, found, has_hope, at, walk.areas, steps.count)
  }
}

// Any walk to the first situation is made fatal by the step.
pub spec fn Softlock.is_real(self, world: World, found: Situations) -> Bool {
  @before < found.all.size
    and @after < found.all.size
    and found.all[@before].area == @from
    and every walk: AnyWalk {
      if found.all[@before].describes(world, walk.areas) {
        can_step(world, walk.areas, @to)
          and can_finish(world, walk.areas)
          and not can_finish(world, walk.areas + [@to])
      }
    }
}

pub spec fn has_pair(softlocks: [Softlock], from: AreaId, to: AreaId) -> Bool {
  any softlock in softlocks { softlock.from == from and softlock.to == to }
}

// The last step of every fatal walk is among these.
pub spec fn are_all(world: World, softlocks: [Softlock]) -> Bool {
  every walk: AnyWalk {
    if is_fatal(world, walk.areas) {
      has_pair(softlocks, walk.areas[walk.areas.size - 2], walk.areas[walk.areas.size - 1])
    }
  }
}

// Each of these steps that loses hope is among the softlocks.
spec fn list_losses(
  softlocks: [Softlock],
  found: Situations,
  has_hope: [Bool],
  before: Int,
  targets: [u32],
) -> Bool {
  has_hope.size == found.all.size and 0 <= before < has_hope.size and every after in targets {
    if after < has_hope.size and has_hope[before] and not has_hope[after] {
      has_pair(softlocks, found.all[before].area, found.all[after].area)
    }
  }
}

proof fn loss_is_real(
  world: World,
  found: Situations,
  has_hope: [Bool],
  softlock: Softlock,
  after: u32,
) {
  require found.are_exact(world), are_right(world, found, has_hope), softlock.after == after
  require softlock.before < found.all.size,
    found.next[softlock.before].has(after),
    after < found.all.size
  require has_hope[softlock.before], not has_hope[after]
  require softlock.from == found.all[softlock.before].area, softlock.to == found.all[after].area
  claim softlock.is_real(world, found)

  prove every walk: AnyWalk {
    if found.all[softlock.before].describes(world, walk.areas) {
      can_step(world, walk.areas, softlock.to)
        and can_finish(world, walk.areas)
        and not can_finish(world, walk.areas + [softlock.to])
    }
  } by {
    situations.listed_step_is_real(world, found, softlock.before, after, walk.areas)
  }
}

proof fn no_loss_is_missed(
  world: World,
  found: Situations,
  has_hope: [Bool],
  softlocks: [Softlock],
) {
  require found.are_exact(world), are_right(world, found, has_hope)
  require every before, targets in found.next {
    list_losses(softlocks, found, has_hope, before, targets)
  }

  claim are_all(world, softlocks)

  prove every walk: AnyWalk {
    if is_fatal(world, walk.areas) {
      has_pair(softlocks, walk.areas[walk.areas.size - 2], walk.areas[walk.areas.size - 1])
    }
  } by {
    earlier = walk.areas[..walk.areas.size - 1]
    area = walk.areas[walk.areas.size - 1]
    situations.real_walk_is_listed(world, found, earlier)
    if found.all.find_where(situation => situation.describes(world, earlier)) is some(before) {
      situations.real_step_is_listed(world, found, before, earlier, area)
    }
  }
}

proof fn ending_is_listed(world: World, found: Situations, walk: [AreaId], steps: Int) {
  require found.are_exact(world), is_walk(world, walk), can_finish_within(world, walk, steps)
  decreases steps
  claim any situation in found.all { world.end == situation.area }

  situations.real_walk_is_listed(world, found, walk)
  if steps <= 0 or has_finished(world, walk) { return }
  prove every area: AreaId {
    if can_step(world, walk, area) and can_finish_within(world, walk + [area], steps - 1) {
      any situation in found.all { world.end == situation.area }
    }
  } by {
    ending_is_listed(world, found, walk + [area], steps - 1)
  }
}

// If she can finish after a walk, she could at its start.
pub proof fn finishes_from_the_start(world: World, walk: [AreaId]) {
  require is_walk(world, walk), can_finish(world, walk) or has_finished(world, walk)
  decreases walk.size
  claim can_finish(world, [world.start])

  if walk.size <= 1 { return }
  (earlier, area) = (walk[..walk.size - 1], walk[walk.size - 1])
  finishes_a_step_earlier(world, earlier, area)
  finishes_from_the_start(world, earlier)
}

// If she can finish at the start, and no step is fatal, she can finish after any walk.
pub proof fn hope_is_kept(world: World, walk: [AreaId]) {
  require can_finish(world, [world.start]), are_all(world, []), is_walk(world, walk)
  decreases walk.size
  claim can_finish(world, walk)

  if walk.size <= 1 { return }
  hope_is_kept(world, walk[..walk.size - 1])
}
