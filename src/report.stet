// What --check says of a world that has an ending.

import ./required
import ./situations { Situations }
import ./softlocks
import ./walks { AnyWalk, can_finish, has_finished, is_always_finishable, is_fatal, is_walk }
import ./world { AreaId, FindId, World, name_order }

// A walk whose last step is a softlock, and her abilities after it.
pub data FatalWalk { walk: List<AreaId>, holding: List<FindId> }

// If there's no finish, it lists only the areas that are never entered.
pub data Findings {
  finish: List<AreaId>? = none,
  required: List<FindId> = [],
  optional: List<FindId> = [],
  never_entered: List<AreaId>,
  fatal_walks: List<FatalWalk> = [],
}

pub type Report = checked(Findings) | too_many_walks

// One player can take every walk that's listed. The finish gets to the ending, or else no walk
// does.
spec fn Findings.has_true_finish(self, world: World) -> Bool {
  walk = @finish else return not can_finish(world, [world.start])
  is_walk(world, walk) and has_finished(world, walk)
}

// Each fatal walk that's listed is one, and no other ends with a step that isn't listed.
spec fn Findings.has_true_softlocks(self, world: World) -> Bool {
  (every fatal in @fatal_walks { is_fatal(world, fatal.walk) }) and every walk: AnyWalk {
    if is_fatal(world, walk.areas) {
      any fatal in @fatal_walks { end_alike(fatal.walk, walk.areas) }
    }
  }
}

spec fn end_alike(first: [AreaId], second: [AreaId]) -> Bool {
  first.size >= 2
    and second.size >= 2
    and first[first.size - 2] == second[second.size - 2]
    and first[first.size - 1] == second[second.size - 1]
}

fn never_entered(world: World, found: Situations) -> List<AreaId> {
  entered = Set.of(found.all.map(situation => situation.area))
  world.area_ids().filter(area => not entered.has(area))
}

pub fn check(world: World, limit: u32 = situations.max_situations) -> Report {
  claim if result is :checked(findings) {
    findings.has_true_finish(world) and findings.has_true_softlocks(world)
  }

  claim if result is :checked(_) { (result.exit_code() == 0) == is_always_finishable(world) }

  found = situations.search(world, limit) else return :too_many_walks
  finish = softlocks.finish(world, found)
    else return :checked(Findings { never_entered: never_entered(world, found) })

  best = found.walk_to(world, finish)
  fatal_steps = softlocks.find(world, found)
  proof softlocks.finishes_from_the_start(world, best)
  prove every walk: AnyWalk {
    if fatal_steps.is_empty() and is_walk(world, walk.areas) { can_finish(world, walk.areas) }
  } by {
    softlocks.hope_is_kept(world, walk.areas)
  }

  needed = required.abilities(world, found)
  :checked(Findings {
    finish: best,
    required: needed.keys(),
    optional: world.abilities().difference(needed).keys(),
    never_entered: never_entered(world, found),
    fatal_walks: fatal_steps.map(softlock => FatalWalk {
      walk: softlock.walk(world, found),
      holding: found.all[softlock.after].held.list().map(find => FindId(find)),
    }),
  })
}

pub fn Report.exit_code(self) -> u8 {
  :checked(findings) = self else return 4
  if findings.finish is not none and findings.fatal_walks.is_empty() { 0 } else { 3 }
}

fn walk_line(world: World, label: Str, walk: [AreaId]) -> Text {
  "{label}: {walk.map(area => world.areas[area].name).join(" -> ")}\n"
}

// A line whose list is empty is left out.
fn list_line(label: Str, names: [Text]) -> Text {
  if names.is_empty() { return "" }
  "{label}: {names.sorted_by(name => name_order(name)).join(", ")}\n"
}

fn abilities_line(world: World, label: Str, abilities: [FindId]) -> Text {
  list_line(label, abilities.map(ability => world.finds[ability].name))
}

pub fn Report.written(self, world: World) -> Text {
  :checked(findings) = self else return "unknown: too many walks\n"
  var text: Text = if findings.finish is some(walk) {
    walk_line(world, "finish", walk)
  } else {
    "finish: impossible\n"
  }

  text.add(abilities_line(world, "required", findings.required))
  text.add(abilities_line(world, "optional", findings.optional))
  text.add(list_line("never entered", findings.never_entered.map(area => world.areas[area].name)))
  for fatal in findings.fatal_walks {
    text.add(walk_line(world, "softlock", fatal.walk.last_items(2)))
    text.add(walk_line(world, "  walk", fatal.walk))
    text.add(abilities_line(world, "  holding", fatal.holding))
  }

  text
}
