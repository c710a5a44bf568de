// What --check says of a world that has an ending.

import ./required
import ./situations { Situations, name_order }
import ./softlocks
import ./world { AreaId, FindId, World }

// A walk whose last step is a softlock, and her abilities after it.
pub data FatalWalk { walk: List<AreaId>, holding: List<FindId> }

// If there's no finish, it lists only the areas that are never entered.
pub data Findings {
  finish: List<AreaId>? = none,
  required: List<FindId> = [],
  optional: List<FindId> = [],
  never_entered: List<AreaId>,
  fatal_walks: List<FatalWalk> = [],
}

pub type Report = checked(Findings) | too_many_walks

fn never_entered(world: World, found: Situations) -> List<AreaId> {
  entered = Set.of(found.all.map(situation => situation.area))
  world.area_ids().filter(area => not entered.has(area))
}

pub fn check(world: World, limit: Int = situations.max_situations) -> Report {
  found = situations.search(world, limit) else return :too_many_walks
  finish = softlocks.finish(world, found)
    else return :checked(Findings { never_entered: never_entered(world, found) })
  needed = required.abilities(world, found)
  :checked(Findings {
    finish: found.walk_to(finish),
    required: needed.keys(),
    optional: world.abilities().difference(needed).keys(),
    never_entered: never_entered(world, found),
    fatal_walks: softlocks.find(world, found).map(softlock => FatalWalk {
      walk: softlock.walk(found),
      holding: found.all[softlock.after].held.list().map(find => FindId(find)),
    }),
  })
}

pub fn Report.exit_code(self) -> u8 {
  :checked(findings) = self else return 4
  if findings.finish is not none and findings.fatal_walks.is_empty() { 0 } else { 3 }
}

fn walk_line(world: World, label: Str, walk: [AreaId]) -> Text {
  "{label}: {walk.map(area => world.areas[area].name).join(" -> ")}\n"
}

// A line whose list is empty is left out.
fn list_line(label: Str, names: [Text]) -> Text {
  if names.is_empty() { return "" }
  "{label}: {names.sorted_by(name => name_order(name)).join(", ")}\n"
}

fn abilities_line(world: World, label: Str, abilities: [FindId]) -> Text {
  list_line(label, abilities.map(ability => world.finds[ability].name))
}

pub fn Report.written(self, world: World) -> Text {
  :checked(findings) = self else return "unknown: too many walks\n"
  var text: Text = if findings.finish is some(walk) {
    walk_line(world, "finish", walk)
  } else {
    "finish: impossible\n"
  }

  text.add(abilities_line(world, "required", findings.required))
  text.add(abilities_line(world, "optional", findings.optional))
  text.add(list_line("never entered", findings.never_entered.map(area => world.areas[area].name)))
  for fatal in findings.fatal_walks {
    text.add(walk_line(world, "softlock", fatal.walk.last_items(2)))
    text.add(walk_line(world, "  walk", fatal.walk))
    text.add(abilities_line(world, "  holding", fatal.holding))
  }

  text
}
