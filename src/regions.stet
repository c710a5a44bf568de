// A region is a set of areas that are freely connected: a player can walk from each to the others.
// Regions merge as gates open. The one that has the start is the main region.

import graph
import ./explore { Exploration }
import ./world { AreaId, GateId, World }

// For each wave from the first, the number of each area's region.
pub type Regions { labels_by_wave: List<List<u32>> }

// How a player gets back to the start from an area that she has just reached for the first time.
pub type WayBack =
  | open
  | opens_in(Int)  // She can find what opens it from there.
  | too_early      // It opens later, but with a find that she can't get to from there.
  | missing

pub fn WayBack.is_trap(self) -> Bool { self is :too_early | :missing }

fn open_exits(
  world: World,
  exploration: Exploration,
  wave: Int,
  removed: GateId? = none,
) -> graph.Graph {
  graph.Graph.of(world.areas, (edges, area) => {
    for exit in area.exits {
      if exploration.can_pass(world, removed, exit, wave) { edges.add(Int(exit.to)) }
    }
  })
}

// A flag for each area, which is set if it has a route to the goal.
fn leading_to(exits: graph.Graph, goal: AreaId) -> List<Bool> {
  // allow(slow-guard): The guard looks at a list of one area.
  exits.reversed().reached([Int(goal)])
}

// The last finds can still open gates, in a wave that reaches nothing new.
fn final_wave(exploration: Exploration) -> Int {
  var last = 1
  for visit in exploration.visits.items {
    if visit is some(reached) { last = max(last, reached.wave) }
  }

  last + 1
}

pub fn Regions.new(world: World, exploration: Exploration) -> Regions {
  Regions {
    labels_by_wave: List.filled_by(final_wave(exploration), at => {
      open_exits(world, exploration, at + 1).strongly_connected_components().labels
    }),
  }
}

pub fn Regions.are_joined(self, first: AreaId, second: AreaId, wave: Int) -> Bool {
  labels = @labels_by_wave[wave - 1]
  labels[Int(first)] == labels[Int(second)]
}

// Whether a player who comes to the area in this wave can get back to the start. She brings the
// finds of earlier waves and all that lies on her way there, and explores on from it.
fn can_escape(world: World, exploration: Exploration, area: AreaId, wave: Int) -> Bool {
  is_on_the_way = leading_to(open_exits(world, exploration, wave), area)
  var restarted = World { ..world, start: area }
  for other in exploration.order {
    if exploration.has_reached_by(other, if is_on_the_way[Int(other)] { wave } else { wave - 1 }) {
      restarted.areas[area].finds.extend(world.areas[other].finds)
    }
  }

  explore.explore(restarted).has_reached(world.start)
}

// `wave` is the one that first reaches the area.
pub fn Regions.way_back(
  self,
  world: World,
  exploration: Exploration,
  area: AreaId,
  wave: Int,
) -> WayBack {
  for later in wave..=@labels_by_wave.size {
    if not @are_joined(area, world.start, later) { continue }
    if later == wave { return :open }
    return if can_escape(world, exploration, area, wave) { :opens_in(later) } else { :too_early }
  }

  :missing
}

// Returns the side of a gate that has no other route to the start, even with every find in hand.
pub fn side_that_needs(world: World, exploration: Exploration, id: GateId) -> AreaId? {
  wave = final_wave(exploration)
  with_gate = leading_to(open_exits(world, exploration, wave), world.start)
  without = leading_to(open_exits(world, exploration, wave, removed: id), world.start)
  gate = world.gates[id]
  [gate.from, gate.to].first_where(side => with_gate[Int(side)] and not without[Int(side)])
}
