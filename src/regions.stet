// A region is a set of areas that are freely connected: a player can walk from each to the others.
// Regions merge as gates open. The one that has the start is the main region.

import graph
import ./explore { Exploration }
import ./world { AreaId, GateId, World }

// For each wave from the first, the number of each area's region.
pub type Regions { labels_by_wave: List<List<u32>> }

pub fn open_exits(
  world: World,
  exploration: Exploration,
  wave: Int,
  removed: GateId? = none,
) -> graph.Graph {
  graph.Graph.of(world.areas, (edges, area) => {
    for exit in area.exits {
      if exploration.can_pass(world, removed, exit, wave) { edges.add(Int(exit.to)) }
    }
  })
}

pub fn Regions.new(world: World, exploration: Exploration) -> Regions {
  last_reached = exploration.visits.items.filter_map(visit => visit?.wave).max() else 1

  // The last finds can still open gates, in a wave that reaches nothing new.
  Regions {
    labels_by_wave: List.filled_by(last_reached + 1, at => {
      open_exits(world, exploration, at + 1).strongly_connected_components().labels
    }),
  }
}

pub fn Regions.are_joined(self, first: AreaId, second: AreaId, wave: Int) -> Bool {
  labels = @labels_by_wave[wave - 1]
  labels[Int(first)] == labels[Int(second)]
}

// The wave that begins with every find that can be had.
pub fn Regions.last_wave(self) -> Int { @labels_by_wave.size }

// For each area, the first one in its region.
pub fn Regions.first_areas(self, wave: Int) -> SideTable<AreaId, AreaId> {
  var firsts = Map<u32, AreaId>(), of_area = SideTable<AreaId, AreaId>()
  for at, label in @labels_by_wave[wave - 1] {
    of_area.push(firsts.get_or_insert(label, AreaId(at)))
  }

  of_area
}
