// A region is a set of areas that are freely connected: a player can walk from each to the others.
// Regions merge as gates open. The one that has the start is the main region.

import graph
import ./escape { Outcome, Pit }
import ./explore { Exploration }
import ./trips { FirstWaves }
import ./world { AreaId, GateId, World }

// For each wave from the first, the number of each area's region.
pub type Regions { labels_by_wave: List<List<u32>> }

// How a player gets back to the start from an area that she has just reached for the first time.
pub type WayBack =
  | open
  | opens_in(Int)  // The first wave in which one trip there and back can pick up all that opens it.
  | opens_by(Int)  // A trip can in this wave, but an earlier one had too many to try.
  | too_early      // It opens later, but no such trip can.
  | undecided      // There were too many trips to try.
  | missing

pub fn WayBack.is_trap(self) -> Bool { self is :too_early | :undecided | :missing }

fn open_exits(
  world: World,
  exploration: Exploration,
  wave: Int,
  removed: GateId? = none,
) -> graph.Graph {
  graph.Graph.of(world.areas, (edges, area) => {
    for exit in area.exits {
      if exploration.can_pass(world, removed, exit, wave) { edges.add(Int(exit.to)) }
    }
  })
}

// A flag for each area, which is set if it has a route to the goal.
fn leading_to(exits: graph.Graph, goal: AreaId) -> List<Bool> {
  // allow(slow-guard): The guard looks at a list of one area.
  exits.reversed().reached([Int(goal)])
}

// The last finds can still open gates, in a wave that reaches nothing new.
fn final_wave(exploration: Exploration) -> Int {
  var last = 1
  for visit in exploration.visits.items {
    if visit is some(reached) { last = max(last, reached.wave) }
  }

  last + 1
}

pub fn Regions.new(world: World, exploration: Exploration) -> Regions {
  Regions {
    labels_by_wave: List.filled_by(final_wave(exploration), at => {
      open_exits(world, exploration, at + 1).strongly_connected_components().labels
    }),
  }
}

pub fn Regions.are_joined(self, first: AreaId, second: AreaId, wave: Int) -> Bool {
  labels = @labels_by_wave[wave - 1]
  labels[Int(first)] == labels[Int(second)]
}

pub fn Regions.last_wave(self) -> Int { @labels_by_wave.size }

// For each area, the first one in its region.
pub fn Regions.first_areas(self, wave: Int) -> SideTable<AreaId, AreaId> {
  var firsts = Map<u32, AreaId>(), of_area = SideTable<AreaId, AreaId>()
  for at, label in @labels_by_wave[wave - 1] {
    of_area.push(firsts.get_or_insert(label, AreaId(at)))
  }

  of_area
}

// A pit is cut off from the start in the wave that first reaches it, and joins it in a later one.
pub fn Regions.pits_by_wave(
  self,
  world: World,
  exploration: Exploration,
) -> Map<Int, List<AreaId>> {
  var pits = Map<Int, List<AreaId>>()
  for area in exploration.order {
    if exploration.visits[area] is some(visit)
        and not @are_joined(area, world.start, visit.wave)
        and @are_joined(area, world.start, @last_wave()) {
      pits.get_or_insert(visit.wave, []).push(area)
    }
  }

  pits
}

// `wave` is the one that first reaches the area. With no `first_waves`, a pit gets its own search.
pub fn Regions.way_back(
  self,
  world: World,
  exploration: Exploration,
  first_waves: FirstWaves?,
  area: AreaId,
  wave: Int,
  patience: Size = escape.max_dead_ends,
) -> WayBack {
  last = @last_wave()
  if @are_joined(area, world.start, wave) { return :open }
  if not @are_joined(area, world.start, last) { return :missing }
  if first_waves is some(known) {
    return if known[area] is some(first) { :opens_in(first) } else { :too_early }
  }

  pit = Pit {
    area,
    wave,
    is_home: SideTable.filled_by(world.area_ids(), other => @are_joined(other, world.start, wave)),
    entrances: open_exits(world, exploration, wave).reversed(),
    patience,
  }

  match pit.escape(world, exploration, last) {
    :trapped => return :too_early
    :undecided => return :undecided
    :escapes => {}
  }

  narrow_down(wave, last, later => {
    if @are_joined(area, world.start, later) {
      pit.escape(world, exploration, later)
    } else {
      :trapped
    }
  })
}

// Halves the waves from one that fails a test to one that passes, and returns a wave that passes
// just after one that fails.
fn turning_wave(failing: Int, passing: Int, passes: fn(Int) -> Bool) -> Int {
  var low = failing, high = passing
  while low + 1 < high {
    middle = (low + high) / 2
    if passes(middle) { high = middle } else { low = middle }
  }

  high
}

// She's trapped in one wave, and escapes in the `last`. If she's trapped in a wave, she is in all
// those before it.
fn narrow_down(trapped: Int, last: Int, outcome_in: fn(Int) -> Outcome) -> WayBack {
  possible = turning_wave(trapped, last, wave => outcome_in(wave) is not :trapped)
  if possible == last or outcome_in(possible) is :escapes { return :opens_in(possible) }
  found = turning_wave(possible, last, wave => outcome_in(wave) is :escapes)
  if outcome_in(found - 1) is :trapped { :opens_in(found) } else { :opens_by(found) }
}

// Returns the side of a gate that has no other route to the start, even with every find in hand.
pub fn side_that_needs(world: World, exploration: Exploration, id: GateId) -> AreaId? {
  wave = final_wave(exploration)
  with_gate = leading_to(open_exits(world, exploration, wave), world.start)
  without = leading_to(open_exits(world, exploration, wave, removed: id), world.start)
  gate = world.gates[id]
  [gate.from, gate.to].first_where(side => with_gate[Int(side)] and not without[Int(side)])
}
