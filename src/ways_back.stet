// Works out how a player gets back to the start from each place.
//
// A *pit* is an area that's cut off from the start in the wave that first reaches it, and joins it
// in a later one. *Home* is the start's region in the pit's own wave. A *trip* is one player's walk
// from home into the pit and back. She has the finds of earlier waves and those that she walks
// past, and never respawns, so each drop that she takes rules out the others.
//
// The regions settle every area but a pit. For the pits, `choose_search` picks one of two searches.

import graph
import ./escape { Outcome, Pit }
import ./explore { Exploration }
import ./places { PlaceId, Places }
import ./regions { Regions, open_exits }
import ./trips { FirstWaves }
import ./world { AreaId, GateId, World }

// Each fork can double the trips to try, so a pit's own search gives up after this many have
// failed.
const max_dead_ends = 1000

// How a player gets back to the start from an area that she has just reached for the first time.
pub type WayBack =
  | open
  | opens_in(Int)  // The first wave in which one trip there and back can pick up all that opens it.
  | opens_by(Int)  // A trip can in this wave, but an earlier one had too many to try.
  | too_early      // It opens later, but no such trip can.
  | undecided      // There were too many trips to try.
  | missing

pub fn WayBack.is_trap(self) -> Bool { self is :too_early | :undecided | :missing }

type Search =
  | shared(FirstWaves)             // trips.stet has answered for all the pits at once.
  | each_pit(max_dead_ends: Size)  // escape.stet searches from one pit at a time, and may give up.

// The pits that each wave reaches, with the waves in order.
fn pits_by_wave(
  world: World,
  exploration: Exploration,
  regions: Regions,
) -> Map<Int, List<AreaId>> {
  var pits = Map<Int, List<AreaId>>()
  for area in exploration.order {
    if exploration.visits[area] is some(visit)
        and not regions.are_joined(area, world.start, visit.wave)
        and regions.are_joined(area, world.start, regions.last_wave()) {
      pits.get_or_insert(visit.wave, []).push(area)
    }
  }

  pits
}

// The shared search leaves no doubt, so it's used unless there are too many trips for it.
fn choose_search(world: World, exploration: Exploration, regions: Regions) -> Search {
  pits = pits_by_wave(world, exploration, regions)
  first_waves =
    trips.first_waves(world, exploration, regions, pits) else return :each_pit(max_dead_ends)
  :shared(first_waves)
}

// Halves the waves from one that fails a test to one that passes, and returns a wave that passes
// just after one that fails.
fn turning_wave(failing: Int, passing: Int, passes: fn(Int) -> Bool) -> Int {
  var low = failing, high = passing
  while low + 1 < high {
    middle = (low + high) / 2
    if passes(middle) { high = middle } else { low = middle }
  }

  high
}

// She's trapped in one wave, and escapes in the `last`. If she's trapped in a wave, she is in all
// those before it.
fn narrow_down(trapped: Int, last: Int, outcome_in: fn(Int) -> Outcome) -> WayBack {
  possible = turning_wave(trapped, last, wave => outcome_in(wave) is not :trapped)
  if possible == last or outcome_in(possible) is :escapes { return :opens_in(possible) }
  found = turning_wave(possible, last, wave => outcome_in(wave) is :escapes)
  if outcome_in(found - 1) is :trapped { :opens_in(found) } else { :opens_by(found) }
}

fn search_from(pit: Pit, world: World, exploration: Exploration, regions: Regions) -> WayBack {
  last = regions.last_wave()
  match pit.escape(world, exploration, last) {
    :trapped => :too_early
    :undecided => :undecided
    :escapes => narrow_down(pit.wave, last, later => {
      if regions.are_joined(pit.area, world.start, later) {
        pit.escape(world, exploration, later)
      } else {
        :trapped
      }
    })
  }
}

// Returns none for an area that's out of reach.
fn Search.way_back(
  self,
  world: World,
  exploration: Exploration,
  regions: Regions,
  area: AreaId,
) -> WayBack? {
  wave = (try exploration.visits[area]).wave
  if regions.are_joined(area, world.start, wave) { return :open }
  if not regions.are_joined(area, world.start, regions.last_wave()) { return :missing }
  match self {
    :shared(first_waves) => if first_waves[area] is some(first) {
      :opens_in(first)
    } else {
      :too_early
    }
    :each_pit(limit) => {
      pit = Pit(world, exploration, regions, area, wave, limit)
      search_from(pit, world, exploration, regions)
    }
  }
}

// A place's areas are freely connected, so its first one speaks for them all.
pub fn of_places(
  world: World,
  exploration: Exploration,
  regions: Regions,
  places: Places,
) -> SideTable<PlaceId, WayBack?> {
  search = choose_search(world, exploration, regions)
  SideTable.filled_by(
    places.all,
    place => search.way_back(world, exploration, regions, place.areas[0]),
  )
}

// A flag for each area, which is set if it has a route to the goal.
fn leading_to(exits: graph.Graph, goal: AreaId) -> List<Bool> {
  // allow(slow-guard): The guard looks at a list of one area.
  exits.reversed().reached([Int(goal)])
}

// Returns the side of a gate that has no other route to the start, even with every find in hand.
pub fn side_that_needs(
  world: World,
  exploration: Exploration,
  regions: Regions,
  id: GateId,
) -> AreaId? {
  wave = regions.last_wave()
  with_gate = leading_to(open_exits(world, exploration, wave), world.start)
  without = leading_to(open_exits(world, exploration, wave, removed: id), world.start)
  gate = world.gates[id]
  [gate.from, gate.to].first_where(side => with_gate[Int(side)] and not without[Int(side)])
}
