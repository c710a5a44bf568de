// The usual search for ways back. It follows every trip, to find the first wave that allows one for
// each pit. What she can do next depends only on where she is and what she holds, so all the pits
// share one search. ways_back.stet defines these words.

import bitset { BitSet }
import ./explore { Exploration }
import ./gates
import ./holdings { KeySet, Keys }
import ./regions { Regions }
import ./world { AreaId, Exit, GateId, World }

// Each ability can double the situations, so this many make at most 1,024 for each area.
const few_abilities = 10

// With more, it gives up if one wave's ways in, or its ways out, take this much effort. Trying an
// exit counts for one. So it allows 600,000 situations with few exits each, and about as many as
// `--check` does with hundreds each.
const max_effort = 60_000_000
const effort_of_situation = 100

type TooManyTrips {}

// For each pit, the first wave that allows a trip, or none if no wave does.
pub type FirstWaves = Map<AreaId, Int?>

// A key set, and the first wave that begins with all of it found.
type Ready { key_set: KeySet, first_wave: Int }

// The regions of one wave, and the exits between them. She takes all of a region's keys at once,
// and its first area stands for it.
type RegionGraph {
  of_area: SideTable<AreaId, AreaId>,
  keys: SideTable<AreaId, BitSet>,
  exits: SideTable<AreaId, List<Exit>>,
  key_sets: SideTable<GateId, List<Ready>>,  // Those that are ever complete, earliest first.
}

fn RegionGraph.new(
  world: World,
  keys: Keys,
  exploration: Exploration,
  regions: Regions,
  wave: Int,
) -> RegionGraph {
  var graph = RegionGraph {
    of_area: regions.first_areas(wave),
    keys: SideTable.filled(world.areas, BitSet.new()),
    exits: SideTable.filled(world.areas, []),
    key_sets: SideTable.filled_by(keys.key_sets.items, key_sets => {
      key_sets
        .filter_map(key_set => Ready {
          key_set,
          first_wave: try gates.ready_wave(exploration, key_set.keys),
        })
        .sorted_by(ready => ready.first_wave)
    }),
  }

  for id: AreaId, area in world.areas {
    region = graph.of_area[id]
    graph.keys[region].add_all(keys.found_in[id])
    for exit in area.exits {
      to = graph.of_area[exit.to]
      if to != region { graph.exits[region].push(Exit { to, gate: exit.gate }) }
    }
  }

  graph
}

// The first wave in which she could pass the exit with what she holds.
fn RegionGraph.passing_wave(self, exit: Exit, held: BitSet) -> Int? {
  gate = exit.gate else return 1
  @key_sets[gate].first_where(ready => ready.key_set.is_held(held))?.first_wave
}

type Situation { region: AreaId, held: Size }
type Step { from: u32, first_wave: u32 }

// A situation, and what she holds in it, are each numbered by their position in a set.
type Search {
  holdings: Set<List<u64>> = Set(),
  situations: Set<Situation> = Set(),
  steps_into: List<List<Step>> = [],  // For each situation.
  followed: Size = 0,                 // The situations before this one have been followed.
  at_home: List<Size> = [],
}

fn Search.held_in(self, situation: Situation) -> BitSet {
  BitSet.of_words(copy @holdings.key_at(situation.held))
}

fn Search.number_of(edit self, situation: Situation) -> Size {
  if @situations.position(situation) is some(known) { return known }
  @situations.add(situation)
  @steps_into.push([])
  @situations.size - 1
}

// Returns the number of the situation in which she has picked up the region's keys.
fn Search.enter(edit self, graph: RegionGraph, region: AreaId, take held: BitSet) -> Size {
  held.add_all(graph.keys[region])
  known = @holdings.position(held.key())
  if known is none { @holdings.add(held.key()) }
  @number_of(Situation { region, held: known else @holdings.size - 1 })
}

// Takes every step that's open by the `last` wave from the new situations, until she's home.
fn Search.follow(
  edit self,
  graph: RegionGraph,
  last: Int,
  limit: Int?,
  is_home: fn(AreaId) -> Bool,
) {
  known = @followed
  var exits_tried = 0
  while @followed < @situations.size {
    from = @followed
    @followed += 1
    situation = @situations.key_at(from)
    if is_home(situation.region) {
      @at_home.push(from)
      continue
    }

    held = @held_in(situation)
    for exit in graph.exits[situation.region] {
      first_wave = graph.passing_wave(exit, held) else continue
      if first_wave > last { continue }
      to = if held.has_all(graph.keys[exit.to]) {
        @number_of(Situation { region: exit.to, held: situation.held })
      } else {
        @enter(graph, exit.to, copy held)
      }

      @steps_into[to].push(Step { from: u32(from), first_wave: u32(first_wave) })
    }

    exits_tried += graph.exits[situation.region].size
    effort = exits_tried + effort_of_situation * (@situations.size - known)
    if limit is some(most) and effort > most { fail TooManyTrips {} }
  }
}

// For each situation, the first wave in which she can get home from it. It searches back from home.
fn Search.waves_home(self, last: Int) -> List<Int?> {
  var waves = List<Int?>.filled(@situations.size, none)
  var pending = List.filled(last + 1, List<Size>())
  pending[1] = @at_home
  for wave in 1..=last {
    while pending[wave].pop() is some(to) {
      if waves[to] is not none { continue }
      waves[to] = wave
      for step in @steps_into[to] { pending[max(wave, step.first_wave)].push(step.from) }
    }
  }

  waves
}

// The pits that share a region in their own wave, and each situation in which she can come to them.
type Arrivals { pits: List<AreaId>, situations: List<Size> }

fn Search.answer(self, arrivals: [Arrivals], last: Int, edit answers: FirstWaves) {
  waves = @waves_home(last)
  for arrival in arrivals {
    first = arrival.situations.filter_map(situation => waves[situation]).min()
    for pit in arrival.pits { answers[pit] = first }
  }
}

// Returns none if it gives up, which it never does with few abilities.
pub fn first_waves(
  world: World,
  exploration: Exploration,
  regions: Regions,
  pits_by_wave: Map<Int, List<AreaId>>,
  effort: Int = max_effort,
) -> FirstWaves? {
  keys = Keys(world)
  limit: Int? = if keys.abilities.size > few_abilities { effort } else { none }
  graph = RegionGraph(world, keys, exploration, regions, 1)
  last = regions.last_wave()
  var ways_out = Search {}, arrivals = List<Arrivals>(), answers = FirstWaves()

  // The waves come in order. Home only grows, so a way out that ends there serves later pits too.
  for wave, pits in pits_by_wave {
    graph_then = RegionGraph(world, keys, exploration, regions, wave)
    home = graph_then.of_area[world.start]
    var ways_in = Search {}
    _ = ways_in.enter(graph_then, home, keys.found_before(exploration, wave))
    ways_in.follow(graph_then, wave, limit, _ => false) catch _ { return none }

    entries = ways_in.situations.keys().group_by(situation => situation.region)
    for region, areas in pits.group_by(pit => graph_then.of_area[pit]) {
      situations =
        entries[region].map(entry => ways_out.enter(graph, region, ways_in.held_in(entry)))
      arrivals.push(Arrivals { pits: areas, situations })
    }

    ways_out.follow(graph, last, limit, region => graph_then.of_area[region] == home) catch _ {
      return none
    }

    // Later waves may share none of these situations, so only so many are kept.
    if ways_out.situations.size > effort / effort_of_situation {
      ways_out.answer(arrivals, last, edit answers)
      ways_out = Search {}
      arrivals.clear()
    }
  }

  ways_out.answer(arrivals, last, edit answers)
  answers
}
