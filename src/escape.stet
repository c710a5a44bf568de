// The fallback search for ways back, for a world that has too many trips for trips.stet to follow.
// It tries the trips of one pit in turn, until one gets her home or too many have failed.
// ways_back.stet defines these words.

import bitset { BitSet }
import graph
import ./explore { Exploration }
import ./holdings { Keys }
import ./regions { Regions, open_exits }
import ./world { AreaId, Exit, World }

pub type Outcome = escapes | trapped | undecided

// An area as it is in the wave that first reaches it.
pub data Pit {
  area: AreaId,
  wave: Int,
  keys: Keys,
  is_home: SideTable<AreaId, Bool>,  // Whether an area is freely connected with the start.
  entrances: graph.Graph,            // The exits that are open, turned around.
  max_dead_ends: Size,               // How many trips may fail before a search gives up.
}

pub fn Pit.new(
  world: World,
  exploration: Exploration,
  regions: Regions,
  area: AreaId,
  wave: Int,
  max_dead_ends: Size,
) -> Pit {
  Pit {
    area,
    wave,
    keys: Keys(world),
    is_home: SideTable.filled_by(
      world.area_ids(),
      other => regions.are_joined(other, world.start, wave),
    ),
    entrances: open_exits(world, exploration, wave).reversed(),
    max_dead_ends,
  }
}

// Both halves of her trip are traced from the pit, so the way in is traced backward.
type Leg = way_in | way_out
type Player { area: AreaId, leg: Leg, held: BitSet }

// The areas that are one step on. Either leg ends at home.
fn Pit.steps(
  self,
  world: World,
  exploration: Exploration,
  player: Player,
  from: AreaId,
) -> List<AreaId> {
  if @is_home[from] { return [] }
  match player.leg {
    :way_in => @entrances.successors(Int(from))
      .map(area => AreaId(area))
      .filter(area => exploration.has_reached_by(area, @wave))
    :way_out =>
      world.areas[from].exits.filter(exit => @keys.can_pass(exit, player.held)).map(exit => exit.to)
  }
}

// A stop is a set of areas that she can walk among freely. Unlike a region, it depends on what she
// holds herself, and not on all the finds of a wave.
type Stop {
  area: AreaId,                 // The first of them.
  keys: BitSet,                 // The wanted keys in any of them.
  steps: List<(AreaId, Size)>,  // Each area that's one step on, and the position of its stop.
}

// The stops that she can get to with what she holds. Each is listed before those beyond it.
type Outlook {
  stops: List<Stop>,
  has_home: Bool,
  gates: List<(Exit, Bool)>,  // Each gate that it depends on, and whether she can pass it.
}

fn Outlook.holds_for(self, keys: Keys, player: Player) -> Bool {
  @gates.all(((exit, is_open)) => keys.can_pass(exit, player.held) == is_open)
}

fn Pit.outlook(
  self,
  world: World,
  exploration: Exploration,
  keys_in: SideTable<AreaId, BitSet>,
  player: Player,
) -> Outlook {
  ahead = graph.reachable([player.area], from => @steps(world, exploration, player, from)).keys()
  edges = ahead.flat_map(from => @steps(world, exploration, player, from).map(to => (from, to)))
  groups = graph.strongly_connected_components(ahead, edges).reversed()
  var stops = List<Stop>(), stop_of = Map<AreaId, Size>()
  for at, areas in groups {
    var keys = BitSet.new()
    for area in areas {
      stop_of[area] = at
      keys.add_all(keys_in[area])
    }

    stops.push(Stop { area: areas[0], keys, steps: [] })
  }

  for (from, to) in edges { stops[stop_of[from]].steps.push((to, stop_of[to])) }

  // Her keys don't change the way in.
  var gates = List<(Exit, Bool)>()
  for area in ahead {
    for exit in world.areas[area].exits {
      if player.leg is :way_out and exit.gate is not none {
        gates.push((exit, @keys.can_pass(exit, player.held)))
      }
    }
  }

  Outlook { stops, has_home: ahead.any(area => @is_home[area]), gates }
}

// The player after each choice of where to pick up more of the wanted keys. She takes all those
// in a stop at once, and never skips a stop that's on her way to another.
fn Player.choices(self, stops: [Stop]) -> List<Player> {
  var choices = List<Player>(), is_past_a_choice = BitSet.new(), last_in_view = 0
  for at, stop in stops {
    if at > last_in_view { break }  // All the rest are past a choice.
    if not is_past_a_choice.has(Int(stop.area)) and not @held.has_all(stop.keys) {
      var held = copy @held
      held.add_all(stop.keys)
      choices.push(Player { area: stop.area, leg: @leg, held })
      is_past_a_choice.add(Int(stop.area))
    }

    hides_the_next = is_past_a_choice.has(Int(stop.area))
    for (area, next) in stop.steps {
      if hides_the_next { is_past_a_choice.add(Int(area)) }
      if not is_past_a_choice.has(Int(stops[next].area)) { last_in_view = max(last_in_view, next) }
    }
  }

  choices
}

// Goes as far on her way out as she can without a choice, which saves an outlook at each step. She
// fetches the keys that she can come straight back from, and moves on if there's just one way to.
// That changes neither the trips that are tried nor their order.
fn Pit.press_on(self, world: World, keys_in: SideTable<AreaId, BitSet>, edit player: Player) {
  var nearby: List<AreaId> = [player.area], onward = List<Exit>(), seen = BitSet.new()
  seen.add(Int(player.area))
  loop {
    while nearby.pop() is some(area) {
      if @is_home[area] { return }
      player.held.add_all(keys_in[area])
      for exit in world.areas[area].exits {
        if seen.has(Int(exit.to)) { continue }
        if @keys.can_pass(exit, player.held)
            and world.areas[exit.to].exits.any(
              back => back.to == area and @keys.can_pass(back, player.held)
            ) {
          seen.add(Int(exit.to))
          nearby.push(exit.to)
        } else {
          onward.push(exit)
        }
      }
    }

    onward.retain(exit => not seen.has(Int(exit.to)))
    exit = onward.pop() else return
    if not onward.is_empty() or not @keys.can_pass(exit, player.held) { return }
    player.area = exit.to
    seen.add(Int(exit.to))
    nearby.push(exit.to)
  }
}

// Whether some trip gets her home again, through gates that are open by the `last` wave.
pub fn Pit.escape(self, world: World, exploration: Exploration, last: Int) -> Outcome {
  wanted = @keys.found_before(exploration, last)
  var keys_in = copy @keys.found_in
  for edit keys in keys_in.items { keys.retain_all(wanted) }
  var held = @keys.found_before(exploration, @wave)
  for area in world.area_ids() {
    if @is_home[area] { held.add_all(keys_in[area]) }
  }

  var pending: List<Player> = [Player { area: @area, leg: :way_in, held }]
  var dead_ends = 0

  // Many trips pass the same point with the same gates open, so its latest outlook is kept.
  var outlooks = Map<(AreaId, Leg), Outlook>()
  while pending.pop() is some(next) {
    if dead_ends == @max_dead_ends { return :undecided }
    var player = next
    if player.leg is :way_out { @press_on(world, keys_in, edit player) }
    point = (player.area, player.leg)
    if not (outlooks.get(point) is some(known) and known.holds_for(@keys, player)) {
      outlooks[point] = @outlook(world, exploration, keys_in, player)
    }

    outlook = outlooks[point]
    if player.leg is :way_out and outlook.has_home { return :escapes }
    choices = player.choices(outlook.stops)
    if not choices.is_empty() {
      pending.append(choices)
    } else if player.leg is :way_in {
      pending.push(Player { area: @area, leg: :way_out, held: player.held })
    } else {
      dead_ends += 1
    }
  }

  :trapped
}
