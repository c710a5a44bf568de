// Follows one player from the start into a pit and back. She has the finds of earlier waves and
// those that she walks past, and never respawns, so each drop that she takes rules out the others.

import graph
import ./explore { Exploration }
import ./world { AreaId, Exit, FindId, World }

// Each fork can double the routes to try, so the search gives up after this many have failed.
const max_dead_ends = 1000

pub type Outcome = escapes | trapped | undecided

// An area as it is in the wave that first reaches it.
pub data Pit {
  area: AreaId,
  wave: Int,
  is_home: SideTable<AreaId, Bool>,  // Whether an area is freely connected with the start.
  entrances: graph.Graph,            // The exits that are open, turned around.
}

// Both halves of her trip are traced from the pit, so the way in is traced backward.
type Leg = way_in | way_out
type Player { area: AreaId, leg: Leg, keys: Set<FindId> }

fn Player.can_pass(self, world: World, exit: Exit) -> Bool {
  gate = exit.gate else return true
  world.gates[gate].key_sets.any(keys => keys.all(key => @keys.has(key)))
}

// The areas that are one step on. Either leg ends at home.
fn Pit.steps(
  self,
  world: World,
  exploration: Exploration,
  player: Player,
  from: AreaId,
) -> List<AreaId> {
  if @is_home[from] { return [] }
  match player.leg {
    :way_in => @entrances.successors(Int(from))
      .map(area => AreaId(area))
      .filter(area => exploration.has_reached_by(area, @wave))
    :way_out =>
      world.areas[from].exits.filter(exit => player.can_pass(world, exit)).map(exit => exit.to)
  }
}

// The player after each choice of where to pick up more of the wanted keys. She takes all those
// in a region at once, and never skips a region that she could stop in on her way to another.
fn Player.choices(
  self,
  world: World,
  wanted: Set<FindId>,
  ahead: [AreaId],
  steps: fn(AreaId) -> List<AreaId>,
) -> List<Player> {
  edges = ahead.flat_map(from => steps(from).map(to => (from, to)))
  var choices = List<Player>(), is_past_a_choice = Set<AreaId>()
  for region in reverse graph.strongly_connected_components(ahead, edges) {
    found = region
      .flat_map(area => world.areas[area].finds)
      .filter(find => wanted.has(find) and not @keys.has(find))
    if not is_past_a_choice.has(region[0]) {
      if found.is_empty() { continue }
      choices.push(Player { area: region[0], leg: @leg, keys: @keys.union(Set.of(found)) })
    }

    is_past_a_choice.extend(region.flat_map(steps))
  }

  choices
}

// Whether some route gets her home again, through gates that are open by the `last` wave.
pub fn Pit.escape(self, world: World, exploration: Exploration, last: Int) -> Outcome {
  wanted = world.abilities().filter(key => exploration.holds([key], last))
  var keys = wanted.filter(key => exploration.holds([key], @wave))
  for id: AreaId, area in world.areas {
    if @is_home[id] { keys.extend(area.finds.filter(find => wanted.has(find))) }
  }

  var pending: List<Player> = [Player { area: @area, leg: :way_in, keys }], dead_ends = 0
  while pending.pop() is some(player) {
    if dead_ends == max_dead_ends { return :undecided }
    ahead = graph.reachable([player.area], from => @steps(world, exploration, player, from)).keys()
    if player.leg is :way_out and ahead.any(area => @is_home[area]) { return :escapes }
    choices = player.choices(world, wanted, ahead, from => @steps(world, exploration, player, from))
    if not choices.is_empty() {
      pending.append(choices)
    } else if player.leg is :way_in {
      pending.push(Player { area: @area, leg: :way_out, keys: player.keys })
    } else {
      dead_ends += 1
    }
  }

  :trapped
}
