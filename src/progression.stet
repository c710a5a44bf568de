// All that the chart says about a world, before any of it is drawn.

import ./explore { Exploration, Visit }
import ./gates { Opening }
import ./places { PlaceId, Places }
import ./regions { Regions }
import ./softlocks { Verdict }
import ./ways_back { WayBack }
import ./world { AreaId, GateId, World }

pub data GateFacts {
  opening: Opening?,
  bypass: Visit?,

  // A gate that can be bypassed on the way in may still be needed on the way out.
  only_way_back_from: AreaId?,
}

pub data Wave {
  goals: Int,  // The finds that are within reach at once.
  opened_gates: Int,
  waiting_gates: Int,    // Those that the player has come up to, and can't open yet.
  reached_areas: Int,    // In this wave or before it.
  connected_areas: Int,  // Those in the main region.
}

pub data Progression {
  exploration: Exploration,
  places: Places,
  ways_back: SideTable<PlaceId, WayBack?>,  // A place that's out of reach has none.
  gates: SideTable<GateId, GateFacts>,
  waves: List<Wave>,
  verdict: Verdict,
}

pub spec fn GateFacts.are_true(self, world: World, exploration: Exploration, id: GateId) -> Bool {
  Int(id) < world.gates.size
    and gates.opens_when_passable(world, world.gates[id], @opening)
    and (if @opening is some(opened) { opened.follows_its_keys(exploration, world.gates[id]) })
    and (@bypass is not none) == gates.is_bypassable(world, id)
}

// A wave that's none is out of reach.
pub spec fn Progression.has_wave(self, wave: Int?) -> Bool {
  if wave is some(number) { 1 <= number <= @waves.size }
}

// All that the chart relies on. No place or gate is in a wave that the list of waves leaves out.
pub spec fn Progression.is_true_of(self, world: World) -> Bool {
  @exploration.is_exact(world, none)
    and @exploration.pickups.items.size == world.finds.size
    and @places.keep_waves(world, @exploration)
    and @places.list_their_areas(world)
    and (every place in @places.all { @has_wave(place.wave) })
    and @gates.items.size == world.gates.size
    and every id: GateId {
      if Int(id) < world.gates.size {
        @gates[id].are_true(world, @exploration, id) and @has_wave(@gates[id].opening?.wave)
      }
    }
}

fn gate_facts(world: World, exploration: Exploration, merged: Regions, id: GateId) -> GateFacts {
  proved require exploration.is_exact(world, none)
  claim result.are_true(world, exploration, id)

  bypass = gates.bypass(world, exploration, id)
  GateFacts {
    opening: gates.opening(world, exploration, world.gates[id]),
    bypass,
    only_way_back_from: if bypass is none {
      none
    } else {
      ways_back.side_that_needs(world, exploration, merged, id)
    },
  }
}

fn Progression.count_wave(self, world: World, merged: Regions, wave: Int) -> Wave {
  is_waiting = world.gate_ids().map(id => {
    (near, _) = gates.sides(@exploration, world.gates[id])
    @exploration.has_reached_by(near, wave) and not @exploration.can_open(world.gates[id], wave)
  })

  Wave {
    goals: @exploration.pickups.items.count(pickup => pickup?.wave == wave),
    opened_gates: @gates.items.count(gate => gate.opening?.wave == wave),
    waiting_gates: is_waiting.count(it => it),
    reached_areas: @exploration.order.count(area => @exploration.has_reached_by(area, wave)),
    connected_areas: @exploration.order.count(area => merged.are_joined(area, world.start, wave)),
  }
}

pub fn analyze(world: World) -> Progression {
  claim result.is_true_of(world)

  exploration = explore.explore(world)
  merged = Regions(world, exploration)
  condensed = places.condense(world, exploration, merged)
  var progression = Progression {
    ways_back: ways_back.of_places(world, exploration, merged, condensed),
    gates: SideTable.filled_by(world.gate_ids(), id => gate_facts(world, exploration, merged, id)),
    exploration,
    places: condensed,
    waves: [],
    verdict: softlocks.judge(world),
  }

  // The chart ends with the last wave in which a gate opens or a place is reached.
  last = max(
    progression.gates.items.filter_map(gate => gate.opening?.wave).max() else 1,
    progression.places.all.filter_map(place => place.wave).max() else 1,
  )

  progression.waves = List.filled_by(last, at => progression.count_wave(world, merged, at + 1))
  progression
}
