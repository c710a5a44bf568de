// Condenses areas into places, which are the chart's boxes. Neighboring areas share a place if the
// same wave reaches them, they're freely connected in that wave, and no gate is between them.

import graph
import ./explore { Exploration }
import ./regions { Regions }
import ./world { AreaId, FindId, World }

pub type PlaceId = index of Places.all

// A place that's out of reach has no wave.
pub data Place { wave: Int?, areas: List<AreaId> }

// A find belongs to one place, even if several areas hold it.
pub data Places {
  all: List<Place>,
  of_area: SideTable<AreaId, PlaceId>,
  of_find: SideTable<FindId, PlaceId>,
}

pub fn Places.in_wave(self, wave: Int?) -> List<PlaceId> {
  List.filled_by(@all.size, at => PlaceId(at)).filter(id => @all[id].wave == wave)
}

pub fn Places.finds_in(self, place: PlaceId) -> List<FindId> {
  var finds = List<FindId>()
  for at, home in @of_find.items {
    if home == place { finds.push(FindId(at)) }
  }

  finds
}

// Gives the same number to the areas that share a place.
fn group_areas(world: World, exploration: Exploration, regions: Regions) -> List<Size> {
  var groups = graph.UnionFind.new()
  for from: AreaId, area in world.areas {
    wave = exploration.visits[from]?.wave
    for exit in area.exits {
      // Areas that are out of reach are taken with every gate shut, as in the first wave.
      if exit.gate is none
          and exploration.visits[exit.to]?.wave == wave
          and regions.are_joined(from, exit.to, wave else 1) {
        _ = groups.union(Int(from), Int(exit.to))
      }
    }
  }

  groups.labels(world.areas.size)
}

// Where a find is picked up, or else the first area that holds it.
fn home_of(world: World, exploration: Exploration, find: FindId) -> AreaId {
  if exploration.pickups[find] is some(pickup) { return pickup.area }
  AreaId(
    world.areas.find_where(area => area.finds.has(find)) else panic("some area lists each find")
  )
}

// Places and their areas are in the order that the world lists them.
pub fn condense(world: World, exploration: Exploration, regions: Regions) -> Places {
  groups = group_areas(world, exploration, regions)
  var all = List<Place>(), of_area = SideTable<AreaId, PlaceId>(), of_group = Map<Size, PlaceId>()
  for at in 0..world.areas.size {
    area = AreaId(at)
    place = of_group.get(groups[at]) else PlaceId(all.size)
    if Int(place) == all.size {
      of_group[groups[at]] = place
      all.push(Place { wave: exploration.visits[area]?.wave, areas: [] })
    }

    all[Int(place)].areas.push(area)
    of_area.push(place)
  }

  of_find = SideTable<FindId, PlaceId>.filled_by(
    world.find_ids(),
    find => of_area[home_of(world, exploration, find)],
  )
  Places { all, of_area, of_find }
}
