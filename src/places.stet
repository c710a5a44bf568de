// Condenses areas into places, which are the chart's boxes. Neighboring areas share a place if the
// same wave reaches them, they're freely connected in that wave, and no gate is between them.

import graph
import ./explore { Exploration }
import ./reach { finds_of }
import ./regions { Regions }
import ./world { AreaId, FindId, World }

pub type PlaceId = index of Places.all

// A place that's out of reach has no wave.
pub data Place { wave: Int?, areas: List<AreaId> }

// A find belongs to one place, even if several areas hold it.
pub data Places {
  all: List<Place>,
  of_area: SideTable<AreaId, PlaceId>,
  of_find: SideTable<FindId, PlaceId>,
}

pub spec fn Places.is_in_wave(self, place: PlaceId, wave: Int?) -> Bool {
  Int(place) < @all.size and @all[place].wave == wave
}

pub spec fn Places.holds(self, place: PlaceId, find: FindId) -> Bool {
  Int(find) < @of_find.items.size and @of_find[find] == place
}

// Every area and every find has a place, in the same wave that the exploration gave it.
pub spec fn Places.keep_waves(self, world: World, exploration: Exploration) -> Bool {
  @of_area.items.size == world.areas.size
    and @of_find.items.size == world.finds.size
    and (every area: AreaId {
      if Int(area) < world.areas.size {
        @is_in_wave(@of_area[area], exploration.visit_of(area)?.wave)
      }
    })
    and every find: FindId {
      if Int(find) < world.finds.size {
        @is_in_wave(@of_find[find], exploration.pickup_of(find)?.wave)
      }
    }
}

// Each area is listed once, by its own place, and a find's place has an area that holds it.
pub spec fn Places.list_their_areas(self, world: World) -> Bool {
  (every place: PlaceId, area: AreaId {
    if Int(place) < @all.size {
      @all[place].areas.count_of(area) == Int(@of_area.get(area) == place)
    }
  })
    and every find: FindId {
      if Int(find) < @of_find.items.size {
        any area: AreaId {
          finds_of(world, area).has(find) and @of_area.get(area) == @of_find[find]
        }
      }
    }
}

pub fn Places.finds_in(self, place: PlaceId) -> List<FindId> {
  claim every find: FindId { result.count_of(find) == Int(@holds(place, find)) }

  var finds = List<FindId>()
  for at, home in @of_find.items {
    invariant every find: FindId {
      finds.count_of(find) == Int(Int(find) < at and @holds(place, find))
    }

    if home == place { finds.push(FindId(at)) }
  }

  finds
}

// Gives the same number to the areas that share a place.
fn group_areas(world: World, exploration: Exploration, regions: Regions) -> List<Size> {
  var groups = graph.UnionFind.new()
  for from: AreaId, area in world.areas {
    wave = exploration.visits[from]?.wave
    for exit in area.exits {
      // Areas that are out of reach are taken with every gate shut, as in the first wave.
      if exit.gate is none
          and exploration.visits[exit.to]?.wave == wave
          and regions.are_joined(from, exit.to, wave else 1) {
        _ = groups.union(Int(from), Int(exit.to))
      }
    }
  }

  groups.labels(world.areas.size)
}

// Where a find is picked up, or else the first area that holds it.
pub fn home_of(world: World, exploration: Exploration, find: FindId) -> AreaId {
  proved require exploration.has_right_pickups(world)
  claim finds_of(world, result).has(find)
  claim exploration.visit_of(result)?.wave == exploration.pickup_of(find)?.wave

  if exploration.pickups[find] is some(pickup) { return pickup.area }
  AreaId(
    world.areas.find_where(area => area.finds.has(find)) else panic("some area lists each find")
  )
}

// Places and their areas are in the order that the world lists them.
pub fn condense(world: World, exploration: Exploration, regions: Regions) -> Places {
  proved require exploration.has_right_pickups(world)
  proved require exploration.is_exact(world, none)
  claim result.keep_waves(world, exploration), result.list_their_areas(world)
  claim every place in result.all {
    if place.wave is some(wave) { wave >= 1 }
  }

  groups = group_areas(world, exploration, regions)
  var places = Places { all: [], of_area: SideTable(), of_find: SideTable() }
  var of_group = Map<(Int?, Size), PlaceId>()
  for at in 0..world.areas.size {
    invariant places.of_area.items.size == at
    invariant every each_place in places.all {
      if each_place.wave is some(number) { number >= 1 }
    }

    invariant every id: PlaceId, area: AreaId {
      if Int(id) < places.all.size {
        places.all[id].areas.count_of(area) == Int(places.of_area.get(area) == id)
      }
    }

    invariant every key, place in of_group { places.is_in_wave(place, key.0) }
    invariant every done: AreaId {
      if Int(done) < at {
        places.is_in_wave(places.of_area[done], exploration.visit_of(done)?.wave)
      }
    }

    wave = exploration.visits[AreaId(at)]?.wave
    group = (wave, groups[at])
    if not of_group.has(group) {
      of_group[group] = PlaceId(places.all.size)
      places.all.push(Place { wave, areas: [] })
    }

    place = of_group[group]
    places.all[place].areas.push(AreaId(at))
    places.of_area.push(place)
  }

  for at in 0..world.finds.size {
    invariant places.of_find.items.size == at
    invariant places.list_their_areas(world)
    invariant every done: FindId {
      if Int(done) < at {
        places.is_in_wave(places.of_find[done], exploration.pickup_of(done)?.wave)
      }
    }

    places.of_find.push(places.of_area[home_of(world, exploration, FindId(at))])
  }

  places
}
