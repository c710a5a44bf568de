import ./model { random_sketch }
import ./parse { read_world }

data Named { wave: Int?, areas: List<Text>, finds: List<Text> = [] }

fn places_in(source: Str) -> List<Named> {
  world = read_world(source)
  exploration = explore.explore(world)
  places = condense(world, exploration, Regions(world, exploration))
  var named = List<Named>()
  for id: PlaceId, place in places.all {
    named.push(Named {
      wave: place.wave,
      areas: place.areas.map(area => world.areas[area].name),
      finds: places.finds_in(id).map(find => world.finds[find].name),
    })
  }

  named
}

test "paths and loops of drops merge areas, and a lone drop doesn't" {
  expect places_in("""
    start A
    area Lost: Coin, Gem
    area Gone: Gem
    area A
    area B: Coin
    area C
    area Pit
    path Lost <-> Gone
    path A <-> B
    drop B -> C
    drop C -> A
    drop C -> Pit
    """)
    == [
      Named { wave: none, areas: ["Lost", "Gone"], finds: ["Gem"] },
      Named { wave: 1, areas: ["A", "B", "C"], finds: ["Coin"] },
      Named { wave: 1, areas: ["Pit"] },
    ]
}

test "a drop merges two areas if an open gate completes the loop" {
  world = "start A\narea A: Key\narea B\narea C\ngate In: A <-> B needs Key\ndrop B -> C"
  expect places_in(world).map(place => place.areas.size) == [1, 1, 1]
  expect places_in("{world}\ngate Out: C -> A needs Key").map(place => place.areas.size) == [1, 2]
}

test "each area and find is in one place, in the model's wave" (seed: u64) {
  sketch = random_sketch(seed)
  places = places_in(sketch.source())
  waves = sketch.waves()
  for name in sketch.areas + sketch.finds.map(find => find.1) {
    homes = places.filter(place => place.areas.has(name) or place.finds.has(name))
    expect homes.map(place => place.wave) == [waves.get(name)]
  }

  for place in places {
    held = sketch.held_in(place.wave else 1)
    expect place.areas.all(area => sketch.walk(area, held).has_all(Set.of(place.areas)))
    expect place.finds.all(find => place.areas.any(area => sketch.finds_in(area).has(find)))
  }
}

test "areas share a place exactly when the model puts them in one box" (seed: u64) {
  sketch = random_sketch(seed)
  places = places_in(sketch.source())
  for place in places {
    expect not place.areas.is_empty()
    for area in place.areas { expect place.areas == sketch.box_of(area) }
  }

  // Whatever the rule for merging is, a path can't be left between two boxes, since none is drawn.
  for path in sketch.links.filter(link => link.key_sets.is_empty() and not link.is_one_way) {
    expect places.any(place => place.areas.has(path.from) and place.areas.has(path.to))
  }
}
