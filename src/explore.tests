import ./model { random_sketch }
import ./parse { read_world }

// The wave of each area and each find that's reached, by name.
fn waves_of(source: Str, removed: GateId? = none) -> Map<Text, Int> {
  world = read_world(source)
  exploration = explore(world, removed)
  var waves = Map<Text, Int>()
  for id: AreaId, area in world.areas {
    if exploration.visits[id] is some(visit) { waves[area.name] = visit.wave }
  }

  for id: FindId, find in world.finds {
    if exploration.pickups[id] is some(pickup) { waves[find.name] = pickup.wave }
  }

  waves
}

test "a wave passes every gate that earlier finds open, and no other" {
  waves = waves_of("""
    start A
    area A: Dash
    area B: Bomb
    area C
    area D
    gate First: A <-> B needs Dash
    gate Second: B <-> C needs Dash
    gate Third: C <-> D needs Dash + Bomb
    """)

  expect waves == Map.of_pairs([("A", 1), ("Dash", 1), ("B", 2), ("Bomb", 2), ("C", 2), ("D", 3)])
}

test "a drop can't be climbed, and a key can't open the gate that it's behind" {
  waves = waves_of("""
    start A
    area A
    area Ledge
    area Safe: Key
    drop Ledge -> A
    gate Lock: A <-> Safe needs Key
    """)

  expect waves == Map.of_pairs([("A", 1)])
}

test "a find that's in two areas is picked up in the earlier wave" {
  waves = waves_of("""
    start A
    area Far: Coin
    area A: Key, Coin
    gate Lock: A <-> Far needs Key
    """)

  expect waves.get("Far") == 2 and waves.get("Coin") == 1
}

test "the waves match the model's, with and without each gate" (seed: u64) {
  sketch = random_sketch(seed)
  expect waves_of(sketch.source()) == sketch.waves()
  for at, gate in sketch.gates() {
    expect waves_of(sketch.source(), GateId(at)) == sketch.without(gate).waves()
  }
}
