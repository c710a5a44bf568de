import ./parse { read_world }

test "each wave counts its goals, gates and areas" {
  progression = analyze(read_world("""
    start Top
    area Top: Key, Map
    area Hall: Coin
    area Pit: Claw
    area Vault: Crown
    gate Door: Top <-> Hall needs Key
    gate Safe: Hall <-> Vault needs Crown
    gate Climb: Top <-> Pit needs Claw
    drop Hall -> Pit
    """))

  expect progression.waves == [
    Wave { goals: 2, opened_gates: 0, waiting_gates: 2, reached_areas: 1, connected_areas: 1 },
    Wave { goals: 2, opened_gates: 1, waiting_gates: 2, reached_areas: 3, connected_areas: 2 },
    Wave { goals: 0, opened_gates: 1, waiting_gates: 1, reached_areas: 3, connected_areas: 3 },
  ]

  expect progression.ways_back.items == [:open, :open, :opens_in(3), none]
  expect progression.gates.items.map(gate => gate.bypass is not none) == [false, false, true]
  expect progression.gates.items.map(gate => gate.only_way_back_from) == [none, none, AreaId(2)]
}

test "a world of one area has one wave" {
  expect analyze(read_world("start A\narea A")).waves
    == [Wave { goals: 0, opened_gates: 0, waiting_gates: 0, reached_areas: 1, connected_areas: 1 }]
}
