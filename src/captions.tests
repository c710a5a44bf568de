import ./parse { read_world }

const source = """
  start Top
  area Top: Map, Key
  area Hall
  area Pit: Claw
  area Well
  area Vault: Bomb
  path Top <-> Hall
  drop Hall -> Pit
  drop Hall -> Well
  gate Climb: Pit <-> Top needs Claw
  gate Door: Hall -> Vault needs Bomb | Key + Claw
  """

fn lines(card: Card) -> List<Text> { card.rows.map(row => row.map(label => label.text).join(" ")) }

// What a box says of its way back.
pub fn words_of(way_back: WayBack) -> Text {
  way_back_note(way_back, colors.muted).map(row => row[0].text).join(" ")
}

fn place_lines(at: Size) -> List<Text> {
  world = read_world(source)
  analysis = progression.analyze(world)
  lines(place_card(world, analysis, palette(world, analysis), PlaceId(at)))
}

fn gate_lines(at: Size) -> List<Text> {
  world = read_world(source)
  analysis = progression.analyze(world)
  lines(gate_card(world, analysis, palette(world, analysis), GateId(at)))
}

test "a place lists its areas, its abilities, its other finds and its way back" {
  expect place_lines(0) == ["START: Top", "Top, Hall", "Key Map"]
  expect place_lines(1) == ["Pit", "Claw", "way back opens in wave 2"]
  expect place_lines(2) == ["Well", "no way back"]
}

test "a gate lists its near side first, then the keys that open it, and any bypass" {
  expect gate_lines(0)
    == ["Climb", "Top → Pit", "Claw", "bypassable from Hall", "but the only way back from Pit"]
  expect gate_lines(1) == ["Door", "Hall → Vault (one way)", "Key + Claw", "or Bomb"]
}

test "a gate that never opens says why" {
  world = read_world("""
    start A
    area A: Key
    area B: Wings
    gate Window: B <-> A needs Key + Wings
    gate Chute: B -> A needs Key
    """)

  analysis = progression.analyze(world)
  cards =
    world.gate_ids().map(id => lines(gate_card(world, analysis, palette(world, analysis), id)))
  expect cards[0] == ["Window", "A → B", "Key + Wings", "out of reach: Wings"]
  expect cards[1] == ["Chute", "B → A (one way)", "Key", "B is never reached"]
}
