import ./escape
import ./explore
import ./model { Sketch, random_hub, random_lift, random_pits, random_sketch }
import ./parse { read_world }

const source = """
  start Top
  area Top: Map, Key
  area Hall
  area Pit: Claw
  area Well
  area Vault: Bomb
  path Top <-> Hall
  drop Hall -> Pit
  drop Hall -> Well
  gate Climb: Pit <-> Top needs Claw
  gate Door: Hall -> Vault needs Bomb | Key + Claw
  """

fn lines(card: Card) -> List<Text> { card.rows.map(row => row.map(label => label.text).join(" ")) }

fn place_lines(at: Size) -> List<Text> {
  world = read_world(source)
  analysis = progression.analyze(world)
  lines(place_card(world, analysis, palette(world, analysis), PlaceId(at)))
}

fn gate_lines(at: Size) -> List<Text> {
  world = read_world(source)
  analysis = progression.analyze(world)
  lines(gate_card(world, analysis, palette(world, analysis), GateId(at)))
}

test "a place lists its areas, its abilities, its other finds and its way back" {
  expect place_lines(0) == ["START: Top", "Top, Hall", "Key Map"]
  expect place_lines(1) == ["Pit", "Claw", "way back opens in wave 2"]
  expect place_lines(2) == ["Well", "no way back"]
}

test "a gate lists its near side first, then the keys that open it, and any bypass" {
  expect gate_lines(0)
    == ["Climb", "Top → Pit", "Claw", "bypassable from Hall", "but the only way back from Pit"]
  expect gate_lines(1) == ["Door", "Hall → Vault (one way)", "Key + Claw", "or Bomb"]
}

test "a gate that never opens says why" {
  world = read_world("""
    start A
    area A: Key
    area B: Wings
    gate Window: B <-> A needs Key + Wings
    gate Chute: B -> A needs Key
    """)

  analysis = progression.analyze(world)
  cards =
    world.gate_ids().map(id => lines(gate_card(world, analysis, palette(world, analysis), id)))
  expect cards[0] == ["Window", "A → B", "Key + Wings", "out of reach: Wings"]
  expect cards[1] == ["Chute", "B → A (one way)", "Key", "B is never reached"]
}

fn words_of(way_back: WayBack) -> Text {
  way_back_note(way_back, colors.muted).map(row => row[0].text).join(" ")
}

// Compares what each place says of its way back with the model, and returns those notes.
fn check_ways_back(sketch: Sketch) -> List<Text> {
  world = read_world(sketch.source())
  analysis = progression.analyze(world)
  world.area_ids().map(area => {
    way_back = analysis.ways_back[analysis.places.of_area[area]] else return ""
    note = words_of(way_back)
    expect note == sketch.way_back(world.areas[area].name)
    note
  })
}

// What each area's box would say in a world that's too large to follow every trip in.
fn notes_from_each_pit(sketch: Sketch, patience: Size = escape.max_dead_ends) -> List<Text> {
  world = read_world(sketch.source())
  exploration = explore.explore(world)
  merged = regions.Regions(world, exploration)
  world.area_ids().map(area => {
    visit = exploration.visits[area] else return ""
    words_of(merged.way_back(world, exploration, none, area, visit.wave, patience))
  })
}

test "a way back is promised exactly when one player can walk there and back" (seed: u64) {
  sketch = if each(true, false) { random_pits(seed) } else { random_sketch(seed) }
  expect notes_from_each_pit(sketch) == check_ways_back(sketch)
}

test "the same goes for a fixed set of worlds, which has every kind of way back" {
  set_time_limit(120s)
  sketches = List.filled_by(100, seed => random_pits(u64(seed)))
  notes = sketches.flat_map(sketch => check_ways_back(sketch))
  expect sketches.flat_map(sketch => notes_from_each_pit(sketch)) == notes
  expect notes.has("no way back") and notes.has("no way back if entered this early")
  expect notes.has("way back opens in wave 2") and notes.has("way back opens in wave 4")
}

test "with ten abilities, no way back is in doubt, whatever the order of the lines" (seed: u64) {
  set_time_limit(120s)
  _ = check_ways_back(random_hub(seed))
}

test "the same goes for a fixed set of hubs, since few random ones have thousands of routes" {
  set_time_limit(120s)
  for seed in 70..105 { _ = check_ways_back(random_hub(u64(seed))) }
}

// However soon the search gives up, a note is the model's, or else it owns up to its doubt.
fn check_doubts(sketch: Sketch) -> List<Text> {
  truths = sketch.areas.map(area => sketch.way_back(area))
  [1, 2, 3].flat_map(patience => {
    notes = notes_from_each_pit(sketch, Size(patience))
    for at, note in notes {
      if note.strip_prefix("way back opens by wave ")?.to_int() is some(latest) {
        expect truths[at].strip_prefix("way back opens in wave ")?.to_int() is some(first)
          and first <= latest
      } else if note != "may have no way back" {
        expect note == truths[at]
      }
    }

    notes
  })
}

test "a way back that opens in a wave opens in no earlier one, if the search gives up" (seed: u64) {
  _ = check_doubts(random_lift(seed))
}

test "the same goes for a fixed set of worlds, which has both kinds of doubt" {
  set_time_limit(120s)
  notes = List.filled_by(100, seed => check_doubts(random_lift(u64(seed)))).flat_map(it => it)
  expect notes.has("may have no way back") and notes.has("way back opens by wave 6")
}
