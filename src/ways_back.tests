// Ways back are tested here, from each of the two searches to what the command says of them.
import server/scenarios { CommandResult, read_file, run_command }
import ./captions { words_of }
import ./colors
import ./drawing
import ./main { with_tool }
import ./model { Sketch, random_hub, random_lift, random_pits, random_sketch }
import ./parse { read_world }
import ./progression
import ./samples { climb_and_lift, forks, hub_with_pits, tiny }

// Examples

// The way back from the second area, on which both searches have to agree.
fn way_back_in(source: Str) -> WayBack? {
  world = read_world(source)
  exploration = explore.explore(world)
  regions = Regions(world, exploration)
  way_back =
    choose_search(world, exploration, regions).way_back(world, exploration, regions, AreaId(1))
  expect Search.each_pit(max_dead_ends).way_back(world, exploration, regions, AreaId(1)) == way_back
  way_back
}

const pit = """
  start Top
  area Top: Lamp
  area Pit: Claw
  area Attic: Rope
  drop Top -> Pit
  """

test "the way back from a drop" {
  expect way_back_in(pit) == :missing
  expect way_back_in("{pit}\ndrop Pit -> Attic\ndrop Attic -> Top") == :open
  expect way_back_in("{pit}\ngate Climb: Pit -> Top needs Claw + Lamp") == :opens_in(2)
}

test "a way back is no use if its key can't be fetched from the pit" {
  climb = "gate Climb: Pit -> Top needs Rope"
  expect way_back_in("{pit}\n{climb}\ngate Hatch: Top <-> Attic needs Claw") == :too_early
  expect way_back_in("{pit}\n{climb}\ndrop Top -> Attic") == :too_early
  expect way_back_in("{pit}\n{climb}\npath Top <-> Attic") == :opens_in(2)
}

test "a way back can use an earlier wave's find, even one that isn't on the way there" {
  expect way_back_in("""
    start Top
    area Top: Lamp
    area Pit: Claw
    area Cellar: Rope
    drop Top -> Cellar
    gate Chute: Top -> Pit needs Lamp
    gate Climb: Pit -> Top needs Claw + Rope
    """)
    == :opens_in(3)
}

test "a way back is no use if its key is at the bottom of a deeper pit" {
  source = """
    start Top
    area Top
    area Pit
    area Deep: Claw
    drop Top -> Pit
    drop Pit -> Deep
    gate Climb: Pit -> Top needs Claw
    """

  expect way_back_in(source) == :too_early
  expect way_back_in("{source}\ngate Rungs: Deep -> Pit needs Claw") == :opens_in(2)
}

test "the wave is that of a way back which she can use" {
  expect way_back_in("""
    {pit}
    area Nook: Bomb
    drop Top -> Attic
    gate Climb: Pit -> Top needs Rope
    gate Crack: Pit <-> Nook needs Claw
    gate Wall: Pit -> Top needs Bomb
    """)
    == :opens_in(3)
}

test "a way back is no use if its keys are on different ways into the pit" {
  expect way_back_in("""
    start Top
    area Top
    area Pit
    area Left: Rope
    area Right: Hook
    drop Top -> Left
    drop Top -> Right
    drop Left -> Pit
    drop Right -> Pit
    gate Climb: Pit -> Top needs Rope + Hook
    """)
    == :too_early
}

test "ledges that can be skipped don't count as routes to try" {
  var source = "{pit}\ndrop Top -> Attic\narea L0\ndrop Pit -> L0\n"
  for at in 1..=20 {
    source.add("area L{at}: K{at}\ndrop L{at - 1} -> L{at}\ndrop Pit -> L{at}\n")
  }

  climb = "gate Climb: L20 -> Top needs {List.filled_by(20, at => "K{at + 1}").join(" + ")}"
  expect way_back_in("{source}{climb}") == :opens_in(2)
  expect way_back_in("{source}{climb} + Rope") == :too_early
}

test "a gate can be the only way back" {
  world = read_world(
    "{pit}\npath Top <-> Attic\ngate A: Top <-> Pit needs Claw\ngate B: Top <-> Attic needs Claw"
  )
  exploration = explore.explore(world)
  regions = Regions(world, exploration)
  expect side_that_needs(world, exploration, regions, GateId(0)) == AreaId(1)
  expect side_that_needs(world, exploration, regions, GateId(1)) is none
}

// Against the model

// Compares what each place says of its way back with the model, and returns those notes.
fn check_ways_back(sketch: Sketch) -> List<Text> {
  world = read_world(sketch.source())
  analysis = progression.analyze(world)
  world.area_ids().map(area => {
    way_back = analysis.ways_back[analysis.places.of_area[area]] else return ""
    note = words_of(way_back)
    expect note == sketch.way_back(world.areas[area].name)
    note
  })
}

// What each area's box would say in a world that's too large to follow every trip in.
fn notes_from_each_pit(sketch: Sketch, limit: Size = max_dead_ends) -> List<Text> {
  world = read_world(sketch.source())
  exploration = explore.explore(world)
  regions = Regions(world, exploration)
  world.area_ids().map(area => {
    words_of(Search.each_pit(limit).way_back(world, exploration, regions, area) else return "")
  })
}

test "a way back is promised exactly when one player can walk there and back" (seed: u64) {
  sketch = if each(true, false) { random_pits(seed) } else { random_sketch(seed) }
  expect notes_from_each_pit(sketch) == check_ways_back(sketch)
}

test "both searches match the model in a fixed set of worlds, which has every kind of way back" {
  set_time_limit(120s)
  sketches = List.filled_by(100, seed => random_pits(u64(seed)))
  notes = sketches.flat_map(sketch => check_ways_back(sketch))
  expect sketches.flat_map(sketch => notes_from_each_pit(sketch)) == notes
  expect notes.has("no way back") and notes.has("no way back if entered this early")
  expect notes.has("way back opens in wave 2") and notes.has("way back opens in wave 4")
}

test "with ten abilities, no way back is in doubt, whatever the order of the lines" (seed: u64) {
  set_time_limit(120s)
  _ = check_ways_back(random_hub(seed))
}

// Few random hubs have thousands of trips, so these are tried every time.
test "no way back is in doubt in a fixed set of hubs with ten abilities" {
  set_time_limit(120s)
  for seed in 70..105 { _ = check_ways_back(random_hub(u64(seed))) }
}

// When a search gives up

test "less effort changes no answer, and ten abilities always get one" (seed: u64) {
  for sketch in [random_hub(seed), random_lift(seed), random_sketch(seed)] {
    world = read_world(sketch.source())
    exploration = explore.explore(world)
    regions = Regions(world, exploration)
    pits = pits_by_wave(world, exploration, regions)
    usual = trips.first_waves(world, exploration, regions, pits)
    expect usual is not none
    for effort in [0, 500, 2000] {
      hurried = trips.first_waves(world, exploration, regions, pits, effort)
      expect hurried == usual or (hurried is none and world.abilities().size > 10)
    }
  }
}

type Waves = Int where 0 <= it <= 12

test "whichever waves are given up on, \"in\" is the first and \"by\" is no sooner" (
  shut: Waves,
  open: Waves,
  doubts: u32,
) {
  (first, last) = (2 + shut, 2 + shut + open)
  outcomes: List<Outcome> = List.filled_by(last + 1, wave => {
    if wave < last and (doubts >> wave) & 1 == 1 {
      :undecided
    } else if wave < first {
      :trapped
    } else {
      :escapes
    }
  })

  match narrow_down(1, last, wave => outcomes[wave]) {
    :opens_in(wave) => expect wave == first
    :opens_by(wave) => expect outcomes[wave] is :escapes and outcomes[2..=first].has(:undecided)
    else => panic("she can get back")
  }
}

// However soon the search gives up, a note is the model's, or else it owns up to its doubt.
fn check_doubts(sketch: Sketch) -> List<Text> {
  truths = sketch.areas.map(area => sketch.way_back(area))
  [1, 2, 3].flat_map(limit => {
    notes = notes_from_each_pit(sketch, Size(limit))
    for at, note in notes {
      if note.strip_prefix("way back opens by wave ")?.to_int() is some(latest) {
        expect truths[at].strip_prefix("way back opens in wave ")?.to_int() is some(first)
          and first <= latest
      } else if note != "may have no way back" {
        expect note == truths[at]
      }
    }

    notes
  })
}

test "a way back that opens in a wave opens in no earlier one, if the search gives up" (seed: u64) {
  _ = check_doubts(random_lift(seed))
}

test "a search that gives up says so in a fixed set of worlds, which has both kinds of doubt" {
  set_time_limit(120s)
  notes = List.filled_by(100, seed => check_doubts(random_lift(u64(seed)))).flat_map(it => it)
  expect notes.has("may have no way back") and notes.has("way back opens by wave 6")
}

// What the command says

// What an area's box says in its notes.
fn notes_of(picture: Str, area: Str) -> Text {
  box = drawing.read(picture).boxes.first_where(box => not box.is_gate and box.title() == area)
  box?.says("note") else panic("{area} has a box")
}

test "a drop with no way back gets a warning, and the chart is still drawn" with scenarios {
  with_tool(() => {
    expect run_command("-o new.svg", input: "{tiny}area Deep Pit\ndrop B -> Deep Pit")
      == CommandResult {
        stderr: "keys-and-gates: warning: entering Deep Pit in wave 2 leaves no way back\n",
      }

    expect read_file("new.svg") is some(picture) and picture.contains(">no way back<")
  })
}

test "a trap's warning names every area in its box" with scenarios {
  input = """
    start Hall
    area Hall: Lamp
    area Cave
    area Bog
    area Mire: Pearl
    gate Dark: Hall <-> Cave needs Lamp
    drop Cave -> Bog
    path Bog <-> Mire
    """

  with_tool(() => {
    expect run_command("--out chart.svg", input: input) == CommandResult {
      stderr: "keys-and-gates: warning: entering Bog, Mire in wave 2 leaves no way back\n",
    }

    expect read_file("chart.svg") is some(picture)
      and notes_of(picture, "Bog, Mire") == "no way back"
  })
}

test "there's a warning for each of the model's traps, and no other" (seed: u64) with scenarios {
  sketch = random_sketch(seed)
  waves = sketch.waves()
  warnings = sketch.boxes()
    .filter(areas => sketch.way_back(areas[0]).starts_with("no way back"))
    .map(areas => "entering {areas.join(", ")} in wave {waves[areas[0]]} leaves no way back")
  stderr = warnings.map(warning => "keys-and-gates: warning: {warning}\n").join("")
  with_tool(() => {
    expect run_command("-o new.svg", input: sketch.source()) == CommandResult { stderr }
  })
}

test "a hub isn't red for having many pits that she can climb out of" with scenarios {
  with_tool(() => {
    chart = run_command("", input: hub_with_pits(7))
    expect notes_of(chart.stdout, "Hub") == "way back opens in wave 2"
    expect notes_of(chart.stdout, "Right") == "no way back if entered this early"
    expect chart.stderr == "keys-and-gates: warning: entering Right in wave 1 leaves no way back\n"
    expect chart.exit_code == 0
  })
}

test "a pit with too many routes to try gets a warning that says it may be a trap" with scenarios {
  set_time_limit(120s)
  with_tool(() => {
    expect run_command("", input: forks(3)).stderr.contains("A3 in wave 1 leaves no way back")
    expect run_command("", input: forks(10)).stderr.contains("A10 in wave 1 leaves no way back")
    many = run_command("", input: forks(20))
    expect many.stderr.contains("A20 in wave 1 may leave no way back")
    expect many.stdout.contains(">may have no way back<") and not many.stdout.contains("back opens")
  })
}

test "a way back isn't given too late as if it were certain" with scenarios {
  set_time_limit(120s)
  (count, note) = each((10, "way back opens in wave 2"), (20, "way back opens by wave 3"))
  with_tool(() => {
    chart = run_command("", input: climb_and_lift(count))
    expect notes_of(chart.stdout, "A0") == note
    expect chart.exit_code == 0 and chart.stderr == ""
    expect drawing.read(chart.stdout).boxes.all(box => box.outline != colors.danger)
  })
}
