import ./model { random_sketch }
import ./parse { read_world }

// The way back from the second area, on which both searches have to agree.
fn way_back_in(source: Str) -> WayBack {
  world = read_world(source)
  exploration = explore.explore(world)
  visit = exploration.visits[AreaId(1)] else panic("the second area is reached")
  regions = Regions(world, exploration)
  first_waves = trips.first_waves(world, exploration, regions)
  way_back = regions.way_back(world, exploration, first_waves, AreaId(1), visit.wave)
  expect regions.way_back(world, exploration, none, AreaId(1), visit.wave) == way_back
  way_back
}

const pit = """
  start Top
  area Top: Lamp
  area Pit: Claw
  area Attic: Rope
  drop Top -> Pit
  """

test "the way back from a drop" {
  expect way_back_in(pit) == :missing
  expect way_back_in("{pit}\ndrop Pit -> Attic\ndrop Attic -> Top") == :open
  expect way_back_in("{pit}\ngate Climb: Pit -> Top needs Claw + Lamp") == :opens_in(2)
}

test "a way back is no use if its key can't be fetched from the pit" {
  climb = "gate Climb: Pit -> Top needs Rope"
  expect way_back_in("{pit}\n{climb}\ngate Hatch: Top <-> Attic needs Claw") == :too_early
  expect way_back_in("{pit}\n{climb}\ndrop Top -> Attic") == :too_early
  expect way_back_in("{pit}\n{climb}\npath Top <-> Attic") == :opens_in(2)
}

test "a way back can use an earlier wave's find, even one that isn't on the way there" {
  expect way_back_in("""
    start Top
    area Top: Lamp
    area Pit: Claw
    area Cellar: Rope
    drop Top -> Cellar
    gate Chute: Top -> Pit needs Lamp
    gate Climb: Pit -> Top needs Claw + Rope
    """)
    == :opens_in(3)
}

test "a way back is no use if its key is at the bottom of a deeper pit" {
  source = """
    start Top
    area Top
    area Pit
    area Deep: Claw
    drop Top -> Pit
    drop Pit -> Deep
    gate Climb: Pit -> Top needs Claw
    """

  expect way_back_in(source) == :too_early
  expect way_back_in("{source}\ngate Rungs: Deep -> Pit needs Claw") == :opens_in(2)
}

test "the wave is that of a way back which she can use" {
  expect way_back_in("""
    {pit}
    area Nook: Bomb
    drop Top -> Attic
    gate Climb: Pit -> Top needs Rope
    gate Crack: Pit <-> Nook needs Claw
    gate Wall: Pit -> Top needs Bomb
    """)
    == :opens_in(3)
}

test "a way back is no use if its keys are on different ways into the pit" {
  expect way_back_in("""
    start Top
    area Top
    area Pit
    area Left: Rope
    area Right: Hook
    drop Top -> Left
    drop Top -> Right
    drop Left -> Pit
    drop Right -> Pit
    gate Climb: Pit -> Top needs Rope + Hook
    """)
    == :too_early
}

test "ledges that can be skipped don't count as routes to try" {
  var source = "{pit}\ndrop Top -> Attic\narea L0\ndrop Pit -> L0\n"
  for at in 1..=20 {
    source.add("area L{at}: K{at}\ndrop L{at - 1} -> L{at}\ndrop Pit -> L{at}\n")
  }

  climb = "gate Climb: L20 -> Top needs {List.filled_by(20, at => "K{at + 1}").join(" + ")}"
  expect way_back_in("{source}{climb}") == :opens_in(2)
  expect way_back_in("{source}{climb} + Rope") == :too_early
}

type Waves = Int where 0 <= it <= 12

test "whichever waves are given up on, \"in\" is the first and \"by\" is no sooner" (
  shut: Waves,
  open: Waves,
  doubts: u32,
) {
  (first, last) = (2 + shut, 2 + shut + open)
  outcomes: List<Outcome> = List.filled_by(last + 1, wave => {
    if wave < last and (doubts >> wave) & 1 == 1 {
      :undecided
    } else if wave < first {
      :trapped
    } else {
      :escapes
    }
  })

  match narrow_down(1, last, wave => outcomes[wave]) {
    :opens_in(wave) => expect wave == first
    :opens_by(wave) => expect outcomes[wave] is :escapes and outcomes[2..=first].has(:undecided)
    else => panic("she can get back")
  }
}

test "a gate can be the only way back" {
  world = read_world(
    "{pit}\npath Top <-> Attic\ngate A: Top <-> Pit needs Claw\ngate B: Top <-> Attic needs Claw"
  )
  exploration = explore.explore(world)
  expect side_that_needs(world, exploration, GateId(0)) == AreaId(1)
  expect side_that_needs(world, exploration, GateId(1)) is none
}

test "areas are joined when the model can walk both ways between them" (seed: u64) {
  sketch = random_sketch(seed)
  world = read_world(sketch.source())
  regions = Regions(world, explore.explore(world))
  for wave in 1..=regions.labels_by_wave.size {
    held = sketch.held_in(wave)
    walks = sketch.areas.map(area => sketch.walk(area, held))
    for i, first in sketch.areas {
      for j, second in sketch.areas {
        expect regions.are_joined(AreaId(i), AreaId(j), wave)
          == (walks[i].has(second) and walks[j].has(first))
      }
    }
  }
}
