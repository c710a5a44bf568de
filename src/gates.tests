import ./model { random_sketch }
import ./parse { read_world }

fn open_gate(source: Str, at: Size) -> Opening? {
  world = read_world(source)
  opening(world, explore.explore(world), world.gates[at])
}

// Area n is reached in wave n + 1 and holds find n. The gate that a test adds is number 3.
const corridor = """
  start A0
  area A0: K0
  area A1: K1
  area A2: K2
  area A3: K3
  area Side
  area Lost: Never
  gate G0: A0 <-> A1 needs K0
  gate G1: A1 <-> A2 needs K1
  gate G2: A2 <-> A3 needs K2
  """

test "a gate opens with the key set that's complete first" {
  expect open_gate("{corridor}\ngate G: A0 <-> Side needs K3 | K0 + K1 | Never", 3)
    == Opening { wave: 3, near: AreaId(0), far: AreaId(4), key_sets: [[FindId(0), FindId(1)]] }
}

test "a gate doesn't open before it's reached, from whichever side" {
  expect open_gate("{corridor}\ngate G: Side <-> A3 needs K0 | K1", 3)
    == Opening { wave: 4, near: AreaId(3), far: AreaId(4), key_sets: [[FindId(0)], [FindId(1)]] }
}

expect open_gate("{corridor}\ngate G: Side -> A0 needs K0", 3) is none
expect open_gate("{corridor}\ngate G: A0 <-> Side needs K0 + Never", 3) is none

fn is_long_return(gate: Str) -> Bool {
  world = read_world("{corridor}\ngate G: {gate}")
  exploration = explore.explore(world)
  opening(world, exploration, world.gates[3]) is some(opened) and opened.is_long_return(exploration)
}

test "a return is long after three waves, if it leads somewhere new" {
  expect is_long_return("A0 <-> Side needs K2")
  expect not is_long_return("A0 <-> Side needs K1")
  expect not is_long_return("A1 <-> Side needs K2")
  expect not is_long_return("A0 <-> A3 needs K3")
}

test "a gate opens in the first wave that the model can pass it" (seed: u64) {
  sketch = random_sketch(seed)
  for at, gate in sketch.gates() {
    expect open_gate(sketch.source(), at)?.wave == sketch.opening_wave(gate)
  }
}

fn bypass_of(source: Str, at: Size) -> Visit? {
  world = read_world(source)
  bypass(world, explore.explore(world), GateId(at))
}

test "a drop gets around a gate only if it falls toward the far side" {
  world = "start A\narea A: Key\narea B\ngate G: B <-> A needs Key"
  expect bypass_of(world, 0) is none
  expect bypass_of("{world}\ndrop B -> A", 0) is none
  expect bypass_of("{world}\ndrop A -> B", 0) is some(Visit { wave: 1, gate: none, .. })
}

test "a way around doesn't count if its key is behind the gate" {
  world = """
    start A
    area A: Key
    area B: Bomb
    gate Door: A <-> B needs Key
    gate Wall: A <-> B needs Bomb
    """

  expect bypass_of(world, 0) is none
  expect bypass_of(world, 1)?.gate == GateId(0)
}

test "a way around counts even if it opens later" {
  expect bypass_of("{corridor}\ngate G: A0 <-> Side needs K0\npath A3 <-> Side", 3)?.wave == 4
}

test "a gate is bypassable if the model reaches both sides without it" (seed: u64) {
  sketch = random_sketch(seed)
  for at, gate in sketch.gates() {
    reached = sketch.without(gate).waves()
    expect (bypass_of(sketch.source(), at) is not none)
      == (reached.has(gate.from) and reached.has(gate.to))
  }
}
