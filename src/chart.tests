import ./model { random_sketch }
import ./parse { read_world }

fn chart_of(source: Str) -> Chart {
  world = read_world(source)
  compose(world, progression.analyze(world))
}

fn place(at: Size) -> Subject { :place(PlaceId(at)) }
fn gate(at: Size) -> Subject { :gate(GateId(at)) }

test "gates hang beneath their keys and the gates in front of them" {
  chart = chart_of("""
    start A
    area A: Dash
    area B
    area C: Bomb
    area Pit
    gate Inner: B <-> C needs Dash
    gate Outer: A <-> B needs Dash
    gate Shortcut: C <-> A needs Bomb
    drop C -> Pit
    """)

  expect chart.rows.map(row => (row.wave, row.kind))
    == [(1, RowKind.finds), (2, RowKind.gates), (2, RowKind.finds), (3, RowKind.gates)]
  expect chart.nodes.map(node => node.subject)
    == [place(0), gate(0), gate(1), place(1), place(2), place(3), gate(2)]
  expect chart.nodes.map(node => node.layer) == [0, 2, 1, 3, 3, 4, 5]
  expect chart.lines == [
    Line { kind: :key(FindId(0)), source: place(0), targets: [gate(0), gate(1)] },
    Line { kind: :passage, source: gate(1), targets: [gate(0), place(1)] },
    Line { kind: :passage, source: gate(0), targets: [place(2)] },
    Line { kind: :key(FindId(1)), source: place(2), targets: [gate(2)] },
    Line { kind: :drop, source: place(2), targets: [place(3)] },
  ]
}

test "a long return joins a gate to the place where it was first seen" {
  chart = chart_of("""
    start A
    area A: First
    area B: Second
    area C: Third
    area Vault
    gate One: A <-> B needs First
    gate Two: A <-> C needs Second
    gate Three: Vault <-> A needs Third
    """)

  expect chart.lines.filter(line => line.kind is :long_return)
    == [Line { kind: :long_return, source: place(0), targets: [gate(2)] }]
  expect chart.nodes
      .filter(node => node.shows([:note], "long return to wave 1"))
      .map(node => node.subject)
    == [gate(2)]
}

fn Node.shows(self, styles: [card.Style], name: Str) -> Bool {
  @card.rows.any(row => row.any(label => styles.has(label.style) and label.text == name))
}

test "each gate is drawn below every key set that the model opens it with" (seed: u64) {
  sketch = random_sketch(seed)
  chart = chart_of(sketch.source())
  corners = chart.lay_out().corners
  for at, node in chart.nodes {
    :gate(id) = node.subject else continue
    row = chart.rows.first_where(row => node.layer <= row.last_layer) else panic("it has a row")
    held = sketch.held_in(row.wave)
    used = sketch.gates()[Int(id)].key_sets.filter(keys => keys.all(key => held.has(key)))
    expect not used.is_empty()
    for key in used.flat_map(keys => keys) {
      home = chart.nodes.find_where(other => other.shows([:ability], key)) else panic("it's drawn")
      expect corners[home].y + chart.nodes[home].card.height() < corners[at].y
      expect chart.lines.any(
        line => line.source == chart.nodes[home].subject and line.targets.has(node.subject)
      )
    }
  }
}

test "rows alternate, and a line leads to everything but the start" (seed: u64) {
  chart = chart_of(random_sketch(seed).source())
  for at, row in chart.rows { expect (row.kind is :finds) == (at % 2 == 0) }
  expect chart.nodes.count(node => not chart.lines.any(line => line.targets.has(node.subject))) == 1
}
