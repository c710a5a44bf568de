// Puts each card in its row, and says which lines join them. Rows alternate: the finds of the first
// wave, the gates that open in the second, its finds, and so on. A row has several layers if one of
// its gates is behind another, or one of its places drops into another.

part proofs/chart

import graph
import ./captions
import ./card { Card, has_no_finds }
import ./explore { Exploration }
import ./gates { Opening }
import ./layout
import ./places { PlaceId }
import ./progression { Progression }
import ./world { AreaId, FindId, GateId, World }

pub type Subject = place(PlaceId) | gate(GateId)
pub data Node { subject: Subject, layer: Size, card: Card }
pub data SetApart { subject: Subject, card: Card }

pub type RowKind = gates | finds
pub data Row { wave: Int, kind: RowKind, first_layer: Size, last_layer: Size }

pub type LineKind =
  | key(FindId)  // From the place of an ability to the gates that it opens.
  | passage      // From a gate to the places and gates behind it.
  | drop
  | long_return  // From an early place to the gates there that open much later.

pub data Line { kind: LineKind, source: Subject, targets: List<Subject> }

pub data Chart {
  rows: List<Row>,
  nodes: List<Node>,
  lines: List<Line>,
  // The gates that never open, and then the places that are never reached.
  unreachable: List<SetApart>,
  palette: captions.Palette,
}

pub spec fn Subject.is_in(self, progression: Progression) -> Bool {
  match self {
    :place(id) => Int(id) < progression.places.all.size
    :gate(id) => Int(id) < progression.gates.items.size
  }
}

pub spec fn Subject.wave(self, progression: Progression) -> Int? {
  if not @is_in(progression) { return none }
  match self {
    :place(id) => progression.places.all[id].wave
    :gate(id) => progression.gates[id].opening?.wave
  }
}

pub spec fn Subject.row_kind(self) -> RowKind {
  if self is :gate(_) { :gates } else { :finds }
}

pub spec fn Subject.is_shown_by(self, card: Card, world: World, progression: Progression) -> Bool {
  @is_in(progression) and match self {
    :place(id) => captions.shows_finds_of(card, world, progression, id)
    :gate(id) => has_no_finds(card.rows)
      and captions.marks_bypass(card, progression.gates[id].bypass is not none)
  }
}

// The order of rows, in which a wave's gates come before its finds.
pub spec fn rank(wave: Int, kind: RowKind) -> Int { 2 * wave + Int(kind is :finds) }

pub spec fn Row.holds(self, node: Node) -> Bool { @first_layer <= node.layer <= @last_layer }

// Rows go down the chart in order, and don't share a layer.
pub spec fn Chart.has_ordered_rows(self) -> Bool {
  every at, upper in @rows {
    upper.first_layer <= upper.last_layer and every later, lower in @rows {
      if at < later {
        upper.last_layer < lower.first_layer
          and rank(upper.wave, upper.kind) < rank(lower.wave, lower.kind)
      }
    }
  }
}

// Each node has the card of its subject, in the row of its subject's wave.
pub spec fn Chart.has_right_nodes(self, world: World, progression: Progression) -> Bool {
  every node in @nodes {
    node.subject.is_shown_by(node.card, world, progression) and any row in @rows {
      row.holds(node)
        and row.wave == node.subject.wave(progression)
        and row.kind == node.subject.row_kind()
    }
  }
}

// Every place and every gate has one card, which is set apart exactly when it has no wave.
pub spec fn Chart.shows(self, world: World, progression: Progression) -> Bool {
  @has_ordered_rows()
    and @has_right_nodes(world, progression)
    and (every apart in @unreachable { apart.subject.is_shown_by(apart.card, world, progression) })
    and every subject: Subject {
      @nodes.count(node => node.subject == subject) == Int(subject.wave(progression) is not none)
        and @unreachable.count(apart => apart.subject == subject)
          == Int(subject.is_in(progression) and subject.wave(progression) is none)
    }
}

// The targets of each line, by its kind and source.
type Lines = Map<(LineKind, Subject), List<Subject>>

fn connect(edit lines: Lines, kind: LineKind, source: Subject, target: Subject) {
  _ = lines.get_or_insert((kind, source), []).push_unique(target)
}

// The last gate on the way to a gate, if the two open in the same wave.
fn gate_in_front(exploration: Exploration, opening: Opening) -> GateId? {
  var area = opening.near
  while exploration.visits[area] is some(visit) and visit.wave == opening.wave {
    if visit.gate is some(gate) { return gate }
    area = try visit.from
  }

  none
}

fn connect_gate(edit lines: Lines, progression: Progression, id: GateId, opening: Opening) {
  for key in opening.key_sets.flat_map(keys => keys) {
    connect(edit lines, :key(key), :place(progression.places.of_find[key]), :gate(id))
  }

  if gate_in_front(progression.exploration, opening) is some(front) {
    connect(edit lines, :passage, :gate(front), :gate(id))
  }

  if opening.is_long_return(progression.exploration) {
    connect(edit lines, :long_return, :place(progression.places.of_area[opening.near]), :gate(id))
  }

  if opening.leads_onward(progression.exploration) {
    connect(edit lines, :passage, :gate(id), :place(progression.places.of_area[opening.far]))
  }
}

// Only drops within a wave are drawn. Any other leads back to where the player has already been.
fn connect_drops(edit lines: Lines, world: World, progression: Progression) {
  for from in progression.exploration.order {
    upper = progression.places.of_area[from]
    for exit in world.areas[from].exits {
      lower = progression.places.of_area[exit.to]
      is_same_wave = progression.places.all[upper].wave == progression.places.all[lower].wave
      if exit.gate is none and upper != lower and is_same_wave {
        connect(edit lines, :drop, :place(upper), :place(lower))
      }
    }
  }
}

fn find_lines(world: World, progression: Progression) -> List<Line> {
  var lines = Lines()
  for id in world.gate_ids() {
    if progression.gates[id].opening is some(opening) {
      connect_gate(edit lines, progression, id, opening)
    }
  }

  connect_drops(edit lines, world, progression)
  lines.map(((kind, source), targets) => Line { kind, source, targets })
}

// How far down in its row each subject has to be, for every line within the row to run downward.
fn depths(subjects: [Subject], lines: [Line]) -> List<Size> {
  claim result.size == subjects.size

  positions = Map.of_pairs(List.filled_by(subjects.size, at => (subjects[at], at)))
  var below = List.filled(subjects.size, List<Int>())
  for line in lines {
    source = positions.get(line.source) else continue
    below[source].extend(line.targets.filter_map(target => positions.get(target)))
  }

  order = graph.Graph.of_lists(below).reverse_toposort() catch _ {
    panic("places in a loop of drops are merged, and a gate isn't behind itself")
  }

  var found = List.filled(subjects.size, Size(0))
  for upper in reverse order {
    for lower in below[upper] { found[lower] = max(found[lower], found[upper] + 1) }
  }

  found
}

fn subjects_in(progression: Progression, wave: Int?, kind: RowKind) -> List<Subject> {
  claim every subject: Subject {
    result.count_of(subject) == Int(subject.belongs(progression, wave, kind))
  }

  var subjects = List<Subject>()
  match kind {
    :gates => for at, facts in progression.gates.items {
      invariant every subject: Subject {
        subjects.count_of(subject)
          == Int(subject is :gate(id) and Int(id) < at and subject.belongs(progression, wave, kind))
      }

      if facts.opening?.wave == wave { subjects.push(:gate(GateId(at))) }
    }
    :finds => for at, place in progression.places.all {
      invariant every subject: Subject {
        subjects.count_of(subject) == Int(
          subject is :place(id) and Int(id) < at and subject.belongs(progression, wave, kind)
        )
      }

      if place.wave == wave { subjects.push(:place(PlaceId(at))) }
    }
  }

  subjects
}

fn Chart.card_of(self, world: World, progression: Progression, subject: Subject) -> Card {
  claim subject.is_shown_by(result, world, progression)

  match subject {
    :place(id) => captions.place_card(world, progression, @palette, id)
    :gate(id) => captions.gate_card(world, progression, @palette, id)
  }
}

// The first wave has no gates, and the last may have no places, so an empty row is left out.
fn Chart.add_row(edit self, world: World, progression: Progression, wave: Int, kind: RowKind) {
  proved require @is_filled_before(world, progression, rank(wave, kind)), wave >= 1
  claim @is_filled_before(world, progression, rank(wave, kind) + 1)

  subjects = subjects_in(progression, wave, kind)
  offsets = depths(subjects, @lines)
  deepest = offsets.max() else return
  first_layer = if @rows.last() is some(above) { above.last_layer + 1 } else { 0 }
  @rows.push(Row { wave, kind, first_layer, last_layer: first_layer + deepest })
  for at, subject in subjects {
    invariant every other: Subject {
      @nodes.count(node => node.subject == other)
        == (old @nodes).count(node => node.subject == other) + subjects[..at].count_of(other)
    }

    @nodes.push(Node {
      subject,
      layer: first_layer + offsets[at],
      card: @card_of(world, progression, subject),
    })
  }
}

pub fn compose(world: World, progression: Progression) -> Chart {
  proved require progression.is_true_of(world)
  claim result.shows(world, progression)

  var chart = Chart {
    rows: [],
    nodes: [],
    unreachable: [],
    lines: find_lines(world, progression),
    palette: captions.palette(world, progression),
  }

  for wave in 1..progression.waves.size + 1 {
    invariant chart.is_filled_before(world, progression, rank(wave, :gates))

    chart.add_row(world, progression, wave, :gates)
    chart.add_row(world, progression, wave, :finds)
  }

  left_out = subjects_in(progression, none, :gates) + subjects_in(progression, none, :finds)
  chart.unreachable =
    left_out.map(subject => SetApart { subject, card: chart.card_of(world, progression, subject) })
  chart
}

// A card is wholly above those in later layers.
pub spec fn Chart.is_stacked_by(self, placed: layout.Layout) -> Bool {
  placed.corners.size == @nodes.size and every at, upper in @nodes {
    every other, lower in @nodes {
      if upper.layer < lower.layer {
        placed.corners[at].y + upper.card.height() < placed.corners[other].y
      }
    }
  }
}

// The layout's corners are in the order of the nodes, and its routes in the order of the lines.
pub fn Chart.lay_out(self) -> layout.Layout {
  claim @is_stacked_by(result)

  positions = Map.of_pairs(List.filled_by(@nodes.size, at => (@nodes[at].subject, Size(at))))
  blocks = @nodes.map(node => layout.Block {
    layer: node.layer,
    width: node.card.width(),
    height: node.card.height(),
  })

  threads = @lines.map(line => layout.Thread {
    source: positions[line.source],
    targets: line.targets.map(target => positions[target]),
  })

  layout.lay_out(blocks, threads)
}
