// What --list prints: the chart's waves, as text. It needs no boxes, ways back or walks, so it
// doesn't wait for the whole analysis.

import ./explore { Exploration }
import ./gates { is_bypassable, is_passable }
import ./places
import ./reach { finds_of, is_findable, is_reachable }
import ./world { AreaId, FindId, GateId, World, name_order }

data GateLine { id: GateId, wave: Int?, is_bypassable: Bool }
data AreaLine { id: AreaId, wave: Int?, finds: List<FindId> }

// The section for what's unreachable has no wave.
data Section { wave: Int?, gates: List<GateLine>, areas: List<AreaLine> }

// What's unreachable comes by no wave.
spec fn comes_by(own: Int?, wave: Int) -> Bool { own is some(first) and first <= wave }

// A gate is in the first wave that can pass it, and is marked just if it's bypassable. These are
// the terms in which rules.stet judges the picture, so the two agree.
spec fn GateLine.is_true_of(self, world: World) -> Bool {
  Int(@id) < world.gates.size and @is_bypassable == is_bypassable(world, @id) and every wave: Int {
    if wave >= 1 {
      comes_by(@wave, wave) == is_passable(world, world.gates[@id], wave)
    }
  }
}

// An area is in the first wave that can reach it. It holds each of its finds, and no earlier wave
// can reach one.
spec fn AreaLine.is_true_of(self, world: World) -> Bool {
  (every wave: Int {
    comes_by(@wave, wave) == is_reachable(world, none, @id, wave)
  })
    and every find in @finds {
      finds_of(world, @id).has(find) and every wave: Int {
        comes_by(@wave, wave) == is_findable(world, none, find, wave)
      }
    }
}

spec fn Section.is_true_of(self, world: World) -> Bool {
  (every line in @gates { line.wave == @wave and line.is_true_of(world) })
    and every line in @areas { line.wave == @wave and line.is_true_of(world) }
}

spec fn leaves_nothing_out(world: World, listed: [Section]) -> Bool {
  (every id: GateId {
    if Int(id) < world.gates.size {
      any section in listed {
        any line in section.gates { line.id == id }
      }
    }
  })
    and every id: AreaId {
      if Int(id) < world.areas.size {
        any section in listed {
          any line in section.areas { line.id == id }
        }
      }
    }
}

fn gate_line(world: World, exploration: Exploration, id: GateId) -> GateLine {
  proved require exploration.is_exact(world, none), exploration.needs_no_unused_gate(world)
  claim result.id == id, result.is_true_of(world)

  GateLine {
    id,
    wave: gates.opening(world, exploration, world.gates[id])?.wave,
    is_bypassable: gates.has_bypass(world, exploration, id),
  }
}

// A find that several areas hold is listed once, in the area whose box shows it in the picture.
fn area_line(world: World, exploration: Exploration, id: AreaId) -> AreaLine {
  proved require exploration.is_exact(world, none), exploration.has_right_pickups(world)
  claim result.id == id, result.is_true_of(world)

  AreaLine {
    id,
    wave: exploration.visits[id]?.wave,
    finds: world.areas[id].finds.filter(find => places.home_of(world, exploration, find) == id),
  }
}

// The waves in order, and then what's unreachable, if anything is.
fn group(gate_lines: [GateLine], area_lines: [AreaLine]) -> List<Section> {
  claim every section in result {
    (every line in section.gates { line.wave == section.wave and gate_lines.has(line) })
      and every line in section.areas { line.wave == section.wave and area_lines.has(line) }
  }

  claim every line in gate_lines {
    any section in result { section.gates.has(line) }
  }

  claim every line in area_lines {
    any section in result { section.areas.has(line) }
  }

  waves = Set.of(gate_lines.map(line => line.wave) + area_lines.map(line => line.wave))
  waves.keys().sorted_by(wave => wave else Int.max_value()).map(wave => Section {
    wave,
    gates: gate_lines.filter(line => line.wave == wave),
    areas: area_lines.filter(line => line.wave == wave),
  })
}

fn sections(world: World) -> List<Section> {
  claim every section in result { section.is_true_of(world) }
  claim leaves_nothing_out(world, result)

  exploration = explore.explore(world)
  gate_lines = world.gate_ids().map(id => gate_line(world, exploration, id))
  area_lines = world.area_ids().map(id => area_line(world, exploration, id))
  group(gate_lines, area_lines)
}

fn GateLine.written(self, world: World) -> Text {
  "  gate {world.gates[@id].name}{if @is_bypassable { " (bypassable)" } else { "" }}\n"
}

fn AreaLine.written(self, world: World) -> Text {
  finds = @finds.map(find => world.finds[find].name).sorted_by(name => name_order(name))
  "  area {world.areas[@id].name}{if finds.is_empty() { "" } else { ": " }}{finds.join(", ")}\n"
}

// The sort is stable, so gates of one name keep the world's order.
fn Section.written(self, world: World) -> Text {
  var text: Text = if @wave is some(wave) { "wave {wave}\n" } else { "unreachable\n" }
  for line in @gates.sorted_by(line => name_order(world.gates[line.id].name)) {
    text.add(line.written(world))
  }

  for line in @areas.sorted_by(line => name_order(world.areas[line.id].name)) {
    text.add(line.written(world))
  }

  text
}

pub fn written(world: World) -> Text {
  sections(world).map(section => section.written(world)).join("")
}
