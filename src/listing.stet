// What --list prints: the chart's waves, as text. It needs no boxes, ways back or walks, so it
// doesn't wait for the whole analysis.

import ./explore { Exploration }
import ./gates
import ./places
import ./situations { name_order }
import ./world { AreaId, FindId, GateId, World }

data GateLine { id: GateId, wave: Int?, is_bypassable: Bool }
data AreaLine { id: AreaId, wave: Int?, finds: List<FindId> }

// The section for what's unreachable has no wave.
data Section { wave: Int?, gates: List<GateLine>, areas: List<AreaLine> }

fn gate_line(world: World, exploration: Exploration, id: GateId) -> GateLine {
  proved require exploration.is_exact(world, none), exploration.needs_no_unused_gate(world)

  GateLine {
    id,
    wave: gates.opening(world, exploration, world.gates[id])?.wave,
    is_bypassable: gates.has_bypass(world, exploration, id),
  }
}

// A find that several areas hold is listed once, in the area whose box shows it in the picture.
fn area_line(world: World, exploration: Exploration, id: AreaId) -> AreaLine {
  proved require exploration.has_right_pickups(world)

  AreaLine {
    id,
    wave: exploration.visits[id]?.wave,
    finds: world.areas[id].finds.filter(find => places.home_of(world, exploration, find) == id),
  }
}

fn sections(world: World) -> List<Section> {
  exploration = explore.explore(world)
  gate_lines = world.gate_ids().map(id => gate_line(world, exploration, id))
  area_lines = world.area_ids().map(id => area_line(world, exploration, id))
  last = max(
    gate_lines.filter_map(line => line.wave).max() else 1,
    area_lines.filter_map(line => line.wave).max() else 1,
  )

  List.filled_by(last + 1, at => {
    wave: Int? = if at < last { at + 1 } else { none }
    Section {
      wave,
      gates: gate_lines.filter(line => line.wave == wave),
      areas: area_lines.filter(line => line.wave == wave),
    }
  })
}

fn GateLine.written(self, world: World) -> Text {
  "  gate {world.gates[@id].name}{if @is_bypassable { " (bypassable)" } else { "" }}\n"
}

fn AreaLine.written(self, world: World) -> Text {
  finds = @finds.map(find => world.finds[find].name).sorted_by(name => name_order(name))
  "  area {world.areas[@id].name}{if finds.is_empty() { "" } else { ": " }}{finds.join(", ")}\n"
}

// An empty section is left out. The sort is stable, so gates of one name keep the world's order.
fn Section.written(self, world: World) -> Text {
  if @gates.is_empty() and @areas.is_empty() { return "" }
  var text: Text = if @wave is some(wave) { "wave {wave}\n" } else { "unreachable\n" }
  for line in @gates.sorted_by(line => name_order(world.gates[line.id].name)) {
    text.add(line.written(world))
  }

  for line in @areas.sorted_by(line => name_order(world.areas[line.id].name)) {
    text.add(line.written(world))
  }

  text
}

pub fn written(world: World) -> Text {
  sections(world).map(section => section.written(world)).join("")
}
