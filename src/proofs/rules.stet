// Why a chart that shows a true analysis keeps the rules.

part of rules

spec fn is_faithful(world: World, progression: Progression, shown: Chart) -> Bool {
  world.has_distinct_finds() and progression.is_true_of(world) and shown.shows(world, progression)
}

proof fn find_is_shown_once(world: World, progression: Progression, shown: Chart, find: FindId) {
  require is_faithful(world, progression, shown), Int(find) < world.finds.size
  claim shown.nodes.sum(node => showings(node.card, world, find))
      + shown.unreachable.sum(apart => showings(apart.card, world, find))
    == 1

  // Only the card of the find's own place shows it, and that place has one card.
  home = Subject.place(progression.places.of_find[find])
  prove every node in shown.nodes {
    showings(node.card, world, find) == Int(node.subject == home)
  }

  prove every apart in shown.unreachable {
    showings(apart.card, world, find) == Int(apart.subject == home)
  }
}

proof fn finds_are_once(world: World, progression: Progression, shown: Chart) {
  require is_faithful(world, progression, shown)
  claim shows_finds_once(world, shown)

  prove every find: FindId {
    if Int(find) < world.finds.size {
      shown.nodes.sum(node => showings(node.card, world, find))
          + shown.unreachable.sum(apart => showings(apart.card, world, find))
        == 1
    }
  } by {
    find_is_shown_once(world, progression, shown, find)
  }
}

proof fn finds_are_earliest(world: World, progression: Progression, shown: Chart) {
  require is_faithful(world, progression, shown)
  claim shows_finds_earliest(world, shown)
}

proof fn gates_are_once(world: World, progression: Progression, shown: Chart) {
  require is_faithful(world, progression, shown)
  claim shows_gates_once(world, shown)

  prove every id: GateId {
    if Int(id) < world.gates.size {
      shown.nodes.count(node => node.subject == :gate(id))
          + shown.unreachable.count(apart => apart.subject == :gate(id))
        == 1
    }
  } by {
    subject = Subject.gate(id)
    prove shown.nodes.count(node => node.subject == subject)
      == Int(subject.wave(progression) is not none)
    prove shown.unreachable.count(apart => apart.subject == subject)
      == Int(subject.wave(progression) is none)
  }
}

// A find from an earlier wave is in an earlier row, and so in an earlier layer.
proof fn earlier_find_is_above(
  world: World,
  progression: Progression,
  shown: Chart,
  placed: Layout,
  at: Int,
  row: Row,
  find: FindId,
) {
  require is_faithful(world, progression, shown), shown.is_stacked_by(placed)
  require 0 <= at < shown.nodes.size, shown.rows.has(row), row.holds(shown.nodes[at])
  require progression.exploration.is_found_before(find, row.wave)
  claim is_above(world, shown, placed, find, placed.corners[at].y)

  home = Subject.place(progression.places.of_find[find])
  prove home.wave(progression) is some(wave) and wave < row.wave
}

proof fn gates_are_below_keys(
  world: World,
  progression: Progression,
  shown: Chart,
  placed: Layout,
) {
  require is_faithful(world, progression, shown), shown.is_stacked_by(placed)
  claim hangs_gates_below_keys(world, shown, placed)

  prove every at, node in shown.nodes {
    every row in shown.rows {
      every find: FindId {
        if row.holds(node) and progression.exploration.is_found_before(find, row.wave) {
          is_above(world, shown, placed, find, placed.corners[at].y)
        }
      }
    }
  } by {
    earlier_find_is_above(world, progression, shown, placed, at, row, find)
  }
}
