// The rules that a designer relies on, said of the cards and where they're placed. They're judged
// against the world itself, by the definitions in reach.stet, and not against the analysis.

part proofs/rules

import ./captions { marks_bypass }
import ./card { Card, times_shown }
import ./chart { Chart, Row, Subject }
import ./gates { is_bypassable, is_passable }
import ./layout { Layout }
import ./progression { Progression }
import ./reach { is_findable, key_sets_of }
import ./world { FindId, GateId, World }

spec fn showings(card: Card, world: World, find: FindId) -> Int {
  if Int(find) < world.finds.size { times_shown(card.rows, world.finds[find].name) } else { 0 }
}

// Each find is shown once in the whole chart.
pub spec fn shows_finds_once(world: World, shown: Chart) -> Bool {
  every find: FindId {
    if Int(find) < world.finds.size {
      shown.nodes.sum(node => showings(node.card, world, find))
          + shown.unreachable.sum(apart => showings(apart.card, world, find))
        == 1
    }
  }
}

// A find is in the row of the earliest wave that can reach it, or is set apart if none can.
pub spec fn shows_finds_earliest(world: World, shown: Chart) -> Bool {
  every find: FindId {
    (every node in shown.nodes {
      if showings(node.card, world, find) > 0 {
        any row in shown.rows {
          row.holds(node)
            and row.kind is :finds
            and every wave: Int { is_findable(world, none, find, wave) == (wave >= row.wave) }
        }
      }
    })
      and every apart in shown.unreachable {
        if showings(apart.card, world, find) > 0 {
          every wave: Int { not is_findable(world, none, find, wave) }
        }
      }
  }
}

// Each gate has one card, in the row of the first wave that can pass it, or set apart if none can.
pub spec fn shows_gates_once(world: World, shown: Chart) -> Bool {
  every id: GateId {
    if Int(id) < world.gates.size {
      shown.nodes.count(node => node.subject == :gate(id))
            + shown.unreachable.count(apart => apart.subject == :gate(id))
          == 1
        and (every node in shown.nodes {
          if node.subject == :gate(id) {
            any row in shown.rows {
              row.holds(node) and row.kind is :gates and every wave: Int {
                if wave >= 1 {
                  is_passable(world, world.gates[id], wave) == (wave >= row.wave)
                }
              }
            }
          }
        })
        and every apart in shown.unreachable {
          if apart.subject == :gate(id) {
            every wave: Int {
              if wave >= 1 { not is_passable(world, world.gates[id], wave) }
            }
          }
        }
    }
  }
}

// A gate is marked as bypassable only if both of its sides can be reached with it removed.
pub spec fn marks_true_bypasses(world: World, shown: Chart) -> Bool {
  (every node in shown.nodes {
    if node.subject is :gate(id) { marks_bypass(node.card, is_bypassable(world, id)) }
  })
    and every apart in shown.unreachable {
      if apart.subject is :gate(id) { marks_bypass(apart.card, is_bypassable(world, id)) }
    }
}

// The find is on a card whose bottom edge is above this height.
spec fn is_above(world: World, shown: Chart, placed: Layout, find: FindId, y: Int) -> Bool {
  any at, node in shown.nodes {
    showings(node.card, world, find) > 0
      and at < placed.corners.size
      and placed.corners[at].y + node.card.height() < y
  }
}

// A gate's card is below a whole set of its keys, and below all that's found before it opens.
pub spec fn hangs_gates_below_keys(world: World, shown: Chart, placed: Layout) -> Bool {
  placed.corners.size == shown.nodes.size and every at, node in shown.nodes {
    if node.subject is :gate(id) {
      (any keys in key_sets_of(world, id) {
        every key in keys { is_above(world, shown, placed, key, placed.corners[at].y) }
      })
        and every row in shown.rows {
          every find: FindId {
            if row.holds(node) and row.wave > 1 and is_findable(world, none, find, row.wave - 1) {
              is_above(world, shown, placed, find, placed.corners[at].y)
            }
          }
        }
    }
  }
}

pub proof fn follow_from_analysis(
  world: World,
  progression: Progression,
  shown: Chart,
  placed: Layout,
) {
  require world.has_distinct_finds(), progression.is_true_of(world)
  require shown.shows(world, progression), shown.is_stacked_by(placed)
  claim shows_finds_once(world, shown)
  claim shows_finds_earliest(world, shown)
  claim shows_gates_once(world, shown)
  claim marks_true_bypasses(world, shown)
  claim hangs_gates_below_keys(world, shown, placed)

  finds_are_once(world, progression, shown)
  finds_are_earliest(world, progression, shown)
  gates_are_once(world, progression, shown)
  gates_are_below_keys(world, progression, shown, placed)
}
