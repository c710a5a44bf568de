// Finds the softlocks, which are the steps that can leave a player unable to finish.

import ./situations { Situations, name_order }
import ./world { AreaId, World }

// `before` and `after` are her situations around the fatal step, on the best walk that ends with
// it.
pub data Softlock { from: AreaId, to: AreaId, before: Size, after: Size }

// The situation that the best walk to the ending comes to.
pub fn finish(world: World, found: Situations) -> Size? {
  found.all.find_where(situation => world.end == situation.area)
}

// For each situation, those that have an exit to it.
fn entrances(next: [List<u32>]) -> List<List<u32>> {
  var sources = List.filled(next.size, List<u32>())
  for from, targets in next {
    for to in targets { sources[to].push(u32(from)) }
  }

  sources
}

// A flag for each situation, which is set if she can still finish. It searches back from the
// ending.
fn hopeful(world: World, found: Situations) -> List<Bool> {
  sources = entrances(found.next)
  var has_hope = found.all.map(situation => world.end == situation.area), pending = List<Size>()
  for at, is_end in has_hope {
    if is_end { pending.push(at) }
  }

  while pending.pop() is some(to) {
    for from in sources[to] {
      if not has_hope[from] {
        has_hope[from] = true
        pending.push(from)
      }
    }
  }

  has_hope
}

// One for each pair of areas, ordered by the first and then the second.
pub fn find(world: World, found: Situations) -> List<Softlock> {
  has_hope = hopeful(world, found)
  var softlocks = List<Softlock>(), pairs = Set<(AreaId, AreaId)>()
  for before, targets in found.next {
    if not has_hope[before] { continue }
    for after in targets {
      if has_hope[after] { continue }
      (from, to) = (found.all[before].area, found.all[after].area)
      if pairs.add((from, to)) { softlocks.push(Softlock { from, to, before, after }) }
    }
  }

  softlocks.sorted_by(softlock => {
    (name_order(world.areas[softlock.from].name), name_order(world.areas[softlock.to].name))
  })
}

// The best walk whose last step is the fatal one.
pub fn Softlock.walk(self, found: Situations) -> List<AreaId> { found.walk_to(@before) + [@to] }

// What the chart says of a world's ending. It's unchecked if there are too many situations.
pub type Verdict = finishable(List<Softlock>) | unfinishable | unchecked

pub fn judge(world: World) -> Verdict {
  found = situations.search(world) else return :unchecked
  if finish(world, found) is none { :unfinishable } else { :finishable(find(world, found)) }
}
