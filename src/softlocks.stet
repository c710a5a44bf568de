// Finds the softlocks, which are the steps that can leave a player unable to finish.

part proofs/softlocks

import ./situations { Situation, Situations }
import ./walks {
  AnyWalk, Steps, can_finish, can_finish_within, can_step, has_finished, is_fatal, is_walk,
}
import ./world { AreaId, World, name_order }

// `before` and `after` are her situations around the fatal step, on the best walk that ends with
// it.
pub data Softlock { from: AreaId, to: AreaId, before: Size, after: Size }

// The situation that the best walk to the ending comes to.
pub fn finish(world: World, found: Situations) -> Size? {
  proved require found.are_exact(world)
  claim if result is some(at) {
    at < found.all.size and world.end == found.all[at].area
  } else {
    not can_finish(world, [world.start])
  }

  prove every steps: Steps {
    if can_finish_within(world, [world.start], steps.count) {
      any situation in found.all { world.end == situation.area }
    }
  } by {
    ending_is_listed(world, found, [world.start], steps.count)
  }

  found.all.find_where(situation => world.end == situation.area)
}

// For each situation, those that have an exit to it.
fn entrances(next: [List<u32>]) -> List<List<u32>> {
  claim are_reversed(next, result)

  var sources = List.filled(next.size, List<u32>())
  for from, targets in next {
    for at, target in targets {
      invariant sources.size == next.size and every to: u32, source: u32 {
        if to < sources.size {
          sources[to].has(source)
            == ((source < from and next[source].has(to))
              or (source == from and targets[..at].has(to)))
        }
      }

      sources[target].push(u32(from))
    }
  }

  sources
}

// A flag for each situation, which is set if she can still finish. It searches back from the
// ending.
fn hopeful(world: World, found: Situations) -> List<Bool> {
  proved require found.are_exact(world)
  claim are_right(world, found, result)

  prove every situation in found.all {
    if world.end == situation.area { is_hopeful(world, situation) }
  }

  sources = entrances(found.next)
  var has_hope = found.all.map(situation => world.end == situation.area), pending = List<Size>()
  for at, is_end in has_hope {
    invariant every done in 0..has_hope.size { pending.has(done) == (done < at and has_hope[done]) }

    if is_end { pending.push(at) }
  }

  while pending.pop() is some(to) {
    invariant every waiting in pending { waiting < has_hope.size and has_hope[waiting] }
    invariant every done in 0..has_hope.size {
      is_spread(sources, has_hope, done) or pending.has(done)
    }

    for at, from in sources[to] {
      invariant are_sound(world, found, has_hope), has_hope[to]
      invariant every done in 0..has_hope.size {
        is_spread(sources, has_hope, done) or pending.has(done) or done == to
      }

      invariant every source in sources[to][..at] { source < has_hope.size and has_hope[source] }

      if not has_hope[from] {
        proof hope_spreads_back(world, found, from, u32(to))
        has_hope[from] = true
        pending.push(from)
      }
    }
  }

  proof flags_are_right(world, found, has_hope)
  has_hope
}

// One for each pair of areas, ordered by the first and then the second.
pub fn find(world: World, found: Situations) -> List<Softlock> {
  proved require found.are_exact(world)
  claim every softlock in result { softlock.is_real(world, found) }
  claim are_all(world, result)

  has_hope = hopeful(world, found)
  var softlocks = List<Softlock>(), pairs = Set<(AreaId, AreaId)>()
  for before, targets in found.next {
    invariant every pair in pairs { has_pair(softlocks, pair.0, pair.1) }

    if not has_hope[before] { continue }
    for at, after in targets {
      invariant every softlock in softlocks { softlock.is_real(world, found) }
      invariant every done in 0..before {
        list_losses(softlocks, found, has_hope, done, found.next[done])
      }

      invariant list_losses(softlocks, found, has_hope, before, targets[..at])

      if has_hope[after] { continue }
      (from, to) = (found.all[before].area, found.all[after].area)
      proof loss_is_real(world, found, has_hope, Softlock { from, to, before, after }, after)
      if pairs.add((from, to)) { softlocks.push(Softlock { from, to, before, after }) }
    }
  }

  proof no_loss_is_missed(world, found, has_hope, softlocks)
  softlocks.sorted_by(softlock => {
    (name_order(world.areas[softlock.from].name), name_order(world.areas[softlock.to].name))
  })
}

// The best walk whose last step is the fatal one.
pub fn Softlock.walk(self, world: World, found: Situations) -> List<AreaId> {
  proved require found.are_exact(world), @is_real(world, found)
  claim is_fatal(world, result), result[result.size - 2] == @from, result[result.size - 1] == @to

  found.walk_to(world, @before) + [@to]
}

// What the chart says of a world's ending. It's unchecked if there are too many situations.
pub type Verdict = no_ending | finishable(List<Softlock>) | unfinishable | unchecked

pub fn Verdict.softlocks(self) -> [Softlock] {
  if self is :finishable(found) { found } else { [] }
}

pub fn judge(world: World) -> Verdict {
  if world.end is none { return :no_ending }
  found = situations.search(world) else return :unchecked
  if finish(world, found) is none { :unfinishable } else { :finishable(find(world, found)) }
}
