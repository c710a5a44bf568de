// A slow model of one player's walks, which shares no code with the program.

import random
import ./model { Link, Sketch, random_pits, random_sketch }

// A random world with an ending. Some names are in lowercase, to show how names are ordered.
pub fn random_game(seed: u64) -> Sketch {
  var rng = random.new(seed)
  sketch = if rng.below(2) == 0 { random_sketch(seed) } else { random_pits(seed) }
  areas = sketch.areas.map(area => recased(area))
  ends = areas.filter(area => area != sketch.start)
  Sketch {
    start: sketch.start,
    end: ends[rng.below(ends.size)],
    areas,
    finds: sketch.finds.map(((area, find)) => (recased(area), recased(find))),
    links: sketch.links.map(link => Link {
      ..link,
      from: recased(link.from),
      to: recased(link.to),
      key_sets: link.key_sets.map(keys => keys.map(key => recased(key))),
    }),
  }
}

fn recased(name: Str) -> Text {
  if name.ends_with("1") or name.ends_with("4") { name.lower_ascii() } else { name }
}

pub fn in_order(names: [Text]) -> List<Text> {
  Set.of(names).keys().sorted_by(name => name.lower_ascii())
}

// The areas that she has been in, from the start.
pub data Walk { areas: List<Text> }

pub fn Walk.area(self) -> Text { @areas[@areas.size - 1] }

pub fn Walk.holding(self, game: Sketch) -> List<Text> {
  abilities = game.abilities()
  finds = @areas.flat_map(area => game.finds_in(area))
  in_order(finds.filter(find => abilities.has(find)))
}

// The better of two walks has the lower rank.
pub fn Walk.rank(self) -> (Int, List<Text>) {
  (@areas.size, @areas.map(area => area.lower_ascii()))
}

// Every walk that's one step longer.
pub fn Walk.steps(self, game: Sketch) -> List<Walk> {
  (here, held) = (@area(), Set.of(@holding(game)))
  if game.end == here { return [] }
  game.links
    .filter(link => link.entrances().has(here) and link.is_open(held))
    .map(link => Walk { areas: @areas + [if link.from == here { link.to } else { link.from }] })
}

// Of the walks that begin with this one, the best to each situation, from the best to the worst.
pub fn Walk.best_sequels(self, game: Sketch) -> List<Walk> {
  var best = List<Walk>(), seen = Set<(Text, List<Text>)>(), longest: List<Walk> = [self]
  while not longest.is_empty() {
    var longer = List<Walk>()
    for walk in longest.sorted_by(walk => walk.rank()) {
      if not seen.add((walk.area(), walk.holding(game))) { continue }
      best.push(walk)
      longer.append(walk.steps(game))
    }

    longest = longer
  }

  best
}

pub fn best_walks(game: Sketch) -> List<Walk> { Walk { areas: [game.start] }.best_sequels(game) }

// The best way to go on from this walk to the ending.
pub fn Walk.finished(self, game: Sketch) -> Walk? {
  @best_sequels(game).first_where(walk => game.end == walk.area())
}

pub fn finish(game: Sketch) -> Walk? { Walk { areas: [game.start] }.finished(game) }

pub fn Walk.last_step(self) -> (Text, Text) { (@areas[@areas.size - 2], @area()) }

// The best walk that ends with each softlock, ordered by the softlock's areas.
pub fn fatal_walks(game: Sketch) -> List<Walk> {
  fatal = best_walks(game)
    .filter(walk => walk.finished(game) is not none)
    .flat_map(walk => walk.steps(game))
    .filter(walk => walk.finished(game) is none)
  var best = List<Walk>()
  for from in in_order(game.areas) {
    for to in in_order(game.areas) {
      ending_so = fatal.filter(walk => walk.last_step() == (from, to))
      if ending_so.min_by(walk => walk.rank()) is some(walk) { best.push(walk) }
    }
  }

  best
}

// Takes each ability out of the world in turn, and tries to finish.
pub fn required(game: Sketch) -> List<Text> {
  in_order(game.abilities().keys()).filter(ability => {
    finish(Sketch { ..game, finds: game.finds.filter(find => find.1 != ability) }) is none
  })
}

// The whole report, as README.md describes it.
pub fn report(game: Sketch) -> Text {
  entered = best_walks(game).map(walk => walk.area())
  never_entered = in_order(game.areas).filter(area => not entered.has(area)).join(", ")
  best =
    finish(game) else return written([("finish", "impossible"), ("never entered", never_entered)])
  needed = required(game)
  var lines: List<(Text, Text)> = [
    ("finish", best.areas.join(" -> ")),
    ("required", needed.join(", ")),
    ("optional", in_order(game.abilities().difference(Set.of(needed)).keys()).join(", ")),
    ("never entered", never_entered),
  ]

  for walk in fatal_walks(game) {
    lines.push(("softlock", "{walk.last_step().0} -> {walk.area()}"))
    lines.push(("  walk", walk.areas.join(" -> ")))
    lines.push(("  holding", walk.holding(game).join(", ")))
  }

  written(lines)
}

fn written(lines: [(Text, Text)]) -> Text {
  lines.filter(line => not line.1.is_empty()).map(((label, list)) => "{label}: {list}\n").join("")
}
