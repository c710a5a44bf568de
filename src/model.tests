// Random worlds, and a slow model of exploring them that shares no code with the program.

import random

pub data Link {
  name: Text,
  from: Text,
  to: Text,
  is_one_way: Bool,
  key_sets: List<List<Text>>,  // This is empty for a path or a drop.
}

pub data Sketch {
  start: Text,
  end: Text? = none,
  areas: List<Text>,
  finds: List<(Text, Text)>,
  links: List<Link>,
}

// In a deep world most gates need the latest find, for long returns. A steep one has more one-way
// links and some ways back up, for pits and loops.
type Terrain = mixed | deep | steep

// Most links join areas whose numbers are close, which makes for many waves. The areas are listed
// in any order, so the start may not be first.
pub fn random_sketch(seed: u64) -> Sketch {
  var rng = random.new(seed)
  terrain = Terrain.all[rng.below(3)]
  areas = List.filled_by(2 + rng.below(11), at => "A{at}")
  var sketch = Sketch { start: areas[0], areas, finds: [], links: [] }, placed = List<(Int, Text)>()
  for at, area in areas {
    for _ in 0..(if at == 0 or terrain is :deep { 1 } else { 0 }) + rng.below(3) {
      find = "K{if terrain is :deep { placed.size } else { rng.below(12) }}"
      sketch.finds.push((area, find))
      placed.push((at, find))
    }
  }

  for at in 1..areas.size + rng.below(areas.size) {
    to = if at < areas.size { at } else { 1 + rng.below(areas.size - 1) }
    from = if rng.below(3) == 0 { rng.below(to) } else { to - 1 }
    var key_sets = List<List<Text>>()
    for _ in 0..[0, 0, 1, 1, 1, 2][rng.below(6)] {
      choices = if rng.below(5) == 0 {
        placed
      } else {
        placed.filter(find => find.0 < to).last_items(if terrain is :deep { 1 } else { 3 })
      }

      key_sets.push(List.filled_by(1 + rng.below(2), _ => choices[rng.below(choices.size)].1))
    }

    (first, second) = if rng.below(5) == 0 { (to, from) } else { (from, to) }
    is_one_way = rng.below(4) < if terrain is :steep { 3 } else { 1 }
    sketch.links.push(Link {
      name: "G{at}",
      from: areas[first],
      to: areas[second],
      is_one_way,
      key_sets,
    })
  }

  for at in 0..(if terrain is :steep { rng.below(areas.size) } else { 0 }) {
    from = 1 + rng.below(areas.size - 1)
    to = rng.below(from)
    sketch.links.push(Link {
      name: "Up{at}",
      from: areas[from],
      to: areas[to],
      is_one_way: true,
      key_sets: if rng.below(2) == 0 { [] } else { [[placed[rng.below(placed.size)].1]] },
    })
  }

  rng.shuffle(edit sketch.areas)
  sketch
}

// A world of forking drops and locked climbs, where it matters which way a player goes.
pub fn random_pits(seed: u64) -> Sketch {
  var rng = random.new(seed)
  areas = List.filled_by(3 + rng.below(6), at => "A{at}")
  finds = List.filled_by(areas.size - 1, at => (areas[at + 1], "K{rng.below(areas.size)}"))
  var links = List<Link>()
  for at in 1..3 * areas.size {
    lower = if at < areas.size { at } else { 1 + rng.below(areas.size - 1) }
    upper = rng.below(lower)
    is_climb = at >= 2 * areas.size
    keys = List.filled_by(1 + rng.below(2), _ => finds[rng.below(finds.size)].1)
    links.push(Link {
      name: "G{at}",
      from: areas[if is_climb { lower } else { upper }],
      to: areas[if is_climb { upper } else { lower }],
      is_one_way: rng.below(6) > 0,
      key_sets: if is_climb or rng.below(4) == 0 { [keys] } else { [] },
    })
  }

  Sketch { start: areas[0], areas, finds, links }
}

// Such a world, filled up to ten abilities with pits that she can climb out of, in any order. Its
// areas and links are shuffled.
pub fn random_hub(seed: u64) -> Sketch {
  var rng = random.new(seed), sketch = random_pits(seed)
  hub = "A{1 + rng.below(sketch.areas.size - 1)}"
  for at in sketch.abilities().size..10 {
    (pit, key) = ("P{at}", "I{at}")
    sketch.areas.push(pit)
    sketch.finds.push((pit, key))
    sketch.links.push(Link { name: "In{at}", from: hub, to: pit, is_one_way: true, key_sets: [] })
    sketch.links.push(Link {
      name: "Out{at}",
      from: pit,
      to: hub,
      is_one_way: true,
      key_sets: [[key]],
    })
  }

  rng.shuffle(edit sketch.areas)
  rng.shuffle(edit sketch.links)
  sketch
}

// A world of forks with a sure but late way back, which is a lift beyond a chain of doors.
pub fn random_lift(seed: u64) -> Sketch {
  var rng = random.new(seed), sketch = random_pits(seed)
  var from = copy sketch.areas[sketch.areas.size - 1]
  sketch.finds.push((sketch.start, "D0"))
  doors = 1 + rng.below(5)
  for at in 0..=doors {
    to: Text = if at < doors { "S{at}" } else { sketch.start }
    sketch.links.push(Link {
      name: "Door{at}",
      from,
      to,
      is_one_way: at == doors,
      key_sets: [["D{at}"]],
    })

    if at < doors {
      sketch.areas.push(to)
      sketch.finds.push((to, "D{at + 1}"))
    }

    from = to
  }

  sketch
}

pub fn Sketch.finds_in(self, area: Str) -> List<Text> {
  @finds.filter(find => find.0 == area).map(find => find.1)
}

// The finds that some gate asks for.
pub fn Sketch.abilities(self) -> Set<Text> {
  Set.of(@links.flat_map(link => link.key_sets.flat_map(keys => keys)))
}

pub fn Sketch.gates(self) -> List<Link> { @links.filter(link => not link.key_sets.is_empty()) }

pub fn Sketch.without(self, gate: Link) -> Sketch {
  Sketch { ..self, links: @links.filter(link => link.name != gate.name) }
}

// Writes the world file. A key that was drawn twice for one set is named once.
pub fn Sketch.source(self) -> Text {
  var text = "start {@start}\n"
  if @end is some(end) { text.add("end {end}\n") }
  for area in @areas {
    finds = @finds_in(area).join(", ")
    text.add(if finds.is_empty() { "area {area}\n" } else { "area {area}: {finds}\n" })
  }

  for link in @links {
    needs = link.key_sets.map(keys => Set.of(keys).keys().join(" + ")).join(" | ")
    ends = if link.is_one_way { "{link.from} -> {link.to}" } else { "{link.from} <-> {link.to}" }
    text.add(
      if not needs.is_empty() {
        "gate {link.name}: {ends} needs {needs}\n"
      } else if link.is_one_way {
        "drop {ends}\n"
      } else {
        "path {ends}\n"
      }
    )
  }

  text
}

pub fn Link.is_open(self, held: Set<Text>) -> Bool {
  @key_sets.is_empty() or @key_sets.any(keys => keys.all(key => held.has(key)))
}

// The areas that a player can walk to without picking anything up.
pub fn Sketch.walk(self, from: Str, held: Set<Text>) -> Set<Text> {
  var reached = Set<Text>()
  _ = reached.add(from)
  for _ in @areas {
    for link in @links {
      if not link.is_open(held) { continue }
      if reached.has(link.from) { _ = reached.add(link.to) }
      if reached.has(link.to) and not link.is_one_way { _ = reached.add(link.from) }
    }
  }

  reached
}

// The first wave that reaches each area and each find, by name.
pub fn Sketch.waves(self) -> Map<Text, Int> {
  var waves = Map<Text, Int>(), held = Set<Text>()
  for wave in 1..=@areas.size {
    for area in @walk(@start, held) {
      for name in [area] + @finds_in(area) {
        if not waves.has(name) { waves[name] = wave }
      }

      held.extend(@finds_in(area))
    }
  }

  waves
}

// The finds of the waves before this one.
pub fn Sketch.held_in(self, wave: Int) -> Set<Text> {
  waves = @waves()
  Set.of(@finds.map(find => find.1).filter(find => waves.get(find) is some(found) and found < wave))
}

// The areas that share a box with this one, in the order that they're listed. They're of one wave,
// each can be walked to from the others, and paths or drops join them.
pub fn Sketch.box_of(self, area: Str) -> List<Text> {
  waves = @waves()
  held = @held_in(waves.get(area) else 1)
  mates = @walk(area, held)
    .filter(other => waves.get(other) == waves.get(area) and @walk(other, held).has(area))

  joins = @links
    .filter(link => link.key_sets.is_empty() and mates.has(link.from) and mates.has(link.to))
    .map(link => Link { ..link, is_one_way: false })
  joined = Sketch { ..self, links: joins }.walk(area, held)
  @areas.filter(other => joined.has(other))
}

// The areas in each box of the chart.
pub fn Sketch.boxes(self) -> List<List<Text>> { Set.of(@areas.map(area => @box_of(area))).keys() }

// Every wave in which something could happen. The last one has every find that can be had.
pub fn Sketch.all_waves(self) -> List<Int> { List.filled_by(@areas.size + 1, before => before + 1) }

// Where one player is, and the keys that she has picked up, in order of their names.
data Position { area: Text, keys: List<Text>, has_arrived: Bool }

// Tries every walk, a step at a time, that comes to the area in its own wave and is back at the
// start by the `last`. The player has the finds of earlier waves, and those that she walks past.
fn Sketch.can_go_and_return(self, area: Str, wave: Int, last: Int) -> Bool {
  earlier = @held_in(wave)
  in_time = @held_in(last).intersection(@abilities())
  var seen = Set<Position>(), next = 0
  seen.add(Position { area: @start, keys: [], has_arrived: false })
  while next < seen.size {
    position = copy seen.key_at(next)
    next += 1
    if position.has_arrived and position.area == @start { return true }
    has_arrived = position.has_arrived or position.area == area
    keys = Set.of(position.keys + @finds_in(position.area)).intersection(in_time)
    held = if has_arrived { keys.union(earlier) } else { earlier }
    sorted = keys.keys().sorted()
    for link in @links {
      if not link.entrances().has(position.area) or not link.is_open(held) { continue }
      beyond = if link.from == position.area { link.to } else { link.from }
      seen.add(Position { area: beyond, keys: sorted, has_arrived })
    }
  }

  false
}

// What the chart should say of the way back from an area, which is nothing if it's open.
pub fn Sketch.way_back(self, area: Str) -> Text {
  wave = @waves().get(area) else return ""
  last = @areas.size + 1
  if @walk(area, @held_in(wave)).has(@start) { return "" }
  if not @walk(area, @held_in(last)).has(@start) { return "no way back" }
  opens = @all_waves().first_where(later => later > wave and @can_go_and_return(area, wave, later))
    else return "no way back if entered this early"
  "way back opens in wave {opens}"
}

// The sides from which the gate can be passed.
pub fn Link.entrances(self) -> List<Text> {
  if @is_one_way { [@from] } else { [@from, @to] }
}

pub fn Sketch.opening_wave(self, gate: Link) -> Int? {
  @all_waves().first_where(wave => {
    held = @held_in(wave)
    gate.is_open(held) and @walk(@start, held).has_any(Set.of(gate.entrances()))
  })
}

// The key sets that are complete when the gate opens.
pub fn Sketch.keys_used(self, gate: Link) -> List<List<Text>> {
  held = @held_in(@opening_wave(gate) else return [])
  gate.key_sets.filter(keys => keys.all(key => held.has(key)))
}

// Whether no earlier wave has been beyond the gate when it opens.
pub fn Sketch.leads_onward(self, gate: Link, far: Str) -> Bool {
  @opening_wave(gate) is some(wave) and @waves().get(far) == wave
}

// The wave that a long return to this gate goes back to.
pub fn Sketch.long_return(self, gate: Link, near: Str, far: Str) -> Int? {
  seen = try @waves().get(near)
  opens = try @opening_wave(gate)
  if opens - seen >= 3 and @leads_onward(gate, far) { seen } else { none }
}

// Each last step by which the area could first be entered, as the chart would word it.
pub fn Sketch.ways_into(self, area: Str) -> List<Text> {
  if area == @start { return [""] }
  held = @held_in(@waves().get(area) else return [])

  // A step from somewhere that's only reached through the area is no way in.
  elsewhere = Sketch { ..self, links: @links.filter(link => link.from != area and link.to != area) }
  outside = elsewhere.walk(@start, held)
  @links.filter_map(link => {
    from = try link.entrances().first_where(side => outside.has(side))
    if not link.is_open(held) or (link.from != area and link.to != area) { return none }
    if link.key_sets.is_empty() { " from {from}" } else { " via {link.name}" }
  })
}

// The side that can't get to the start without the gate, even with every find that can be had.
pub fn Sketch.side_that_needs(self, gate: Link) -> Text? {
  held = @held_in(@areas.size + 1)
  [gate.from, gate.to].first_where(
    side => @walk(side, held).has(@start) and not @without(gate).walk(side, held).has(@start)
  )
}

pub fn Sketch.goals_in(self, wave: Int) -> Int {
  waves = @waves()
  Set.of(@finds.map(find => find.1)).count(find => waves.get(find) == wave)
}
