// These tests read the finished picture, and compare it with the model.
import ./drawing { Bounds, Drawing, Frame, Pen, Word }
import ./model { Link, Sketch, random_sketch }
import ./parse { read_world }
import ./player { random_game }

fn picture_of(source: Str) -> Text {
  world = read_world(source)
  draw(world, progression.analyze(world))
}

fn words_in(picture: Str) -> List<Word> { drawing.read(picture).words }

// The wave whose label is nearest above this height, or none in the unreachable panel.
fn wave_at(words: [Word], y: Int) -> Int? {
  labels = words.filter(word => word.text.starts_with("WAVE ") or word.text == "Unreachable")
  label = labels.last_where(word => word.at.y <= y) else panic("all cards are under some label")
  label.text.strip_prefix("WAVE ")?.to_int()
}

test "each area and each find is drawn once, in its wave or else set apart" (seed: u64) {
  sketch = random_sketch(seed)
  words = words_in(picture_of(sketch.source()))
  waves = sketch.waves()
  for (_, find) in sketch.finds {
    drawn = words.filter(
      word => (word.class == "ability" or word.class == "treasure") and word.text == find
    )
    expect drawn.map(word => wave_at(words, word.at.y)) == [waves.get(find)]
  }

  lists = words.filter(
    word => word.class == "caption"
      and not word.text.contains("→")
      and not word.text.contains("from ")
  )
  for area in sketch.areas {
    drawn = lists.filter(word => word.text.replace(",", "").words().has(area))
    expect drawn.map(word => wave_at(words, word.at.y)) == [waves.get(area)]
  }
}

test "each gate is drawn once, below its keys, and bypassable only if it is" (seed: u64) {
  sketch = random_sketch(seed)
  picture = picture_of(sketch.source())
  words = words_in(picture)
  waves = sketch.waves()
  for gate in sketch.gates() {
    [name] = words.filter(word => word.class == "heading" and word.text == gate.name)
      else panic("{gate.name} isn't drawn once")
    above = Set.of(
      words.filter(word => word.class == "ability" and word.at.y < name.at.y).map(word => word.text)
    )
    is_reached = waves.has(gate.from) or (waves.has(gate.to) and not gate.is_one_way)
    opens = is_reached and gate.is_open(Set.of(waves.keys()))
    expect (wave_at(words, name.at.y) is not none) == opens
    expect not opens or gate.is_open(above)

    drawn = picture.lines().first_where(line => line.contains(">{gate.name}</text>")) else ""
    without = sketch.without(gate).waves()
    expect drawn.contains("bypassable") == (without.has(gate.from) and without.has(gate.to))
  }
}

test "the legend explains each kind of line" {
  texts = words_in(picture_of("start A\narea A")).map(word => word.text)
  expect texts.has(
    each(
      "an ability opens a gate",
      "a gate leads on",
      "a one-way drop",
      "a long return to an earlier area",
    )
  )
}

test "there's no unreachable panel if everything is reached" {
  expect not picture_of("start A\narea A").contains("Unreachable")
  expect picture_of("start A\narea A\narea B").contains("Unreachable")
}

const example: Str = embed "../examples/lantern-deep.world"

test "the example world has bypasses, long returns, a trap and a sealed gate" {
  texts = words_in(picture_of(example)).map(word => word.text)
  expect texts.has("18 areas · 7 waves · up to 3 goals open at once · 2 of 11 gates bypassable")
  expect texts.has(each("way back opens in wave 4", "no way back", "out of reach: Wings"))
  expect texts.filter(text => text.starts_with("bypassable"))
    == ["bypassable from Quarry", "bypassable from Belfry"]
  expect texts.filter_map(text => text.strip_prefix("long return to wave ")) == ["1", "3", "1"]
}

// Every box is on the page, clear of the others and of the margin's words, with its own words
// inside.
fn check_room(drawn: Drawing) {
  for at, box in drawn.boxes {
    expect drawn.page.holds(box.bounds) and box.bounds.left >= 220
    expect not drawn.boxes[..at].any(other => other.bounds.overlaps(box.bounds))
    for word in box.words {
      // No style is smaller than this.
      reach = card.text_width(word.text, 11) / 2
      (x, y) = (word.at.x, word.at.y)
      expect box.bounds.holds(Bounds { left: x - reach, top: y - 11, right: x + reach, bottom: y })
      expect box.words.count(
        other => (other.at.y - y).abs() < 13 and (other.at.x - x).abs() <= reach
      ) == 1
    }

    // A place is on one stripe or in the panel, and a gate is on no stripe.
    grounds = (drawn.stripes + [drawn.panel].filter_map(it => it)).filter(
      ground => ground.overlaps(box.bounds)
    )
    expect grounds.all(ground => drawn.page.holds(ground) and ground.holds(box.bounds))
    expect if box.is_gate {
      grounds.all(ground => drawn.panel == ground)
    } else {
      grounds.size == 1
    }
  }
}

test "boxes are on the page, and don't overlap" (seed: u64) {
  check_room(drawing.read(picture_of(random_sketch(seed).source())))
}

test "the page grows to hold many boxes, or long names, whether or not they're reached" {
  (count, name) = each((20, "Room"), (2, "W".repeat(150)[..]))
  is_reached = each(true, false)
  var source = "start Hub\narea Hub: Key\n"
  for at in 0..count {
    source.add("area {name}{at}{if at % 3 == 0 { ": Coin {at}" } else { "" }}\n")
    if is_reached { source.add("gate Door: Hub <-> {name}{at} needs Key\n") }
  }

  drawn = drawing.read(picture_of(source))
  expect drawn.boxes.size == 1 + if is_reached { 2 * count } else { count }
  check_room(drawn)
}

test "the page grows to hold a long title" {
  title = "W".repeat(60)
  drawn = drawing.read(picture_of("world {title}\nstart A\narea A"))
  expect drawn.words[0].text == title
  expect drawn.words[0].at.x + card.text_width(title, 28) <= drawn.page.right
}

fn check_places(sketch: Sketch, drawn: Drawing) {
  places = drawn.boxes.filter(box => not box.is_gate)
  expect places.map(box => box.title()).sorted()
    == sketch.boxes().map(areas => areas.join(", ")).sorted()

  waves = sketch.waves()
  abilities = sketch.abilities()
  pills = places.flat_map(box => box.words_of("ability"))
  if abilities.size <= 9 {
    expect Set.of(pills.map(pill => pill.color)).size == pills.size
  }

  for box in places {
    areas = box.title().split_text(", ").list()
    for find in box.words_of("ability") + box.words_of("treasure") {
      expect (find.class == "ability") == abilities.has(find.text)
      holders = sketch.areas.filter(area => sketch.finds_in(area).has(find.text))
      expect holders.any(area => areas.has(area))
      expect waves.has(find.text) or areas.has(holders[0])
    }

    is_start = areas.has(sketch.start)
    for area in areas {
      expect box.says("note")
        == if is_start { "START: {sketch.start}" } else { sketch.way_back(area) }
    }

    expect (box.outline == colors.danger) == box.says("note").starts_with("no way back")
    expect (box.outline == colors.bright) == is_start
    expect not box.is_dashed
  }
}

test "each place has the model's areas, finds and way back" (seed: u64) {
  sketch = random_sketch(seed)
  check_places(sketch, drawing.read(picture_of(sketch.source())))
}

// When both sides are of one wave either may be the near one, unless only the gate leads to it.
fn check_sides(sketch: Sketch, gate: Link, near: Text, far: Text) {
  expect gate.entrances().has(near) and Set.of([near, far]) == Set.of([gate.from, gate.to])
  waves = sketch.waves()
  expect sketch.without(gate).waves().get(near) == waves.get(near)
  if not gate.is_one_way and waves.get(far) is some(later) {
    expect waves.get(near) is some(wave) and wave <= later
  }
}

// The keys that open the gate come first, in their abilities' colors, and the rest are gray.
fn check_keys(sketch: Sketch, drawn: Drawing, gate: Link, box: Frame) {
  used = sketch.keys_used(gate).map(keys => Set.of(keys).keys())
  var joined = List<Text>(), inks = List<Text>()
  for keys in Set.of(used + gate.key_sets.map(keys => Set.of(keys).keys())) {
    joined.push(keys.join(" + "))
    for key in keys {
      inks.push(if used.has(keys) { drawn.ability(key).color } else { colors.faded })
    }
  }

  listed = box.words.filter(word => word.class == "key" or word.text == "+" or word.text == "or")
  expect listed.map(word => word.text).join(" ") == joined.join(" or ")
  expect box.words_of("key").map(word => word.color) == inks
}

fn why_sealed(sketch: Sketch, gate: Link, near: Text) -> Text {
  if sketch.opening_wave(gate) is not none { return "" }
  waves = sketch.waves()
  if not waves.has(near) { return "{near} is never reached" }
  keys = Set.of(gate.key_sets.flat_map(key_set => key_set)).keys()
  "out of reach: {keys.filter(key => not waves.has(key)).join(", ")}"
}

fn check_gates(sketch: Sketch, drawn: Drawing) {
  expect drawn.boxes.count(box => box.is_gate) == sketch.gates().size
  for gate in sketch.gates() {
    box = drawn.gate(gate.name)
    (near, far) = box.sides()
    check_sides(sketch, gate, near, far)
    check_keys(sketch, drawn, gate, box)
    expect box.says("caption").contains("(one way)") == gate.is_one_way

    without = sketch.without(gate)
    is_bypassable = without.waves().has(near) and without.waves().has(far)
    expect box.is_dashed == is_bypassable
    expect box.says("caption").cut_text("but the only way back from ").1
      == if is_bypassable { sketch.side_that_needs(gate) } else { none }

    long_return = sketch.long_return(gate, near, far).map(wave => "long return to wave {wave}")
    expect (box.outline == colors.long_return) == (long_return is not none)
    expect (box.outline == colors.bypass) == (is_bypassable and long_return is none)

    bypasses: List<Text> = if is_bypassable {
      without.ways_into(far).map(way => "bypassable{way}")
    } else {
      [""]
    }

    notes = bypasses.map(bypass => {
      [why_sealed(sketch, gate, near), bypass, long_return else ""]
        .filter(note => not note.is_empty())
        .join(" ")
    })

    expect notes.has(box.says("note"))
  }
}

test "each gate has the model's sides, keys, way around and long return" (seed: u64) {
  sketch = random_sketch(seed)
  check_gates(sketch, drawing.read(picture_of(sketch.source())))
}

// The pen of the sample that's just left of these words in the legend.
fn legend_pen(drawn: Drawing, meaning: Str) -> Pen {
  word = drawn.words.first_where(word => word.text == meaning) else panic("it's in the legend")
  sample = drawn.lines.last_where(line => line.start().y < word.at.y and line.start().x < word.at.x)
  sample?.pen else panic("it has a sample")
}

// A line from one box to another, by their titles.
data Join { pen: Pen, from: Text, to: Text }

// Follows each line from the bottom of one box to the tops of others, without crossing any.
fn joins_in(drawn: Drawing) -> List<Join> {
  var joins = List<Join>()
  for line in drawn.lines.filter(line => line.start().y > drawn.stripes[0].top) {
    start = line.start()
    for (from, to) in line.pieces {
      expect from == start or line.pieces.any(before => before.1 == from)
      swept = Bounds {
        left: min(from.x, to.x),
        top: from.y,
        right: max(from.x, to.x),
        bottom: to.y,
      }

      expect from.y < to.y and drawn.page.holds(swept)
      expect not drawn.boxes.any(box => box.bounds.overlaps(swept))
    }

    expect line.arrow_tips.sorted_by(tip => (tip.x, tip.y))
      == if line.pen.is_lit { [start] } else { line.ends().sorted_by(tip => (tip.x, tip.y)) }
    source = drawn.boxes.first_where(
      box => box.bounds.bottom == start.y and box.bounds.left < start.x < box.bounds.right
    ) else panic("a line starts at no box")
    for end in line.ends() {
      target = drawn.boxes.first_where(
        box => box.bounds.top == end.y and box.bounds.left < end.x < box.bounds.right
      ) else panic("a line ends at no box")
      joins.push(Join { pen: line.pen, from: source.title(), to: target.title() })
    }
  }

  joins
}

// A gate that's only come up to in the wave that opens it hangs from one other gate of that wave,
// which leads to it by paths and drops. There may be several to choose from.
fn gate_in_front(sketch: Sketch, drawn: Drawing, joins: [Join], gate: Link, near: Text) -> Text {
  fronts = sketch.gates().filter(other => {
    sketch.opening_wave(other) == sketch.opening_wave(gate)
      and sketch.walk(drawn.gate(other.name).sides().1, Set()).has(near)
      and joins.any(join => join.from == other.name and join.to == gate.name)
  })

  fronts.first()?.name else panic("{gate.name} hangs from no gate that's in front of it")
}

fn check_lines(sketch: Sketch, drawn: Drawing) {
  key_pen = legend_pen(drawn, "an ability opens a gate")
  passage = legend_pen(drawn, "a gate leads on")
  drop = legend_pen(drawn, "a one-way drop")
  long_return = legend_pen(drawn, "a long return to an earlier area")
  expect Set.of([key_pen, passage, drop].map(pen => pen.width)).size == 3
  expect long_return.is_lit and long_return.color == colors.long_return
  expect not [key_pen, passage, drop].any(pen => pen.is_lit)

  joins = joins_in(drawn)
  waves = sketch.waves()
  title_of = Map.of(sketch.areas, area => (area, sketch.box_of(area).join(", ")))
  var expected = List<Join>()
  for gate in sketch.gates() {
    wave = sketch.opening_wave(gate) else continue
    (near, far) = drawn.gate(gate.name).sides()
    for key in Set.of(sketch.keys_used(gate).flat_map(keys => keys)) {
      pen = Pen { ..key_pen, color: drawn.ability(key).color }
      expected.push(Join { pen, from: drawn.home_of(key).title(), to: gate.name })
    }

    if waves[near] == wave {
      front = gate_in_front(sketch, drawn, joins, gate, near)
      expected.push(Join { pen: passage, from: front, to: gate.name })
    }

    if sketch.leads_onward(gate, far) {
      expected.push(Join { pen: passage, from: gate.name, to: title_of[far] })
    }

    if sketch.long_return(gate, near, far) is not none {
      expected.push(Join { pen: long_return, from: title_of[near], to: gate.name })
    }
  }

  for link in sketch.links.filter(link => link.key_sets.is_empty() and waves.has(link.from)) {
    (from, to) = (title_of[link.from], title_of[link.to])
    if from != to and waves[link.from] == waves[link.to] {
      _ = expected.push_unique(Join { pen: drop, from, to })
    }
  }

  expect joins.sorted_by(join => "{join}") == expected.sorted_by(join => "{join}")
}

test "the lines join the boxes that the model joins, with the legend's pens" (seed: u64) {
  sketch = random_sketch(seed)
  check_lines(sketch, drawing.read(picture_of(sketch.source())))
}

fn plural(number: Int, noun: Str) -> Text { "{number} {noun}{if number == 1 { "" } else { "s" }}" }

// What the left margin says between two heights.
fn margin_between(drawn: Drawing, top: Int, bottom: Int) -> List<Text> {
  drawn.words.filter(word => word.at.x < 220 and top < word.at.y <= bottom).map(word => word.text)
}

// Wave n has the nth stripe, and the gates that open in it are in the gap above that stripe.
fn check_waves(sketch: Sketch, drawn: Drawing) {
  waves = sketch.waves()
  openings = sketch.gates().map(gate => sketch.opening_wave(gate))
  last = openings.filter_map(wave => wave).max() else 1
  end = drawn.panel?.top else drawn.page.bottom
  expect drawn.stripes.size == waves.values().max()
  for wave in 1..=last {
    held = sketch.held_in(wave)
    reached = sketch.walk(sketch.start, held)
    if wave > 1 {
      (top, bottom) = (drawn.stripes[wave - 2].bottom, drawn.stripes.get(wave - 1)?.top else end)
      for at, gate in sketch.gates() {
        expect (top < drawn.gate(gate.name).bounds.top < bottom) == (openings[at] == wave)
      }

      opened = openings.count(opening => opening == wave)
      shut = sketch.gates()
        .count(gate => reached.has_any(Set.of(gate.entrances())) and not gate.is_open(held))
      var said: List<Text> = [if opened == 1 { "1 gate opens" } else { "{opened} gates open" }]
      if shut > 0 { said.push("{shut} seen but still shut") }
      expect margin_between(drawn, top, bottom) == said
    }

    stripe = drawn.stripes.get(wave - 1) else continue
    connected = reached.count(area => sketch.walk(area, held).has(sketch.start))
    expect margin_between(drawn, stripe.top, stripe.bottom) == [
      "WAVE {wave}",
      "{plural(sketch.goals_in(wave), "goal")} open",
      "{connected} of {plural(reached.size, "area")} freely connected",
    ]

    expect Set.of(drawn.pips).count(pip => stripe.top < pip.y < stripe.bottom)
      == sketch.goals_in(wave)
  }

  for at, gate in sketch.gates() {
    expect (drawn.gate(gate.name).bounds.top > end) == (openings[at] is none)
  }

  expect (drawn.panel is not none)
    == (openings.has(none) or sketch.areas.any(area => not waves.has(area)))

  most_goals = sketch.all_waves().map(wave => sketch.goals_in(wave)).max() else 0
  expect drawn.words[1].text.split_text(" · ").list() == [
    plural(sketch.areas.size, "area"),
    plural(last, "wave"),
    "up to {plural(most_goals, "goal")} open at once",
    "{drawn.boxes.count(box => box.is_dashed)} of {plural(openings.size, "gate")} bypassable",
  ]
}

test "each wave has the model's gates and counts" (seed: u64) {
  sketch = random_sketch(seed)
  check_waves(sketch, drawing.read(picture_of(sketch.source())))
}

// A quick run tries few random worlds, and they might all be dull. So these are tried every time.
test "a fixed set of worlds, which has every kind of note, matches the model" {
  set_time_limit(120s)
  var said = ""
  for seed in 30..60 {
    sketch = random_sketch(u64(seed))
    drawn = drawing.read(picture_of(sketch.source()))
    check_room(drawn)
    check_places(sketch, drawn)
    check_gates(sketch, drawn)
    check_lines(sketch, drawn)
    check_waves(sketch, drawn)
    for box in drawn.boxes { said.add("{box.says("caption")} {box.says("note")}.") }
  }

  notes = [
    "way back opens in wave",
    "no way back.",
    "no way back if entered this early",
    "bypassable.",
    "bypassable via",
    "bypassable from",
    "but the only way back",
    "long return to wave 1",
    "long return to wave 2",
    "is never reached",
    "out of reach",
    "(one way)",
  ]

  expect notes.filter(note => not said.contains(note)) == []
}

test "large counts are all written with commas" {
  set_time_limit(120s)
  var source = "start Hub\narea Hub: Key\narea Vault: Crown\n"
  for at in 0..1000 {
    source.add("area A{at}\npath Hub <-> A{at}\ngate Side: Hub <-> A{at} needs Key\n")
    source.add("gate Safe: A{at} <-> Vault needs Crown\n")
  }

  picture = picture_of(source)
  expect picture.contains(">1,001 of 1,001 areas freely connected<")
  expect picture.contains(">1,000 seen but still shut<")
  expect picture.contains(" 1,000 of 2,000 gates bypassable<")
}

// The notes that a place's box has in a world with an ending, by their color.
fn check_marks(game: Sketch, drawn: Drawing) {
  steps = player.fatal_walks(game).map(walk => walk.last_step())
  for box in drawn.boxes.filter(box => not box.is_gate) {
    areas = box.title().split_text(", ").list()
    var marks = List<Text>()
    if areas.has(game.start) { marks.push("START: {game.start}") }
    if game.end is some(end) and areas.has(end) { marks.push("END: {end}") }
    softlocks: List<Text> = steps.filter(step => areas.has(step.1)).map(((from, to)) => {
      if areas.size == 1 { "softlock from {from}" } else { "softlock from {from} into {to}" }
    })

    expect notes_in(box, colors.bright) == marks.join(" ")
    expect notes_in(box, colors.muted) == game.way_back(areas[0])
    expect notes_in(box, colors.danger) == softlocks.join(" ")
    expect (box.outline == colors.danger) == not softlocks.is_empty()
    expect (box.outline == colors.bright) == (softlocks.is_empty() and not marks.is_empty())
  }
}

fn notes_in(box: Frame, color: Str) -> Text {
  box.words_of("note").filter(word => word.color == color).map(word => word.text).join(" ")
}

// What a box shows, apart from its notes.
fn contents(box: Frame) -> List<(Text, Text)> {
  box.words.filter(word => word.class != "note").map(word => (word.text, word.color))
}

// All the words above the legend.
fn heading_of(drawn: Drawing) -> Text {
  legend_top = drawn.lines[0].start().y
  drawn.words.filter(word => word.at.y < legend_top).map(word => word.text).join(" ")
}

// Below the legend, an ending changes only the places' notes and outlines.
fn check_game(game: Sketch) -> Drawing {
  drawn = drawing.read(picture_of(game.source()))
  endless = drawing.read(picture_of(Sketch { ..game, end: none }.source()))
  expect drawn.boxes.map(box => contents(box)) == endless.boxes.map(box => contents(box))
  expect heading_of(drawn).contains("can't be finished") == (player.finish(game) is none)
  expect not heading_of(drawn).contains("not checked")
  check_marks(game, drawn)
  check_room(drawn)
  check_gates(game, drawn)
  check_lines(game, drawn)
  check_waves(game, drawn)
  drawn
}

test "with an ending, a box is red just when the model has a softlock into it" (seed: u64) {
  _ = check_game(random_game(seed))
}

test "a fixed set of games, which has every kind of mark, matches the model" {
  set_time_limit(120s)
  drawings = List.filled_by(30, seed => check_game(random_game(u64(seed))))
  expect drawings.any(drawn => heading_of(drawn).contains("can't be finished"))
  notes = drawings.flat_map(drawn => drawn.boxes.map(box => box.says("note")))
  expect notes.any(note => note.contains("softlock from") and not note.contains(" into "))
  expect notes.any(note => note.contains(" into "))
  expect notes.any(note => note.contains("START: ") and note.contains("END: "))
  expect notes.has("no way back")
}

test "a softlock between two areas of one box makes it red, even if it has the ending" {
  drawn = drawing.read(picture_of("""
    start Hall
    end Exit
    area Hall: Key
    area Side: Rope
    area Top
    area Pit
    area Exit
    path Hall <-> Side
    gate Door: Hall -> Top needs Key
    path Top <-> Exit
    drop Top -> Pit
    gate Climb: Pit -> Top needs Rope
    """))

  [box] = drawn.boxes.filter(box => box.outline == colors.danger) else panic("one box is red")
  expect box.title() == "Top, Pit, Exit"
  expect box.says("note") == "END: Exit no way back softlock from Top into Pit"
}

test "the legend explains red boxes and dashed gates, if there's an ending" {
  ending = each("", "end B")
  drawn = drawing.read(picture_of("start A\narea A\narea B\npath A <-> B\n{ending}"))
  legend = drawn.words.filter(word => word.at.y < drawn.stripes[0].top)
  meaning = each("a red box is a softlock", "a dashed gate is bypassable")
  expect legend.any(word => word.text.starts_with(meaning)) == (ending != "")
}

test "a chart whose ending wasn't checked says so, and has no red" {
  world = read_world("{example}\nend Throne Room")
  analysis = progression.analyze(world)
  expect draw(world, analysis).contains(colors.danger)

  picture = draw(world, Progression { ..analysis, verdict: :unchecked })
  drawn = drawing.read(picture)
  expect heading_of(drawn).contains("not checked") and not picture.contains("be finished")
  expect drawn.panel is not none and not picture.contains(colors.danger)
  check_room(drawn)
}
