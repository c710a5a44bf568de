import ./drawing
import ./model { Link, Sketch }
import ./parse { read_world }
import ./player { in_order, random_game }
import ./progression
import ./svg

fn list_of(source: Str) -> Text { written(read_world(source)) }

test "a wave that only opens a gate is listed, and an empty unreachable section isn't" {
  expect list_of("""
    start Top
    area Top: Key
    area Pit: Rope
    area Loft
    gate Hatch: Top -> Pit needs Key
    drop Pit -> Loft
    gate Climb: Loft -> Top needs Rope
    """)
    == """
      wave 1
        area Top: Key
      wave 2
        gate Hatch
        area Loft
        area Pit: Rope
      wave 3
        gate Climb (bypassable)

      """
}

test "names are ordered by their lowercase forms, and gates of one name as in the world" {
  expect list_of("""
    start Hub
    area Hub: wings, Boots, apple
    area attic
    area Bog 10
    area Bog 9
    area Zoo: Hook
    area Moon
    path Hub <-> attic
    gate reeds: Hub <-> Bog 9 needs Boots
    gate Door: Hub <-> Bog 10 needs Boots
    gate Door: Bog 10 <-> Zoo needs wings
    gate Door: Hub <-> attic needs wings
    gate arch: Bog 9 <-> Bog 10 needs Hook
    gate Launch: Zoo -> Moon needs Hook + wings
    """)
    == """
      wave 1
        area attic
        area Hub: apple, Boots, wings
      wave 2
        gate Door
        gate Door
        gate Door (bypassable)
        gate reeds (bypassable)
        area Bog 10
        area Bog 9
        area Zoo: Hook
      wave 3
        gate arch (bypassable)
        gate Launch
        area Moon

      """
}

test "an ending changes nothing, and the waves go on past it" {
  expect list_of("""
    start Top
    {each("end Exit", "")}
    area Top
    area Side: Rope
    area Pit: Key
    area Exit
    area Credits: Medal
    path Top <-> Side
    drop Top -> Pit
    gate Climb: Pit -> Top needs Rope
    gate Door: Top <-> Exit needs Key
    path Exit <-> Credits
    """)
    == """
      wave 1
        area Pit: Key
        area Side: Rope
        area Top
      wave 2
        gate Climb (bypassable)
        gate Door
        area Credits: Medal
        area Exit

      """
}

test "what's unreachable comes last, in the same form" {
  expect list_of("""
    start Camp
    area Camp: Axe
    area Wood
    area Isle: Oar, Map
    area Cove
    path Camp <-> Wood
    gate Log: Camp <-> Wood needs Oar
    gate Hut: Isle <-> Cove needs Axe
    drop Isle -> Camp
    """)
    == """
      wave 1
        area Camp: Axe
        area Wood
      unreachable
        gate Hut
        gate Log (bypassable)
        area Cove
        area Isle: Map, Oar

      """
}

test "a find that several areas hold is listed once, where it's first picked up" {
  expect list_of("""
    start Hall
    area Vault: Key, Crown
    area Cave: Coin, Key
    area Attic: Coin
    area Hall: Key, Coin, coin
    area Tomb: Crown
    path Hall <-> Attic
    gate Door: Hall <-> Cave needs Key
    """)
    == """
      wave 1
        area Attic
        area Hall: Coin, Key
      wave 2
        gate Door
        area Cave
      unreachable
        area Tomb
        area Vault: Crown

      """
}

test "names are spelled as in the picture, and a gate's mark doesn't change its place" {
  expect list_of("""
    start HUB
    area Z: ZEAL
    area Hub: Élan, zeal, _Dash, R&D <1>
    area éb
    area Éa
    path hub <-> z
    gate door: hub <-> z needs élan
    gate Door !: Hub <-> ÉB needs zeal
    gate DOOR: Hub <-> éa needs zeal
    """)
    == """
      wave 1
        area Hub: _Dash, R&D <1>, ZEAL, Élan
        area Z
      wave 2
        gate door (bypassable)
        gate DOOR
        gate Door !
        area Éa
        area éb

      """
}

// A line of the list as it's read back, with the heading that it's under.
data Entry { heading: Text, is_gate: Bool, name: Text, is_marked: Bool, finds: List<Text> }

fn entries_in(list: Str) -> List<Entry> {
  var entries = List<Entry>(), heading = ""
  for line in list.lines() {
    indented = line.strip_prefix("  ") else {
      heading = line
      continue
    }

    (named, finds) = indented.cut_text(": ")
    [kind, name, ..] = named.words().list() else panic("a line names a gate or an area")
    entries.push(Entry {
      heading,
      is_gate: kind == "gate",
      name,
      is_marked: line.ends_with(" (bypassable)"),
      finds: if finds is some(names) { names.split_text(", ").map(find => copy find) } else { [] },
    })
  }

  entries
}

// In the picture, each wave ends at the bottom of its stripe.
fn heading_at(drawn: drawing.Drawing, y: Int) -> Text {
  if drawn.panel is some(panel) and panel.top < y { return "unreachable" }
  "wave {drawn.stripes.count(stripe => stripe.bottom < y) + 1}"
}

fn check_against_picture(game: Sketch) {
  world = read_world(game.source())
  drawn = drawing.read(svg.draw(world, progression.analyze(world)))
  entries = entries_in(written(world))
  expect entries.size == game.areas.size + game.gates().size
  for box in drawn.boxes {
    names = box.title().split_text(", ").list()
    listed = entries.filter(entry => entry.is_gate == box.is_gate and names.has(entry.name))
    expect listed.size == names.size
    for entry in listed {
      expect entry.heading == heading_at(drawn, box.bounds.top)
      expect entry.is_marked == box.is_dashed
    }

    finds = (box.words_of("ability") + box.words_of("treasure")).map(word => word.text)
    expect listed.flat_map(entry => entry.finds).sorted() == finds.sorted()
  }
}

test "the list and the picture agree on each wave, each dashed gate and each find" (seed: u64) {
  check_against_picture(random_game(seed))
}

// Any area that holds the find in its earliest wave may list it, so the model follows the list's
// choice among those.
fn model_home(game: Sketch, entries: [Entry], find: Text) -> Text {
  waves = game.waves()
  holders =
    game.areas.filter(area => game.finds_in(area).has(find) and waves.get(area) == waves.get(find))
  chosen = entries.first_where(entry => entry.finds.has(find) and holders.has(entry.name))
  if waves.has(find) and chosen is some(entry) { entry.name } else { holders[0] }
}

fn model_section(game: Sketch, entries: [Entry], wave: Int?) -> Text {
  var lines = ""
  for name in in_order(game.gates().map(gate => gate.name)) {
    for at, gate in game.links {
      if gate.name != name or gate.key_sets.is_empty() or game.opening_wave(gate) != wave {
        continue
      }

      without = Sketch { ..game, links: game.links[..at] + game.links[at + 1..] }.waves()
      mark = if without.has(gate.from) and without.has(gate.to) { " (bypassable)" } else { "" }
      lines.add("  gate {name}{mark}\n")
    }
  }

  for area in in_order(game.areas).filter(area => game.waves().get(area) == wave) {
    finds = in_order(game.finds_in(area)).filter(find => model_home(game, entries, find) == area)
    lines.add(
      if finds.is_empty() { "  area {area}\n" } else { "  area {area}: {finds.join(", ")}\n" }
    )
  }

  heading: Text = if wave is some(number) { "wave {number}" } else { "unreachable" }
  if lines.is_empty() { "" } else { "{heading}\n{lines}" }
}

// Compares the whole list with the model's, and returns it. Many of the gates share a name.
fn check_against_model(named_apart: Sketch) -> Text {
  var game = named_apart
  for at, edit link in game.links { link.name = ["Gate", "arch", "Door"][at % 3] }
  list = list_of(game.source())
  entries = entries_in(list)
  expect list
    == game.all_waves().map(wave => model_section(game, entries, wave)).join("")
      + model_section(game, entries, none)
  expect list_of(Sketch { ..game, end: none }.source()) == list
  list
}

test "the list is the model's, with or without an ending" (seed: u64) {
  _ = check_against_model(random_game(seed))
}

test "a fixed set of worlds, which has every kind of line, matches the picture and the model" {
  set_time_limit(120s)
  games = List.filled_by(40, seed => random_game(u64(seed)))
  for game in games { check_against_picture(game) }
  lists = games.map(game => entries_in(check_against_model(game)))
  expect lists.any(entries => entries.last() is some(entry) and entry.is_gate)
  entries = lists.flat_map(list => list)
  for heading in ["wave 2", "wave 4", "unreachable"] {
    under = entries.filter(entry => entry.heading == heading)
    expect under.any(entry => entry.is_marked) and under.any(entry => entry.finds.size > 1)
  }

  // Some find is held by several areas.
  expect entries.sum(entry => entry.finds.size) < games.sum(game => Set.of(game.finds).size)
}
