// What the card of each place and each gate says.

import ./alarms { Alarms }
import ./card { Card, Label, flow, has_no_finds, isolated, paragraph, times_shown, unbroken }
import ./colors
import ./gates
import ./places { PlaceId, Places }
import ./progression { Progression }
import ./ways_back { WayBack }
import ./world { AreaId, FindId, GateId, World }

// The color of each ability. A find that no gate asks for has none.
pub type Palette = SideTable<FindId, Text?>

// Colors are dealt in the order that abilities are found, so that neighbors in the chart differ.
pub fn palette(world: World, progression: Progression) -> Palette {
  in_order = world.abilities()
    .keys()
    .sorted_by(find => progression.exploration.pickups[find]?.wave else Int.max_value())
  var dealt = Palette.filled(world.finds, none)
  for number, find in in_order { dealt[find] = colors.ability(number) }
  dealt
}

pub fn key_color(palette: Palette, key: FindId) -> Text {
  palette[key] else panic("each key has a color")
}

fn area_name(world: World, area: AreaId) -> Text { isolated(world.areas[area].name) }

// A note for the start and for the ending, if the place has them.
fn landmark_notes(world: World, places: Places, id: PlaceId) -> List<List<Label>> {
  claim has_no_finds(result)

  var rows = List<List<Label>>()
  if places.of_area[world.start] == id {
    rows.append(paragraph(:note, "START: {area_name(world, world.start)}", colors.bright))
  }

  if world.end is some(end) and places.of_area[end] == id {
    rows.append(paragraph(:note, "END: {area_name(world, end)}", colors.bright))
  }

  rows
}

fn area_list(world: World, areas: [AreaId]) -> List<List<Label>> {
  claim has_no_finds(result)

  names = areas.map(area => area_name(world, area))
  listed =
    List.filled_by(names.size, at => if at + 1 < names.size { "{names[at]}," } else { names[at] })
  unbroken(:caption, listed, colors.bright)
}

fn way_back_note(way_back: WayBack?, color: Str) -> List<List<Label>> {
  claim has_no_finds(result)

  known = way_back else return []
  match known {
    :open => []
    :opens_in(wave) => paragraph(:note, "way back opens in wave {wave}", color)
    :opens_by(wave) => paragraph(:note, "way back opens by wave {wave}", color)
    :too_early => paragraph(:note, "no way back if entered this early", color)
    :undecided => paragraph(:note, "may have no way back", color)
    :missing => paragraph(:note, "no way back", color)
  }
}

// A note for each softlock that leads into one of the place's areas.
fn softlock_notes(world: World, progression: Progression, id: PlaceId) -> List<List<Label>> {
  claim has_no_finds(result)

  is_merged = progression.places.all[id].areas.size > 1
  var rows = List<List<Label>>()
  for softlock in progression.verdict.softlocks() {
    if progression.places.of_area[softlock.to] != id { continue }
    into = if is_merged { " into {area_name(world, softlock.to)}" } else { "" }
    note = "softlock from {area_name(world, softlock.from)}{into}"
    rows.append(paragraph(:note, note, colors.danger))
  }

  rows
}

// A label for each of the place's finds, with the abilities first.
fn find_labels(
  world: World,
  progression: Progression,
  palette: Palette,
  id: PlaceId,
) -> List<Label> {
  claim if world.has_distinct_finds() {
    every find: FindId {
      if Int(find) < world.finds.size {
        result.count(label => label.is_find(world.finds[find].name))
          == Int(progression.places.holds(id, find))
      }
    }
  }

  finds = progression.places.finds_in(id).sorted_by(find => palette[find] is none)
  labels = finds.map(find => {
    text = world.finds[find].name
    if palette[find] is some(color) {
      Label { style: :ability, text, color }
    } else {
      Label { style: :treasure, text, color: colors.bright }
    }
  })

  prove every find: FindId {
    if world.has_distinct_finds() and Int(find) < world.finds.size {
      labels.count(label => label.is_find(world.finds[find].name)) == finds.count_of(find)
    }
  }

  labels
}

// The card shows each of the place's finds once, and no other.
pub spec fn shows_finds_of(
  card: Card,
  world: World,
  progression: Progression,
  id: PlaceId,
) -> Bool {
  if world.has_distinct_finds() {
    every find: FindId {
      if Int(find) < world.finds.size {
        times_shown(card.rows, world.finds[find].name) == Int(progression.places.holds(id, find))
      }
    }
  }
}

// Red wins over the bright outline of the start or the ending.
table place_outline(is_red: Bool, is_landmark: Bool) -> Str {
  true  | _     => colors.danger
  false | true  => colors.bright
  false | false => colors.outline
}

pub fn place_card(world: World, progression: Progression, palette: Palette, id: PlaceId) -> Card {
  claim shows_finds_of(result, world, progression, id)

  way_back = progression.ways_back[id]
  is_red_trap = way_back?.is_trap() == true and Alarms(progression.verdict).are_traps_red
  landmarks = landmark_notes(world, progression.places, id)
  softlocks = softlock_notes(world, progression, id)
  Card {
    shape: :rounded,
    outline: place_outline(is_red_trap or not softlocks.is_empty(), not landmarks.is_empty()),
    rows: landmarks
      + area_list(world, progression.places.all[id].areas)
      + flow(find_labels(world, progression, palette, id))
      + way_back_note(way_back, if is_red_trap { colors.danger } else { colors.muted })
      + softlocks,
  }
}

// Only the note that says "bypassable" is in that color. A name might have the same words.
pub spec fn has_bypass_note(rows: [List<Label>]) -> Bool {
  any row in rows {
    any label in row { label.style is :note and label.color == colors.bypass }
  }
}

// A row or more for each key set. Those that the gate doesn't open with are gray, and come last.
fn key_rows(
  world: World,
  progression: Progression,
  palette: Palette,
  id: GateId,
) -> List<List<Label>> {
  claim has_no_finds(result), not has_bypass_note(result)

  used = progression.gates[id].opening?.key_sets else []
  var rows = List<List<Label>>()
  for at, keys in world.gates[id].key_sets.sorted_by(keys => not used.has(keys)) {
    var labels = List<Label>()
    for position, key in keys {
      invariant every label in labels { label.style is :caption | :key }

      joiner = if position > 0 { "+" } else if at > 0 { "or" } else { "" }
      if not joiner.is_empty() {
        labels.push(Label { style: :caption, text: joiner, color: colors.muted })
      }

      color: Text = if used.has(keys) { key_color(palette, key) } else { colors.faded }
      labels.push(Label { style: :key, text: world.finds[key].name, color })
    }

    rows.append(flow(labels))
  }

  rows
}

fn bypass_note(world: World, progression: Progression, id: GateId) -> List<List<Label>> {
  claim has_no_finds(result)
  claim if progression.gates[id].bypass is none { result.is_empty() }

  facts = progression.gates[id]
  arrival = facts.bypass else return []
  route = if arrival.gate is some(other) {
    " via {isolated(world.gates[other].name)}"
  } else if arrival.from is some(area) {
    " from {area_name(world, area)}"
  } else {
    ""
  }

  note = paragraph(:note, "bypassable{route}", colors.bypass)
  area = facts.only_way_back_from else return note
  note
    + unbroken(:caption, ["but the only way back", "from {area_name(world, area)}"], colors.muted)
}

// Says why a gate never opens.
fn sealed_note(world: World, progression: Progression, id: GateId) -> List<List<Label>> {
  claim has_no_finds(result), not has_bypass_note(result)

  if progression.gates[id].opening is not none { return [] }
  color = Alarms(progression.verdict).color
  (near, _) = gates.sides(progression.exploration, world.gates[id])
  if not progression.exploration.has_reached(near) {
    return paragraph(:note, "{area_name(world, near)} is never reached", color)
  }

  keys = Set.of(world.gates[id].key_sets.flat_map(key_set => key_set))
  missing = keys.keys().filter(key => progression.exploration.pickups[key] is none)
  paragraph(
    :note,
    "out of reach: {missing.map(key => isolated(world.finds[key].name)).join(", ")}",
    color,
  )
}

// The wave that a long return goes back to.
fn return_wave(progression: Progression, id: GateId) -> Int? {
  opening = try progression.gates[id].opening
  if not opening.is_long_return(progression.exploration) { return none }
  progression.exploration.visits[opening.near]?.wave
}

// A bypassable gate is dashed. Any other has none of the three marks.
pub spec fn marks_bypass(card: Card, is_bypassable: Bool) -> Bool {
  card.is_dashed == is_bypassable
    and if has_bypass_note(card.rows) or card.outline == colors.bypass { is_bypassable }
}

pub fn gate_card(world: World, progression: Progression, palette: Palette, id: GateId) -> Card {
  claim has_no_finds(result.rows)
  claim marks_bypass(result, progression.gates[id].bypass is not none)

  gate = world.gates[id]
  (near, far) = gates.sides(progression.exploration, gate)
  var ends: List<Text> = [area_name(world, near), "→ {area_name(world, far)}"]
  if gate.is_one_way { ends.push("(one way)") }
  is_bypassable = progression.gates[id].bypass is not none
  var rows = paragraph(:heading, gate.name, colors.bright)
    + unbroken(:caption, ends, colors.muted)
    + key_rows(world, progression, palette, id)
    + sealed_note(world, progression, id)
    + bypass_note(world, progression, id)
  var outline: Text = if is_bypassable { colors.bypass } else { colors.muted }
  if return_wave(progression, id) is some(wave) {
    rows.append(paragraph(:note, "long return to wave {wave}", colors.long_return))
    outline = colors.long_return
  }

  Card { shape: :chamfered, outline, is_dashed: is_bypassable, rows }
}
