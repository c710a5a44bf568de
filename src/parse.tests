import random
import ./model { random_sketch }
import ./world { Exit, GateId }

test "a world has areas, finds, paths, drops and gates, in any order" {
  world = read_world("""
    world Tiny: a test
    gate Door: Hall <-> Vault needs Key + Lamp | Bomb
    gate Chute: Vault -> Yard needs Lamp
    path Yard <-> Hall
    drop Yard -> Vault
    start Hall
    area Yard: Key, Lamp
    area Hall
    area Vault: Bomb
    """)

  (yard, hall, vault) = (AreaId(0), AreaId(1), AreaId(2))
  (key, lamp, bomb) = (FindId(0), FindId(1), FindId(2))
  expect world.title == "Tiny: a test" and world.start == hall
  expect world.finds.map(find => find.name) == ["Key", "Lamp", "Bomb"]
  expect world.areas == [
    Area { name: "Yard", finds: [key, lamp], exits: [Exit { to: hall }, Exit { to: vault }] },
    Area { name: "Hall", exits: [Exit { to: vault, gate: GateId(0) }, Exit { to: yard }] },
    Area {
      name: "Vault",
      finds: [bomb],
      exits: [Exit { to: hall, gate: GateId(0) }, Exit { to: yard, gate: GateId(1) }],
    },
  ]

  expect world.gates == [
    Gate {
      name: "Door",
      from: hall,
      to: vault,
      is_one_way: false,
      key_sets: [[key, lamp], [bomb]],
    },
    Gate { name: "Chute", from: vault, to: yard, is_one_way: true, key_sets: [[lamp]] },
  ]
}

test "comments, spacing and case don't matter" {
  world = read_world(
    "\u{feff}#note\r\n\r\n start  room #3 # here\r\narea\tRoom  #3:Key,KEY\narea B: key\npath b<->ROOM #3"
  )

  expect world.areas.map(area => area.name) == ["Room #3", "B"]
  expect world.finds == [Find { name: "Key" }]
  expect world.areas.all(area => area.finds == [FindId(0)] and area.exits.size == 1)
}

const line_endings: List<Text> = ["\n", "\r\n", "\r"]
const extra_lines: List<Text> = ["# a note", " ", "#"]

test "however each line ends, all are read, and each counts as one" (seed: u64) {
  var rng = random.new(seed), text = "", count = 0
  source = random_sketch(seed).source()
  for line in source.lines() {
    written: List<Text> = match rng.below(3) {
      0 => [line]
      1 => ["{line} # why"]
      else => [extra_lines[rng.below(extra_lines.size)], line]
    }

    for part in written { text.add(part + line_endings[rng.below(line_endings.size)]) }
    count += written.size
  }

  expect read_world(text) == read_world(source)
  expect read_world("{text}oops") fails Mistake { line: count + 1, .. }
}

// Returns what's wrong with a line that follows three good ones.
fn complaint(line: Str) -> Text {
  _ = read_world("start A\narea A: Key\narea B\n{line}") catch mistake {
    expect mistake.line == 4
    return mistake.message
  }

  "nothing"
}

test "a mistake is reported with its line" {
  gate_form = "expected gate NAME: AREA <-> AREA needs ABILITY + ABILITY | ABILITY"
  expect complaint("room C")
    == `expected world, start, end, area, path, drop or gate, but found "room"`
  expect complaint("area a") == `the area "a" is listed twice`
  expect complaint("area C: Map,") == "expected area NAME, or area NAME: FIND, FIND"
  expect complaint("area C, D") == `the name "C, D" can't contain ","`
  expect complaint("area C: Bow + Arrow") == `the name "Bow + Arrow" can't contain "+"`
  expect complaint("start B") == "there's already a start line"
  expect complaint("world") == "expected world TITLE"
  expect complaint("path A -> B") == "expected path AREA <-> AREA"
  expect complaint("drop A <-> B") == "expected drop AREA -> AREA"
  expect complaint("path A <-> C") == `no area is named "C"`
  expect complaint("drop A -> a") == "a drop has to join two different areas"
  expect complaint("gate G: A <-> B") == gate_form
  expect complaint("gate A <-> B needs Key") == gate_form
  expect complaint("gate G: A <-> B needs Key |") == gate_form
  expect complaint("gate G: A <-> B needs Key | Kye") == `no area holds "Kye"`
}

test "a world may name one ending, which is an area other than the start" {
  expect read_world("start A\narea A").end is none
  expect read_world("end  last ROOM\nstart A\narea A\narea Last Room").end == AreaId(1)
  expect complaint("end") == "expected end AREA"
  expect complaint("end C") == `no area is named "C"`
  expect complaint("end a") == "the ending can't be the start"
  expect read_world("start A\nend B\narea A\narea B\nend B") fails Mistake {
    line: 5,
    message: "there's already an end line",
  }
}

test "an area that no gate could name is refused where it's listed" {
  expect complaint(each("area Basic needs", "area needs work"))
    == `an area's name can't have the word "needs", but "Needs" will do`
}

const awkward_words: List<Text> = ["x", "needs", "Needs", "gate", "<", "-", ">", "#1", "<-"]

test "a name that can be listed means the same in every line that uses it" {
  (first, second) = (each(awkward_words), each([""] + awkward_words))
  name = "{first} {second}".trim()
  listed = "area {name}: {name}\narea Other: Key\nstart {name}\n"
  _ = read_world(listed) catch mistake {
    expect mistake.line == 1 and name.words().has("needs")
    return
  }

  world = read_world("""
    {listed}
    path {name} <-> Other
    drop Other -> {name}
    gate {name}: {name} <-> Other needs {name} | {name} + Key
    gate {name}: Other -> {name} needs {name}
    """)

  (named, other) = (AreaId(0), AreaId(1))
  (find, key) = (FindId(0), FindId(1))
  expect world.start == named and world.areas.map(area => area.exits.size) == [2, 4]
  expect world.gates == [
    Gate { name, from: named, to: other, is_one_way: false, key_sets: [[find], [find, key]] },
    Gate { name, from: other, to: named, is_one_way: true, key_sets: [[find]] },
  ]
}

// The spellings of each find.
const spellings: List<List<Text>> = [
  ["Shard", "SHARD", "shard"],
  ["Old Coin", "old  coin"],
  ["Épée", "ÉPÉE"],
  ["Lamp"],
  ["Bomb"],
]

test "a gate asks for every piece that's written, or else it's refused" (seed: u64) {
  var rng = random.new(seed)
  key_sets = List.filled_by(1 + rng.below(3), _ => {
    List.filled_by(1 + rng.below(3), _ => FindId(rng.below(spellings.size)))
  })

  needs = key_sets.map(keys => {
    keys.map(key => spellings[Int(key)][rng.below(spellings[Int(key)].size)]).join(" + ")
  })

  finds = spellings.map(names => names[0]).join(", ")
  source = "start A\narea A: {finds}\narea B\ngate G: A -> B needs {needs.join(" | ")}"
  repeated = key_sets.flat_map(keys => keys.filter(key => keys.count(other => other == key) > 1))
  world = read_world(source) catch mistake {
    expect mistake.line == 4
    expect repeated.any(key => mistake.message.contains("\"{spellings[Int(key)][0]}\""))
    return
  }

  expect world.gates[0].key_sets == Set.of(key_sets).keys() and repeated.is_empty()
}

expect read_world(each("", "area A")) fails Mistake { line: none, .. }

test "no text makes the reader panic" (lines: List<(Keyword, Text)>) {
  text = lines.map(((keyword, rest)) => "{keyword.name} {rest}").join("\n")
  _ = read_world(text) catch _ { return }
}
