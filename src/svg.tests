// These tests read the finished picture, and compare it with the model.
import ./model { random_sketch }
import ./parse { read_world }

fn picture_of(source: Str) -> Text {
  world = read_world(source)
  draw(world, progression.analyze(world))
}

// A piece of text, and how far down the page it is.
type Word { class: Text, y: Int, text: Text }

fn attribute(tag: Str, name: Str) -> Str? { (try tag.cut_text(" {name}='").1).cut('\'').0 }

fn words_in(picture: Str) -> List<Word> {
  var words = List<Word>(), offsets = List<Int>()
  for piece in picture.split('<') {
    (tag, content) = piece.cut('>')
    if tag == "g" or tag.starts_with("g ") {
      shift = attribute(tag, "transform") else "translate(0 0)"
      offsets.push(
        shift.cut_last(' ').1?.trim_suffix(")").to_int() else panic("it's a translation")
      )
    } else if tag == "/g" {
      _ = offsets.pop()
    } else if tag.starts_with("text ") {
      y = attribute(tag, "y")?.to_int() else panic("text has a y")
      words.push(Word {
        class: attribute(tag, "class") else "",
        y: offsets.sum() + y,
        text: content else "",
      })
    }
  }

  words
}

// The wave whose label is nearest above this height, or none in the unreachable panel.
fn wave_at(words: [Word], y: Int) -> Int? {
  labels = words.filter(word => word.text.starts_with("WAVE ") or word.text == "Unreachable")
  label = labels.last_where(word => word.y <= y) else panic("all cards are under some label")
  label.text.strip_prefix("WAVE ")?.to_int()
}

test "each area and each find is drawn once, in its wave or else set apart" (seed: u64) {
  sketch = random_sketch(seed)
  words = words_in(picture_of(sketch.source()))
  waves = sketch.waves()
  for (_, find) in sketch.finds {
    drawn = words.filter(
      word => (word.class == "ability" or word.class == "treasure") and word.text == find
    )
    expect drawn.map(word => wave_at(words, word.y)) == [waves.get(find)]
  }

  lists = words.filter(
    word => word.class == "caption"
      and not word.text.contains("→")
      and not word.text.contains("from ")
  )
  for area in sketch.areas {
    drawn = lists.filter(word => word.text.replace(",", "").words().has(area))
    expect drawn.map(word => wave_at(words, word.y)) == [waves.get(area)]
  }
}

test "each gate is drawn once, below its keys, and bypassable only if it is" (seed: u64) {
  sketch = random_sketch(seed)
  picture = picture_of(sketch.source())
  words = words_in(picture)
  waves = sketch.waves()
  for gate in sketch.gates() {
    [name] = words.filter(word => word.class == "heading" and word.text == gate.name)
      else panic("{gate.name} isn't drawn once")
    above = Set.of(
      words.filter(word => word.class == "ability" and word.y < name.y).map(word => word.text)
    )
    is_reached = waves.has(gate.from) or (waves.has(gate.to) and not gate.is_one_way)
    opens = is_reached and gate.is_open(Set.of(waves.keys()))
    expect (wave_at(words, name.y) is not none) == opens
    expect not opens or gate.is_open(above)

    drawn = picture.lines().first_where(line => line.contains(">{gate.name}</text>")) else ""
    without = sketch.without(gate).waves()
    expect drawn.contains("bypassable") == (without.has(gate.from) and without.has(gate.to))
  }
}

test "the legend explains each kind of line" {
  texts = words_in(picture_of("start A\narea A")).map(word => word.text)
  expect texts.has(
    each(
      "an ability opens a gate",
      "a gate leads on",
      "a one-way drop",
      "a long return to an earlier area",
    )
  )
}

test "there's no unreachable panel if everything is reached" {
  expect not picture_of("start A\narea A").contains("Unreachable")
  expect picture_of("start A\narea A\narea B").contains("Unreachable")
}

const example: Str = embed "../examples/lantern-deep.world"

test "the example world has bypasses, long returns, a trap and a sealed gate" {
  texts = words_in(picture_of(example)).map(word => word.text)
  expect texts.has("18 areas · 7 waves · up to 3 goals open at once · 2 of 11 gates bypassable")
  expect texts.has(each("way back opens in wave 4", "no way back", "out of reach: Wings"))
  expect texts.filter(text => text.starts_with("bypassable"))
    == ["bypassable from Quarry", "bypassable from Belfry"]
  expect texts.filter_map(text => text.strip_prefix("long return to wave ")) == ["1", "3", "1"]
}
