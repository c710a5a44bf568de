// Reads a world file. README.md describes the format.

import unicode
import ./world { Area, AreaId, Find, FindId, Gate, World }

// `line` is none for a mistake in the file as a whole.
pub data Mistake { line: Int?, message: Text }

type Keyword = world | start | end | area | path | drop | gate

table form(keyword: Keyword) -> Str {
  :world => "world TITLE"
  :start => "start AREA"
  :end   => "end AREA"
  :area  => "area NAME, or area NAME: FIND, FIND"
  :path  => "path AREA <-> AREA"
  :drop  => "drop AREA -> AREA"
  :gate  => "gate NAME: AREA <-> AREA needs ABILITY + ABILITY | ABILITY"
}

// These separate names, so a name can't contain one.
const separators: List<Text> = [":", ",", "+", "|", "->", " needs "]

// A line's keyword and the rest of its words, with one space between them.
type Line { number: Int, keyword: Keyword, rest: Text }

fn Line.mistake(self, message: Str) -> Mistake { Mistake { line: @number, message } }

fn Line.malformed(self) -> Mistake { @mistake("expected {form(@keyword)}") }

fn Line.name(self, written: Str) -> Text {
  name = written.trim()
  if name.is_empty() { fail @malformed() }
  if separators.first_where(separator => name.contains(separator)) is some(separator) {
    fail @mistake("the name \"{name}\" can't contain \"{separator.trim()}\"")
  }

  name
}

// Returns the lines that aren't blank, without their comments. Each ends with LF, CR LF or CR.
fn read_lines(text: Str) -> List<Line> {
  var lines = List<Line>()
  unified = text.trim_prefix("\u{feff}").replace("\r\n", "\n").replace("\r", "\n")
  for at, written in unified.lines() {
    words = unicode.words(written)
    first = words.first() else continue
    if first.starts_with("#") { continue }
    keyword = Keyword.from_name(first) else fail Mistake {
      line: at + 1,
      message: "expected world, start, end, area, path, drop or gate, but found \"{first}\"",
    }

    end = words.find("#") else words.size
    lines.push(Line { number: at + 1, keyword, rest: words[1..end].join(" ") })
  }

  lines
}

// The world so far, with its areas and finds by `unicode.name_key`.
type Reader {
  world: World,
  area_ids: Map<Text, AreaId> = Map(),
  find_ids: Map<Text, FindId> = Map(),
}

// No two finds can have one name, since the name leads back to the find.
spec fn Reader.indexes_finds(self) -> Bool {
  every at, find in @world.finds {
    @find_ids.get(unicode.name_key(find.name)) is some(id) and Int(id) == at
  }
}

fn Reader.declare_area(edit self, line: Line) {
  proved require @indexes_finds()
  claim @indexes_finds()

  (written, listed) = line.rest.cut(':')
  var area = Area { name: line.name(written) }

  // In a gate's line, that word is where the areas end.
  if area.name.words().has("needs") {
    fail line.mistake(`an area's name can't have the word "needs", but "Needs" will do`)
  }

  key = unicode.name_key(area.name)
  if @area_ids.has(key) {
    fail line.mistake("the area \"{area.name}\" is listed twice")
  }

  if listed is some(finds) {
    for find in finds.split(',') { _ = area.finds.push_unique(@declare_find(line.name(find))) }
  }

  @area_ids[key] = AreaId(@world.areas.size)
  @world.areas.push(area)
}

// Several areas may hold the same find.
fn Reader.declare_find(edit self, name: Str) -> FindId {
  proved require @indexes_finds()
  claim @indexes_finds()

  key = unicode.name_key(name)
  if @find_ids.get(key) is some(known) { return known }
  id = FindId(@world.finds.size)
  @find_ids[key] = id
  @world.finds.push(Find { name })
  id
}

fn Reader.area(self, line: Line, written: Str) -> AreaId {
  name = line.name(written)
  @area_ids.get(unicode.name_key(name)) else fail line.mistake("no area is named \"{name}\"")
}

fn Reader.ability(self, line: Line, written: Str) -> FindId {
  name = line.name(written)
  @find_ids.get(unicode.name_key(name)) else fail line.mistake("no area holds \"{name}\"")
}

// Reads the areas on both sides of an arrow.
fn Reader.ends(self, line: Line, written: Str, arrow: Str) -> (AreaId, AreaId) {
  (before, some(after)) = written.cut_text(arrow) else fail line.malformed()
  from = @area(line, before)
  to = @area(line, after)
  if from == to {
    fail line.mistake("a {line.keyword.name} has to join two different areas")
  }

  (from, to)
}

// Finds aren't counted, so a second of the same name would ask for nothing more.
fn Reader.key_set(self, line: Line, written: Str) -> List<FindId> {
  var keys = List<FindId>()
  for piece in written.split('+') {
    key = @ability(line, piece)
    if keys.has(key) {
      name = @world.finds[key].name
      fail line.mistake("a key set names \"{name}\" twice, but each piece needs its own name")
    }

    keys.push(key)
  }

  keys
}

fn Reader.gate(self, line: Line) -> Gate {
  (name, some(details)) = line.rest.cut(':') else fail line.malformed()
  (sides, some(needs)) = details.cut_text(" needs ") else fail line.malformed()
  is_one_way = not sides.contains("<->")
  (from, to) = @ends(line, sides, if is_one_way { "->" } else { "<->" })
  var key_sets = List<List<FindId>>()
  for choice in needs.split('|') { _ = key_sets.push_unique(@key_set(line, choice)) }

  Gate { name: line.name(name), from, to, is_one_way, key_sets }
}

fn only_line(lines: [Line], keyword: Keyword) -> Line? {
  matching = lines.filter(line => line.keyword == keyword)
  if matching.get(1) is some(second) {
    article = if keyword is :end { "an" } else { "a" }
    fail second.mistake("there's already {article} {keyword.name} line")
  }

  matching.first()
}

pub fn read_world(text: Str) -> World {
  claim if succeeds { result.has_distinct_finds() }

  lines = read_lines(text)
  var reader = Reader {
    world: World { title: "Keys and gates", start: AreaId(0), areas: [], finds: [], gates: [] },
  }

  // Areas come first, so that a line can name one that's listed further down.
  for line in lines {
    if line.keyword is :area { reader.declare_area(line) }
  }

  for line in lines {
    match line.keyword {
      :path => {
        (first, second) = reader.ends(line, line.rest, "<->")
        reader.world.add_path(first, second)
      }
      :drop => {
        if line.rest.contains("<->") { fail line.malformed() }
        (from, to) = reader.ends(line, line.rest, "->")
        reader.world.add_drop(from, to)
      }
      :gate => reader.world.add_gate(reader.gate(line))
      :world | :start | :end | :area => {}
    }
  }

  if only_line(lines, :world) is some(line) {
    if line.rest.is_empty() { fail line.malformed() }
    reader.world.title = line.rest
  }

  start = only_line(lines, :start) else fail Mistake {
    line: none,
    message: "there's no line that says where to start, as in \"start Village\"",
  }

  reader.world.start = reader.area(start, start.rest)
  if only_line(lines, :end) is some(line) {
    end = reader.area(line, line.rest)
    if end == reader.world.start { fail line.mistake("the ending can't be the start") }
    reader.world.end = end
  }

  reader.world
}
