// Reads a finished SVG back into what a person would see in it: boxes, words, lines and stripes,
// where they are on the page. It knows nothing of how the program placed them.

import ./colors

pub data Spot { x: Int, y: Int }
pub data Bounds { left: Int, top: Int, right: Int, bottom: Int }

// A piece of text, with the anchor of its baseline. An ability's color is its pill's.
pub data Word { class: Text, text: Text, color: Text, at: Spot }

pub data Frame { bounds: Bounds, is_gate: Bool, outline: Text, is_dashed: Bool, words: List<Word> }

pub data Pen { color: Text, width: Text, dashes: Text, is_lit: Bool }

// A line is one path, which may fork. Each piece is straight, or curves within the rectangle
// between its ends.
pub data Trace { pen: Pen, pieces: List<(Spot, Spot)>, arrow_tips: List<Spot> = [] }

pub data Drawing {
  page: Bounds,
  words: List<Word> = [],  // All of them, whether or not they're in a box.
  boxes: List<Frame> = [],
  lines: List<Trace> = [],  // The legend's samples are among them.
  pips: List<Spot> = [],
  stripes: List<Bounds> = [],  // One lies behind each row of finds.
  panel: Bounds? = none,       // The hatched one.
}

pub fn Bounds.holds(self, inner: Bounds) -> Bool {
  @left <= inner.left and inner.right <= @right and @top <= inner.top and inner.bottom <= @bottom
}

pub fn Bounds.overlaps(self, other: Bounds) -> Bool {
  @left < other.right and other.left < @right and @top < other.bottom and other.top < @bottom
}

// An element's opening tag, and how far the groups around it have moved it.
type Tag { source: Str, origin: Spot }

fn Tag.get(self, name: Str) -> Str {
  (_, some(rest)) = @source.cut_text(" {name}='") else return ""
  rest.cut('\'').0
}

// The whole numbers in an attribute, such as a path or a translation.
fn numbers_in(value: Str) -> List<Int> {
  value.replace("-", " -").split_in(separators).filter_map(part => part.to_int())
}

const separators = ascii_set_where(byte => not byte.is_digit() and byte != '-')

// As in SVG, a number that's left out is 0.
fn Tag.number(self, name: Str) -> Int { numbers_in(@get(name)).first() else 0 }

fn Tag.spot(self, x: Int, y: Int) -> Spot { Spot { x: @origin.x + x, y: @origin.y + y } }

fn Tag.rectangle(self) -> Bounds {
  Spot { x, y } = @spot(@number("x"), @number("y"))
  Bounds { left: x, top: y, right: x + @number("width"), bottom: y + @number("height") }
}

// A gate's frame goes clockwise, from the left end of its top edge.
fn Tag.octagon(self) -> Bounds {
  [x, y, across, cut, _, down, ..] = numbers_in(@get("d")) else panic("it's an octagon")
  Spot { x: left, y: top } = @spot(x - cut, y)
  Bounds { left, top, right: left + across + 2 * cut, bottom: top + down + 2 * cut }
}

fn Tag.frame(self) -> Frame {
  is_gate = @source.starts_with("path ")
  Frame {
    bounds: if is_gate { @octagon() } else { @rectangle() },
    is_gate,
    outline: @get("stroke"),
    is_dashed: @get("stroke-dasharray") != "none",
    words: [],
  }
}

fn Tag.pieces(self) -> List<(Spot, Spot)> {
  var pieces = List<(Spot, Spot)>(), at = @origin
  for step in @get("d").replace("M", "|M").replace("V", "|V").replace("C", "|C").split('|') {
    to = match numbers_in(step) {
      [] => continue
      [y] => Spot { x: at.x, y: @origin.y + y }
      [x, y] | [_, _, _, _, x, y] => @spot(x, y)
      else => panic("a line only moves, falls or curves")
    }

    if not step.starts_with("M") { pieces.push((at, to)) }
    at = to
  }

  pieces
}

fn Tag.trace(self, is_lit: Bool) -> Trace {
  (color, width, dashes) = (@get("stroke"), @get("stroke-width"), @get("stroke-dasharray"))
  Trace { pen: Pen { color, width, dashes, is_lit }, pieces: @pieces() }
}

fn Tag.arrow_tips(self) -> List<Spot> {
  @get("d").split('M').filter_map(head => {
    [x, y, ..] = numbers_in(head) else return none
    @spot(x, y)
  })
}

pub fn read(picture: Str) -> Drawing {
  svg = Tag { source: picture.cut('>').0, origin: Spot { x: 0, y: 0 } }
  var drawing = Drawing { page: svg.rectangle() }
  expect numbers_in(svg.get("viewBox")) == [0, 0, drawing.page.right, drawing.page.bottom]

  // A box is a group that begins with a frame.
  var origins: List<Spot> = [svg.origin], is_in_box = false, pill = ""
  for piece in picture.split('<') {
    (source, content) = piece.cut('>')
    tag = Tag { source, origin: origins[origins.size - 1] }
    fill = tag.get("fill")
    match source.cut(' ').0 {
      "g" => origins.push(match numbers_in(tag.get("transform")) {
        [x, y] => tag.spot(x, y)
        else => tag.origin
      })
      "/g" => {
        _ = origins.pop()
        is_in_box = false
      }
      "text" => {
        at = tag.spot(tag.number("x"), tag.number("y"))
        class = tag.get("class")
        color = if class == "ability" { pill[..] } else { fill }
        word = Word { class, text: content else "", color, at }
        if is_in_box and edit drawing.boxes.last() is some(box) { box.words.push(word) }
        drawing.words.push(word)
      }
      "rect" | "path" if fill == colors.place or fill == colors.gate => {
        drawing.boxes.push(tag.frame())
        is_in_box = true
      }
      "rect" if is_in_box => pill = fill
      "rect" if fill == colors.band => drawing.stripes.push(tag.rectangle())
      "rect" if fill == "url(#hatch)" => drawing.panel = tag.rectangle()
      "circle" => drawing.pips.push(tag.spot(tag.number("cx"), tag.number("cy")))
      "path" if is_in_box => {}
      "path" if fill != "none" => if edit drawing.lines.last() is some(line) {
        line.arrow_tips = tag.arrow_tips()
      }

      // A line that's drawn again over itself has a glow around it.
      "path" => {
        is_lit = drawing.lines.last() is some(under)
          and under.arrow_tips.is_empty()
          and under.pieces == tag.pieces()
        if is_lit { _ = drawing.lines.pop() }
        drawing.lines.push(tag.trace(is_lit))
      }
      else => {}
    }
  }

  drawing
}

pub fn Frame.words_of(self, class: Str) -> List<Word> { @words.filter(word => word.class == class) }

// All that the box says in one style, as if it had never been wrapped.
pub fn Frame.says(self, class: Str) -> Text { @words_of(class).map(word => word.text).join(" ") }

// A gate's name, or a place's list of areas.
pub fn Frame.title(self) -> Text {
  @says(if @is_gate { "heading" } else { "caption" })
}

// The first two names in a gate's captions, which read "NEAR → FAR".
pub fn Frame.sides(self) -> (Text, Text) {
  [near, "→", far, ..] = @says("caption").words().list() else panic("a gate names its sides")
  (near, far)
}

pub fn Drawing.gate(self, name: Str) -> Frame {
  [box] =
    @boxes.filter(box => box.is_gate and box.title() == name) else panic("{name} isn't drawn once")
  box
}

pub fn Drawing.ability(self, name: Str) -> Word {
  @words.first_where(word => word.class == "ability" and word.text == name)
    else panic("{name} isn't drawn")
}

pub fn Drawing.home_of(self, ability: Str) -> Frame {
  word = @ability(ability)
  @boxes.first_where(box => box.words.has(word)) else panic("{ability} is in no box")
}

pub fn Trace.start(self) -> Spot { @pieces[0].0 }

// The points that no piece goes on from.
pub fn Trace.ends(self) -> List<Spot> {
  @pieces.map(piece => piece.1).filter(end => not @pieces.any(piece => piece.0 == end))
}
