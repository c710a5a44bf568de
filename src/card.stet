// A card is a box of centered rows of labels. It takes its size from what it holds.

import markup
import unicode
import unicode/wrapping
import ./colors
import ./layout { Point }

const padding = 12
const label_gap = 6
const row_width = 190  // Rows wrap here, unless there's enough text to make the card very tall.

// `before` and `after` are the room on each side of the text, for an icon and a pill's round ends.
pub table Style | font_size: Int | weight: Int | height: Int | before: Int | after: Int {
  heading       | 13             | 700         | 18          | 0           | 0
  caption       | 11             | 400         | 16          | 0           | 0
  note          | 11             | 700         | 16          | 0           | 0
  ability       | 13             | 700         | 29          | 28          | 10
  treasure      | 12             | 400         | 27          | 23          | 9
  key           | 12             | 700         | 20          | 20          | 0
}

pub data Label { style: Style, text: Text, color: Text }
pub type Shape = rounded | chamfered

pub data Card { shape: Shape, outline: Text, is_dashed: Bool = false, rows: List<List<Label>> }

pub spec fn Label.is_find(self, name: Text) -> Bool {
  @style is :ability | :treasure and @text == name
}

// How many times these rows show the find. A key on a gate only refers to it.
pub spec fn times_shown(rows: [List<Label>], name: Text) -> Int {
  rows.sum(row => row.count(label => label.is_find(name)))
}

pub spec fn has_no_finds(rows: [List<Label>]) -> Bool {
  every name: Text { times_shown(rows, name) == 0 }
}

pub spec fn are_all(rows: [List<Label>], style: Style, color: Str) -> Bool {
  every row in rows {
    every label in row { label.style == style and label.color == color }
  }
}

const wide_letters = "¼½¾ÆæĲŒœŴǼǽΈΉΌΎΏΜΦΨΩωώЂЉЊЋЖМФШЩЪЫЮфшщыюљњ"

// In hundredths of the font's size. The viewer picks the font, so these are at least as wide as
// Helvetica's, bold or not.
fn char_width(char: Char) -> Int {
  match char {
    ' ' | 'i' | 'j' | 'l' | 'I' | '.' | ',' | '\'' | '‘' | '’' => 29
    'f' | 't' | 'r' | '-' | '(' | ')' => 39
    'b' | 'd' | 'g' | 'h' | 'n' | 'o' | 'p' | 'q' | 'u' | '?' => 62
    'G' | 'O' | 'Q' => 78
    'm' | 'w' | 'M' | 'W' | '%' => 95
    '@' | '→' => 102
    'A'..='Z' | '&' => 74
    '!'..='~' => 59

    // These take no room in a terminal, or little, but a picture shows a wide mark for each.
    '\u{0}'..='\u{1f}' | '\u{7f}'..='\u{9f}' | '\u{fffd}'..='\u{ffff}' => 125
    _ if unicode.char_width(char) == 0 => 0

    // These are the alphabets from Latin to Arabic. Any other script or symbol may be wide.
    '\u{a0}'..='\u{6ff}' => if wide_letters.chars.has(char) { 110 } else { 78 }
    else => 125
  }
}

pub fn text_width(text: Str, font_size: Int) -> Int {
  var hundredths = 0
  for char in text.chars { hundredths += char_width(char) }
  (hundredths * font_size).ceil_div(100)
}

fn Label.width(self) -> Int {
  @style.before + text_width(@text, @style.font_size) + @style.after
}

fn width_of(row: [Label]) -> Int { row.sum(label => label.width() + label_gap) - label_gap }
fn height_of(row: [Label]) -> Int { row.map(label => label.style.height).max() else 0 }

fn wrap_width(total_width: Int, row_height: Int) -> Int {
  max(row_width, (total_width * row_height * 2).isqrt())
}

fn is_right_to_left(char: Char) -> Bool {
  char is '\u{590}'..='\u{8ff}' | '\u{200f}' | '\u{fb1d}'..='\u{fdff}' | '\u{fe70}'..='\u{fefe}'
    or char is '\u{10800}'..='\u{10fff}' | '\u{1e800}'..='\u{1efff}'
}

// A name that can share a label with other words. A viewer would let a right-to-left name reorder
// them, so it's put between isolating marks, and any such controls of its own are left out.
pub fn isolated(name: Str) -> Text {
  var kept = ""
  for char in name.chars {
    if char is not '\u{202a}'..='\u{202e}' | '\u{2066}'..='\u{2069}' { kept.push_char(char) }
  }

  if kept.chars.any(is_right_to_left) { "\u{2068}{kept}\u{2069}" } else { kept }
}

// Breaks text into rows at its spaces.
pub fn paragraph(style: Style, text: Str, color: Str) -> List<List<Label>> {
  claim are_all(result, style, color)
  claim if style is not :ability | :treasure { has_no_finds(result) }

  limit = wrap_width(text_width(text, style.font_size), style.height)
  lines = wrapping.at_spaces(text, F64(limit), word => F64(text_width(word, style.font_size)))
  lines.map(line => [Label { style, text: line, color }])
}

// Fills rows with whole labels.
pub fn flow(labels: [Label]) -> List<List<Label>> {
  claim every row in result {
    every label in row { labels.has(label) }
  }

  claim every name: Text {
    times_shown(result, name) == labels.count(label => label.is_find(name))
  }

  limit = wrap_width(width_of(labels) + label_gap, height_of(labels))
  var rows = List<List<Label>>()
  for at, label in labels {
    invariant every row in rows {
      every placed in row { labels.has(placed) }
    }

    invariant every name: Text {
      times_shown(rows, name) == labels[..at].count(done => done.is_find(name))
    }

    if edit rows.last() is some(row) and width_of(row) + label_gap + label.width() <= limit {
      row.push(label)
    } else {
      rows.push([label])
    }
  }

  rows
}

// Breaks text into rows between these phrases, and never in the middle of one.
pub fn unbroken(style: Style, phrases: [Text], color: Str) -> List<List<Label>> {
  claim are_all(result, style, color)
  claim if style is not :ability | :treasure { has_no_finds(result) }

  rows = flow(phrases.map(text => Label { style, text, color }))
  rows.map(row => [Label { style, text: row.map(label => label.text).join(" "), color }])
}

pub fn Card.width(self) -> Int {
  (@rows.map(row => width_of(row)).max() else 0) + 2 * padding + 4
}

pub fn Card.height(self) -> Int { @rows.sum(row => height_of(row)) + 2 * padding - 4 }

fn key_icon(x: Int, y: Int, color: Str) -> Html {
  path = "M{x + 7} {y}a3.2 3.2 0 1 0 0 .1zh9v4m-4 -4v3"
  "<path d='{path}' fill='none' stroke='{color}' stroke-width='1.8' stroke-linejoin='round'/>"
}

fn gem_icon(x: Int, y: Int, color: Str) -> Html {
  path = "M{x} {y}l5 -5l5 5l-5 5z"
  "<path d='{path}' fill='{color}'/>"
}

// `y` is the middle of the label's row.
pub fn Label.draw(self, x: Int, y: Int) -> Html {
  (top, width, height) = (y - @style.height / 2 + 3, @width(), @style.height - 5)
  decoration: Html = match @style {
    :ability => "<rect x='{x}' y='{top}' width='{width}' height='{height}' rx='12' fill='{@color}'/>{key_icon(x + 8, y + 1, colors.page)}"
    :treasure => "<rect x='{x}' y='{top}' width='{width}' height='{height}' rx='11' fill='{colors.page}'/>{gem_icon(x + 8, y + 1, colors.muted)}"
    :key => key_icon(x, y, @color)
    :heading | :caption | :note => ""
  }

  center = x + (width + @style.before - @style.after) / 2
  ink = if @style is :ability { colors.page } else { @color[..] }
  """
    {decoration}<text class='{@style.name}' x='{center}' y='{y + 5}' font-size='{@style.font_size}' font-weight='{@style.weight}' text-anchor='middle' fill='{ink}'>{@text}</text>
    """
}

fn Card.draw_frame(self, corner: Point) -> Html {
  (x, y, width, height) = (corner.x, corner.y, @width(), @height())
  dashes = if @is_dashed { "6 4" } else { "none" }
  match @shape {
    :rounded => "<rect x='{x}' y='{y}' width='{width}' height='{height}' rx='12' fill='{colors.place}' stroke='{@outline}' stroke-width='1.5' stroke-dasharray='{dashes}'/>"
    :chamfered => {
      path =
        "M{x + 10} {y}h{width - 20}l10 10v{height - 20}l-10 10h{20 - width}l-10 -10v{20 - height}z"
      "<path d='{path}' fill='{colors.gate}' stroke='{@outline}' stroke-width='1.5' stroke-dasharray='{dashes}'/>"
    }
  }
}

pub fn Card.draw(self, corner: Point) -> Html {
  var parts: List<Html> = [@draw_frame(corner)], top = corner.y + padding - 3
  center = corner.x + @width() / 2
  for row in @rows {
    var x = center - width_of(row) / 2
    height = height_of(row)
    for label in row {
      parts.push(label.draw(x, top + height / 2))
      x += label.width() + label_gap
    }

    top += height
  }

  "<g>{parts}</g>\n"
}
