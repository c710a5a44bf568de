// Draws the whole picture: a heading and a legend, then the rows, with each wave's counts in a
// gutter beside them.

import markup
import ./alarms { Alarms, Notice }
import ./captions
import ./card { Card }
import ./chart { Chart, Line, Row }
import ./colors
import ./layout { Layout, Point, Route, Span, Stroke }
import ./pens
import ./progression { Progression, Wave }
import ./rules
import ./world { World }

const margin = 32
const gutter_width = 220
const min_width = 900
const row_padding = 18
const card_gap = 20
const pips_that_fit = 12

// A part of the picture, drawn from its own top edge.
type Section { height: Int, drawing: Html }

fn text(x: Int, y: Int, font_size: Int, color: Str, words: Str) -> Html {
  "<text x='{x}' y='{y}' font-size='{font_size}' fill='{color}'>{words}</text>"
}

fn bold_text(x: Int, y: Int, font_size: Int, color: Str, words: Str) -> Html {
  "<g font-weight='700'>{text(x, y, font_size, color, words)}</g>"
}

fn count(number: Int, noun: Str) -> Text { number.with_noun(noun, "{noun}s") }

const title_size = 28

fn heading(world: World, progression: Progression, notice: Notice?) -> Section {
  most_goals = progression.waves.map(wave => wave.goals).max() else 0
  bypassable = progression.gates.items.count(gate => gate.bypass is not none)
  summary = [
    count(world.areas.size, "area"),
    count(progression.waves.size, "wave"),
    "up to {count(most_goals, "goal")} open at once",
    "{bypassable.with_commas()} of {count(world.gates.size, "gate")} bypassable",
  ].join(" · ")

  title = bold_text(margin, 56, title_size, colors.bright, world.title)
  drawing: Html = "{title}{text(margin, 82, 14, colors.muted, summary)}\n"
  line = notice else return Section { height: 104, drawing }
  Section {
    height: 130,
    drawing: "{drawing}<text x='{margin}' y='108' font-size='16' font-weight='700' fill='{line.color}'>{line.words}</text>\n",
  }
}

// A short line, for the legend.
fn sample_at(x: Int) -> Route {
  (start, end) = (Point { x, y: 0 }, Point { x, y: 24 })
  Route { start, strokes: [Stroke { from: start, to: end }], ends: [end] }
}

fn legend_row(samples: [(Int, Html, Text)]) -> Html {
  entries: List<Html> = samples.map(((x, sample, meaning)) => {
    "<g transform='translate({margin + x} 0)'>{sample}{text(26, 16, 12, colors.muted, meaning)}</g>"
  })

  "{entries}"
}

// The legend's second row.
fn outlines_legend(red: Str, red_box_meaning: Str) -> Html {
  box: Html =
    "<rect y='4' width='18' height='16' rx='4' fill='none' stroke='{red}' stroke-width='1.5'/>"
  gate: Html = "<polygon points='4,4 14,4 18,8 18,16 14,20 4,20 0,16 0,8' fill='none' stroke='{colors.bypass}' stroke-width='1.5' stroke-dasharray='4 3'/>"
  legend_row([
    (0, box, red_box_meaning),
    (360, gate, "a dashed gate is bypassable: both sides can be reached without it"),
  ])
}

fn legend(alarms: Alarms) -> Section {
  samples: List<(Int, Html, Text)> = [
    (0, pens.key(sample_at(8), colors.ability(0)), "an ability opens a gate"),
    (200, pens.passage(sample_at(8)), "a gate leads on"),
    (360, pens.drop(sample_at(8)), "a one-way drop"),
    (520, pens.long_return(sample_at(8)), "a long return to an earlier area"),
  ]

  lines = legend_row(samples)
  meaning = alarms.red_box_meaning else return Section { height: 44, drawing: lines }
  Section {
    height: 74,
    drawing: "{lines}<g transform='translate(0 30)'>{outlines_legend(alarms.color, meaning)}</g>",
  }
}

fn finds_gutter(number: Int, wave: Wave, top: Int) -> Html {
  var parts: List<Html> = [
    bold_text(margin, top + 24, 11, colors.muted, "WAVE {number}"),
    bold_text(margin, top + 44, 16, colors.bright, "{count(wave.goals, "goal")} open"),
    text(
      margin,
      top + 76,
      11,
      colors.muted,
      "{wave.connected_areas.with_commas()} of {count(wave.reached_areas, "area")} freely connected",
    ),
  ]

  // The pips close up into a bar when there are many.
  for pip in 0..wave.goals {
    x = margin + 4 + pip * 13 * pips_that_fit / max(wave.goals, pips_that_fit)
    parts.push("<circle cx='{x}' cy='{top + 56}' r='4' fill='{colors.bright}'/>")
  }

  "{parts}\n"
}

fn gates_gutter(wave: Wave, top: Int) -> Html {
  opened = bold_text(
    margin,
    top + 44,
    13,
    colors.muted,
    wave.opened_gates.with_noun("gate opens", "gates open"),
  )
  if wave.waiting_gates == 0 { return opened }
  waiting = "{wave.waiting_gates.with_commas()} seen but still shut"
  "{opened}{text(margin, top + 62, 11, colors.muted, waiting)}\n"
}

// A row's band takes half of the gap above it and half of the gap below.
fn band_of(row: Row, layers: [Span]) -> Span {
  (top, bottom) = (layers[row.first_layer].top, layers[row.last_layer].bottom)
  Span {
    top: if layers.get(row.first_layer - 1) is some(above) {
      (above.bottom + top) / 2
    } else {
      top - row_padding
    },
    bottom: if layers.get(row.last_layer + 1) is some(below) {
      (bottom + below.top) / 2
    } else {
      bottom + row_padding
    },
  }
}

fn draw_row(row: Row, band: Span, wave: Wave, width: Int) -> Html {
  match row.kind {
    :gates => gates_gutter(wave, band.top)
    :finds => "<rect y='{band.top}' width='{width}' height='{band.bottom - band.top}' fill='{colors.band}'/>{finds_gutter(row.wave, wave, band.top)}"
  }
}

fn draw_line(chart: Chart, line: Line, route: Route) -> Html {
  match line.kind {
    :key(find) => pens.key(route, captions.key_color(chart.palette, find))
    :passage => pens.passage(route)
    :drop => pens.drop(route)
    :long_return => pens.long_return(route)
  }
}

fn rows(chart: Chart, placed: Layout, progression: Progression, width: Int) -> Section {
  var backdrop = List<Html>(), graph = List<Html>(), bottom = 0
  for row in chart.rows {
    band = band_of(row, placed.layers)
    backdrop.push(draw_row(row, band, progression.waves[row.wave - 1], width))
    bottom = band.bottom
  }

  for at, line in chart.lines { graph.push(draw_line(chart, line, placed.routes[at])) }
  for at, node in chart.nodes { graph.push(node.card.draw(placed.corners[at])) }
  left = gutter_width + (width - margin - gutter_width - placed.width) / 2
  Section {
    height: row_padding + bottom,
    drawing: "<g transform='translate(0 {row_padding})'>{backdrop}<g transform='translate({left} 0)'>\n{graph}</g></g>",
  }
}

// A hatched panel below the rows, which no line leads to. Its cards fill it from left to right.
fn unreachable(cards: [Card], width: Int, color: Str) -> Section {
  if cards.is_empty() { return Section { height: 0, drawing: "" } }
  top = margin + row_padding
  var drawn = List<Html>(), corner = Point { x: gutter_width, y: top }, bottom = top + 40
  for each_card in cards {
    if corner.x > gutter_width and corner.x + each_card.width() > width - margin {
      corner = Point { x: gutter_width, y: bottom + card_gap }
    }

    drawn.push(each_card.draw(corner))
    bottom = max(bottom, corner.y + each_card.height())
    corner.x += each_card.width() + card_gap
  }

  height = bottom + row_padding
  Section {
    height,
    drawing: """
      <pattern id='hatch' width='12' height='12' patternUnits='userSpaceOnUse' patternTransform='rotate(45)'><rect width='5' height='12' fill='{color}' opacity='0.07'/></pattern>
      <rect x='{margin / 2}' y='{margin}' width='{width - margin}' height='{height - margin}' rx='12' fill='url(#hatch)' stroke='{color}' stroke-opacity='0.5'/>
      {bold_text(margin, top + 12, 16, color, "Unreachable")}
      {text(margin, top + 32, 11, colors.muted, "No wave opens or reaches these.")}
      {drawn}
      """,
  }
}

// Decides what each card says and where it goes. The proofs end here, and the rest is ink.
fn plan(world: World, progression: Progression) -> (Chart, Layout) {
  proved require world.has_distinct_finds(), progression.is_true_of(world)
  claim rules.hangs_gates_below_keys(world, result.0, result.1)
  claim rules.shows_finds_once(world, result.0), rules.shows_finds_earliest(world, result.0)
  claim rules.marks_true_bypasses(world, result.0)
  claim rules.shows_gates_once(world, result.0)

  composed = chart.compose(world, progression)
  placed = composed.lay_out()
  proof rules.follow_from_analysis(world, progression, composed, placed)
  (composed, placed)
}

pub fn draw(world: World, progression: Progression) -> Text {
  proved require world.has_distinct_finds(), progression.is_true_of(world)

  (composed, placed) = plan(world, progression)
  title_width = card.text_width(world.title, title_size) + 2 * margin
  left_out = composed.unreachable.map(apart => apart.card)
  widest_card = left_out.map(each_card => each_card.width()).max() else 0
  width = max(max(min_width, title_width), gutter_width + max(placed.width, widest_card) + margin)
  alarms = Alarms(progression.verdict)
  sections = [
    heading(world, progression, alarms.notice),
    legend(alarms),
    rows(composed, placed, progression, width),
    unreachable(left_out, width, alarms.color),
  ]
  var parts = List<Html>(), height = 0
  for section in sections {
    parts.push("<g transform='translate(0 {height})'>{section.drawing}</g>\n")
    height += section.height
  }

  height += margin
  picture: Html = """
    <svg xmlns='http://www.w3.org/2000/svg' width='{width}' height='{height}' viewBox='0 0 {width} {height}' font-family='Helvetica, Arial, sans-serif'>
    <title>{world.title}</title>
    <rect width='{width}' height='{height}' fill='{colors.page}'/>
    {parts}</svg>

    """
  picture.xml()
}
