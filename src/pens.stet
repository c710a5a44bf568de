// Draws each kind of line.

import markup
import ./colors
import ./layout { Point, Route }

// Each stroke leaves and arrives vertically, so that strokes join without a corner.
fn path_of(route: Route) -> Text {
  var path = "", pen: Point? = none
  for stroke in route.strokes {
    (from, to) = (stroke.from, stroke.to)
    middle = (from.y + to.y) / 2
    if pen != from { path.add("M{from.x} {from.y}") }
    path.add(
      if from.x == to.x { "V{to.y}" } else { "C{from.x} {middle} {to.x} {middle} {to.x} {to.y}" }
    )
    pen = to
  }

  path
}

fn stroke(path: Str, color: Str, width: F64, dashes: Str = "none") -> Html {
  "<path d='{path}' fill='none' stroke='{color}' stroke-width='{width}' stroke-dasharray='{dashes}'/>"
}

fn arrows(route: Route, color: Str, width: F64, dashes: Str = "none") -> Html {
  heads = route.ends.map(tip => "M{tip.x} {tip.y}l-5 -9h10z").join("")
  "{stroke(path_of(route), color, width, dashes)}<path d='{heads}' fill='{color}'/>\n"
}

pub fn key(route: Route, color: Str) -> Html { arrows(route, color, 2.5) }
pub fn passage(route: Route) -> Html { arrows(route, colors.muted, 1.5) }
pub fn drop(route: Route) -> Html { arrows(route, colors.bright, 2.0, dashes: "2 4") }

// The arrow points up, at the place that the player returns to.
pub fn long_return(route: Route) -> Html {
  path = path_of(route)
  glow: List<Html> = [13.0, 7.0].map(width => stroke(path, colors.long_return, width))
  arrow = "M{route.start.x} {route.start.y}l-7 12h14z"
  "<g stroke-opacity='0.16'>{glow}</g>{stroke(path, colors.long_return, 2.5)}<path d='{arrow}' fill='{colors.long_return}'/>\n"
}
