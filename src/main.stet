// keys-and-gates [WORLD] [--out FILE]

import cli
import io
import system
import ./parse
import ./places { PlaceId }
import ./progression { Progression }
import ./svg
import ./world { World }

// Draws a chart of what unlocks what in a game world, as SVG.
data Options {
  world: cli.File?,  // the world to chart, or else standard input
  out: cli.File?,    // save the chart here, and don't print it
}

Options is cli.Cli { world as "WORLD", out as "-o --out FILE" }

// `redirected` is the file that standard input comes from, as with `< FILE`.
fn read_source(options: Options, redirected: io.File?) -> Text {
  bytes = if redirected is some(file) {
    file.read_all()
  } else {
    io.reader_or_stdin(options.world?.path()).read_all()
  }

  bytes.into_text() else fail parse.Mistake { line: none, message: "the world isn't UTF-8 text" }
}

fn would_overwrite_world(options: Options, redirected: io.File?) -> Bool {
  output = options.out else return false
  if options.world is some(input) { return io.is_same_file(input.path(), output.path()) }
  redirected is some(file)
    and io.stat(output.path()) is some(saved)
    and saved.is_same_file(file.stat())
}

fn report_mistake(mistake: parse.Mistake) -> u8 {
  message = if mistake.line is some(line) {
    "line {line}: {mistake.message}"
  } else {
    mistake.message
  }

  io.report(1, "keys-and-gates: {system.unquoted_line(message)}")
}

// The waves assume that a player can return from anywhere, so the designer should know where not.
fn warn_of_traps(world: World, analysis: Progression) {
  for id: PlaceId, place in analysis.places.all {
    if place.wave is some(wave)
        and analysis.ways_back[id] is some(way_back)
        and way_back.is_trap() {
      names = system.unquoted_line(place.areas.map(area => world.areas[area].name).join(", "))
      leaves = system.unquoted_line(if way_back is :undecided { "may leave" } else { "leaves" })
      Log.line("keys-and-gates: warning: entering {names} in wave {wave} {leaves} no way back")
    }
  }
}

fn run(options: Options) -> u8 {
  redirected = if options.world is none { io.open_stdin() } else { none }
  if would_overwrite_world(options, redirected) {
    return cli.report(cli.invalid("keys-and-gates", "--out is the world's own file"))
  }

  world = parse.read_world(read_source(options, redirected))
  analysis = progression.analyze(world)
  warn_of_traps(world, analysis)
  picture = svg.draw(world, analysis)
  io.save_or_print(options.out?.path(), add => add(picture))
  0
}

fn main() -> u8 {
  options = cli.read<Options>("keys-and-gates") catch e { return cli.report(e) }
  run(options) catch e {
    match e {
      parse.Mistake(mistake) => report_mistake(mistake)
      io.Error(error) => io.report(2, "keys-and-gates: {error}")
    }
  }
}
