// keys-and-gates [WORLD] [--check | --list] [--out FILE]

import cli
import io
import system
import ./listing
import ./parse
import ./places { PlaceId }
import ./progression { Progression }
import ./report
import ./svg
import ./walks
import ./world { World }

// Draws a chart of what unlocks what in a game world, as SVG.
data Options {
  world: cli.File?,  // the world to chart, or else standard input
  out: cli.File?,  // save the chart or the report here, and don't print it
  check: Bool,  // report whether the game can be finished, and its softlocks, in place of the chart
  list: Bool,  // list the chart's waves as text, in place of the picture
} where not (check and list), "--list and --check can't be given together"

Options is cli.Cli { world as "WORLD", out as "-o --out FILE" }

// Each job is named for what it makes.
type Job = chart | report | list

// What a job has made, which is yet to be saved or printed.
type Output { text: Text, exit_code: u8 = 0 }

fn Options.job(self) -> Job {
  if @check { :report } else if @list { :list } else { :chart }
}

fn read_source(options: Options) -> Text {
  bytes = io.reader_or_stdin(options.world?.path()).read_all()
  bytes.into_text() else fail parse.Mistake { line: none, message: "the world isn't UTF-8 text" }
}

// This goes by what's in the file, since a pipe doesn't say which file it comes from.
fn holds_a_world(file: Path) -> Bool {
  if io.stat(file)?.kind != :file { return false }
  text = io.read(file).into_text() else return false
  _ = parse.read_world(text) catch _ { return false }
  true
}

fn report_mistake(mistake: parse.Mistake) -> u8 {
  message = if mistake.line is some(line) {
    "line {line}: {mistake.message}"
  } else {
    mistake.message
  }

  io.report(1, "keys-and-gates: {system.unquoted_line(message)}")
}

fn warn(message: Str) {
  Log.line("keys-and-gates: warning: {system.unquoted_line(message)}")
}

// The waves assume that a player can return from anywhere, so the designer should know where not.
fn warn_of_traps(world: World, analysis: Progression) {
  for id: PlaceId, place in analysis.places.all {
    if place.wave is some(wave)
        and analysis.ways_back[id] is some(way_back)
        and way_back.is_trap() {
      names = place.areas.map(area => world.areas[area].name).join(", ")
      leaves = if way_back is :undecided { "may leave" } else { "leaves" }
      warn("entering {names} in wave {wave} {leaves} no way back")
    }
  }
}

fn warn_of_verdict(world: World, analysis: Progression) {
  match analysis.verdict {
    :no_ending => warn_of_traps(world, analysis)
    :finishable(found) => for softlock in found {
      warn("softlock: {world.areas[softlock.from].name} -> {world.areas[softlock.to].name}")
    }
    :unfinishable => warn("the game can't be finished")
    :unchecked => warn("the ending was not checked, since there are too many walks")
  }
}

fn make_chart(world: World) -> Output {
  proved require world.has_distinct_finds()

  analysis = progression.analyze(world)
  warn_of_verdict(world, analysis)
  Output { text: svg.draw(world, analysis) }
}

fn make_report(world: World) -> Output {
  claim if succeeds and result.exit_code == 0 { walks.is_always_finishable(world) }

  if world.end is none {
    fail parse.Mistake {
      line: none,
      message: "--check needs a line that names the ending, as in \"end Throne Room\"",
    }
  }

  checked = report.check(world)
  Output { text: checked.written(world), exit_code: checked.exit_code() }
}

fn make_list(world: World) -> Output { Output { text: listing.written(world) } }

fn run(options: Options) -> u8 {
  job = options.job()
  if options.out is some(out) and holds_a_world(out.path()) {
    return cli.report(
      cli.invalid("keys-and-gates", "--out would replace a world with a {job.name}")
    )
  }

  world = parse.read_world(read_source(options))
  output = match job {
    :chart => make_chart(world)
    :report => make_report(world)
    :list => make_list(world)
  }

  io.save_or_print(options.out?.path(), add => add(output.text))
  output.exit_code
}

fn main() -> u8 {
  options = cli.read<Options>("keys-and-gates") catch e { return cli.report(e) }
  run(options) catch e {
    match e {
      parse.Mistake(mistake) => report_mistake(mistake)
      io.Error(error) => io.report(2, "keys-and-gates: {error}")
    }
  }
}
