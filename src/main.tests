import server/scenarios { CommandResult, check_all_or_nothing, read_file, run_command, write_file }
import ./model { random_sketch }

const tiny = "world Tiny\nstart A\narea A: Key\narea B\ngate Door: A <-> B needs Key\n"

fn with_tool(scene: fn()) {
  files: [(Str, [u8])] = [("tiny", tiny), ("binary", [255]), ("old.svg", "old")]
  scenarios.run(main, autostart: false, files: files, scene)
}

test "the chart is the same from a file or standard input, printed or saved" with scenarios {
  with_tool(() => {
    printed = run_command("tiny")
    expect printed.exit_code == 0 and printed.stderr == ""
    expect printed.stdout.starts_with("<svg ") and printed.stdout.ends_with("</svg>\n")
    expect printed.stdout.contains(
      ">2 areas · 2 waves · up to 1 goal open at once · 0 of 1 gate bypassable<"
    )
    expect run_command("", input: tiny) == printed
    expect run_command("tiny --out new.svg") == CommandResult {}
    expect read_file("new.svg") == printed.stdout
  })
}

test "a drop with no way back gets a warning, and the chart is still drawn" with scenarios {
  with_tool(() => {
    expect run_command("-o new.svg", input: "{tiny}area Deep Pit\ndrop B -> Deep Pit")
      == CommandResult {
        stderr: "keys-and-gates: warning: entering Deep Pit in wave 2 leaves no way back\n",
      }

    expect read_file("new.svg") is some(picture) and picture.contains(">no way back<")
  })
}

test "there's a warning for each of the model's traps, and no other" (seed: u64) with scenarios {
  sketch = random_sketch(seed)
  waves = sketch.waves()
  warnings = sketch.boxes()
    .filter(areas => sketch.way_back(areas[0]).starts_with("no way back"))
    .map(areas => "entering {areas.join(", ")} in wave {waves[areas[0]]} leaves no way back")
  stderr = warnings.map(warning => "keys-and-gates: warning: {warning}\n").join("")
  with_tool(() => {
    expect run_command("-o new.svg", input: sketch.source()) == CommandResult { stderr }
  })
}

// At each fork a player can have one of two keys, and the climb needs both keys of some fork.
fn forks(count: Int) -> Text {
  var source = "start A0\narea A0\n"
  for at in 1..=count {
    source.add("area A{at}\narea L{at}: X{at}\narea R{at}: Y{at}\n")
    for side in ["L{at}", "R{at}"] {
      source.add("drop A{at - 1} -> {side}\ndrop {side} -> A{at}\n")
    }
  }

  pairs = List.filled_by(count, at => "X{at + 1} + Y{at + 1}")
  "{source}gate Climb: A{count} -> A0 needs {pairs.join(" | ")}\n"
}

test "a pit with too many routes to try gets a warning that says it may be a trap" with scenarios {
  set_time_limit(120s)
  with_tool(() => {
    expect run_command("", input: forks(3)).stderr.contains("A3 in wave 1 leaves no way back")
    many = run_command("", input: forks(10))
    expect many.stderr.contains("A10 in wave 1 may leave no way back")
    expect many.stdout.contains(">may have no way back<") and not many.stdout.contains("back opens")
  })
}

test "a mistake in the world exits with 1, and leaves the old chart" with scenarios {
  with_tool(() => {
    expect run_command("-o old.svg", input: "start A\narea A\npath A <-> B")
      == CommandResult { exit_code: 1, stderr: "keys-and-gates: line 3: no area is named \"B\"\n" }
    expect run_command("binary")
      == CommandResult { exit_code: 1, stderr: "keys-and-gates: the world isn't UTF-8 text\n" }
    expect read_file("old.svg") == "old"
  })
}

test "a bad command line or file exits with 2" with scenarios {
  with_tool(() => {
    expect run_command("none") == CommandResult {
      exit_code: 2,
      stderr: "keys-and-gates: \"none\": no such file or folder\n",
    }

    expect run_command("tiny --out none/chart.svg").exit_code == 2
    expect run_command("tiny --wide").exit_code == 2
    expect run_command("tiny --out ./tiny").exit_code == 2
    expect read_file("tiny") == tiny
  })
}

test "a world that's piped in isn't replaced by its chart" with scenarios {
  with_tool(() => {
    expect run_command("--out tiny", input: tiny).exit_code == 2
    expect read_file("tiny") == tiny
  })
}

test "no command line loses a world, wherever the input comes from" (seed: u64) with scenarios {
  mine = random_sketch(seed).source()
  with_tool(() => {
    write_file("mine", mine)
    for operand in ["", "mine", "./mine", "tiny"] {
      for input in [mine, "{mine}area Added On The Way", tiny] {
        expect run_command("{operand} --out mine", input: input).exit_code == 2
        expect read_file("mine") == mine
      }
    }
  })
}

test "a file that isn't a world is replaced" with scenarios {
  with_tool(() => {
    for out in ["old.svg", "old.svg", "binary"] {
      expect run_command("tiny --out {out}") == CommandResult {}
      expect read_file(out) == run_command("tiny").stdout
    }
  })
}

test "whatever fails, the saved chart is the old one or the new one" with scenarios {
  with_tool(() => check_all_or_nothing("tiny --out old.svg"))
}
