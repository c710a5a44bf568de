import server/scenarios { CommandResult, check_all_or_nothing, read_file, run_command, write_file }
import ./colors
import ./drawing
import ./model { random_sketch }
import ./player { random_game }

const tiny = "world Tiny\nstart A\narea A: Key\narea B\ngate Door: A <-> B needs Key\n"

fn with_tool(scene: fn()) {
  files: [(Str, [u8])] = [("tiny", tiny), ("binary", [255]), ("old.svg", "old")]
  scenarios.run(main, autostart: false, files: files, scene)
}

test "the chart is the same from a file or standard input, printed or saved" with scenarios {
  with_tool(() => {
    printed = run_command("tiny")
    expect printed.exit_code == 0 and printed.stderr == ""
    expect printed.stdout.starts_with("<svg ") and printed.stdout.ends_with("</svg>\n")
    expect printed.stdout.contains(
      ">2 areas · 2 waves · up to 1 goal open at once · 0 of 1 gate bypassable<"
    )
    expect run_command("", input: tiny) == printed
    expect run_command("tiny --out new.svg") == CommandResult {}
    expect read_file("new.svg") == printed.stdout
  })
}

test "a drop with no way back gets a warning, and the chart is still drawn" with scenarios {
  with_tool(() => {
    expect run_command("-o new.svg", input: "{tiny}area Deep Pit\ndrop B -> Deep Pit")
      == CommandResult {
        stderr: "keys-and-gates: warning: entering Deep Pit in wave 2 leaves no way back\n",
      }

    expect read_file("new.svg") is some(picture) and picture.contains(">no way back<")
  })
}

test "there's a warning for each of the model's traps, and no other" (seed: u64) with scenarios {
  sketch = random_sketch(seed)
  waves = sketch.waves()
  warnings = sketch.boxes()
    .filter(areas => sketch.way_back(areas[0]).starts_with("no way back"))
    .map(areas => "entering {areas.join(", ")} in wave {waves[areas[0]]} leaves no way back")
  stderr = warnings.map(warning => "keys-and-gates: warning: {warning}\n").join("")
  with_tool(() => {
    expect run_command("-o new.svg", input: sketch.source()) == CommandResult { stderr }
  })
}

// At each fork a player can have one of two keys.
fn forking_drops(count: Int) -> Text {
  var source = "area A0\n"
  for at in 1..=count {
    source.add("area A{at}\narea L{at}: X{at}\narea R{at}: Y{at}\n")
    for side in ["L{at}", "R{at}"] {
      source.add("drop A{at - 1} -> {side}\ndrop {side} -> A{at}\n")
    }
  }

  source
}

// The climb needs both keys of some fork.
fn forks(count: Int) -> Text {
  pairs = List.filled_by(count, at => "X{at + 1} + Y{at + 1}")
  "start A0\n{forking_drops(count)}gate Climb: A{count} -> A0 needs {pairs.join(" | ")}\n"
}

test "a pit with too many routes to try gets a warning that says it may be a trap" with scenarios {
  set_time_limit(120s)
  with_tool(() => {
    expect run_command("", input: forks(3)).stderr.contains("A3 in wave 1 leaves no way back")
    expect run_command("", input: forks(10)).stderr.contains("A10 in wave 1 leaves no way back")
    many = run_command("", input: forks(20))
    expect many.stderr.contains("A20 in wave 1 may leave no way back")
    expect many.stdout.contains(">may have no way back<") and not many.stdout.contains("back opens")
  })
}

test "a mistake in the world exits with 1, and leaves the old chart" with scenarios {
  with_tool(() => {
    expect run_command("-o old.svg", input: "start A\narea A\npath A <-> B")
      == CommandResult { exit_code: 1, stderr: "keys-and-gates: line 3: no area is named \"B\"\n" }
    expect run_command("binary")
      == CommandResult { exit_code: 1, stderr: "keys-and-gates: the world isn't UTF-8 text\n" }
    expect read_file("old.svg") == "old"
  })
}

test "a bad command line or file exits with 2" with scenarios {
  with_tool(() => {
    expect run_command("none") == CommandResult {
      exit_code: 2,
      stderr: "keys-and-gates: \"none\": no such file or folder\n",
    }

    expect run_command("tiny --out none/chart.svg").exit_code == 2
    expect run_command("tiny --wide").exit_code == 2
    expect run_command("tiny --out ./tiny").exit_code == 2
    expect read_file("tiny") == tiny
  })
}

test "a world that's piped in isn't replaced by its chart" with scenarios {
  with_tool(() => {
    expect run_command("--out tiny", input: tiny).exit_code == 2
    expect read_file("tiny") == tiny
  })
}

test "no command line loses a world, wherever the input comes from" (seed: u64) with scenarios {
  mine = random_sketch(seed).source()
  with_tool(() => {
    write_file("mine", mine)
    for operand in ["", "mine", "./mine", "tiny"] {
      for input in [mine, "{mine}area Added On The Way", tiny] {
        expect run_command("{operand} --out mine", input: input).exit_code == 2
        expect read_file("mine") == mine
      }
    }
  })
}

test "a file that isn't a world is replaced" with scenarios {
  with_tool(() => {
    for out in ["old.svg", "old.svg", "binary"] {
      expect run_command("tiny --out {out}") == CommandResult {}
      expect read_file(out) == run_command("tiny").stdout
    }
  })
}

test "whatever fails, the saved chart is the old one or the new one" with scenarios {
  with_tool(() => check_all_or_nothing("tiny --out old.svg"))
}

const fall = """
  start Sky
  end Throne
  area Sky
  area Town: Lamp
  area Cave: Claw, Old Coin
  area Shed: Bomb
  area Throne
  area Credits
  drop Sky -> Town
  path Town <-> Shed
  gate Dark: Town <-> Cave needs Lamp
  gate Cliff: Town -> Throne needs Claw + Lamp | Bomb + Lamp
  path Throne <-> Credits

  """

const rope = """
  start Top
  end Exit
  area Top
  area Side: Rope
  area Pit: Key
  area Exit
  path Top <-> Side
  drop Top -> Pit
  gate Climb: Pit -> Top needs Rope
  gate Door: Top <-> Exit needs Key

  """

const seal = """
  start Fork
  end Vault
  area Fork
  area Left: Sun
  area Right: Moon
  area Hall
  area Vault
  drop Fork -> Left
  drop Fork -> Right
  drop Left -> Hall
  drop Right -> Hall
  gate Seal: Hall <-> Vault needs Sun + Moon

  """

const bog = """
  start Hub
  end Moon
  area Hub
  area Yard: Wings
  area attic: Boots, Hook
  area Bog
  area Well
  area Deep
  area Moon
  path Hub <-> Yard
  path Hub <-> attic
  drop Yard -> Well
  drop Well -> Deep
  gate Chute: Hub -> Bog needs Wings | Hook
  drop attic -> Bog
  gate Reeds: Bog -> Hub needs Boots + Wings
  gate Launch: Hub -> Moon needs Wings | Boots

  """

test "an opening fall is no softlock, and nothing past the ending is entered" with scenarios {
  expected = """
    finish: Sky -> Town -> Cave -> Town -> Throne
    required: Lamp
    optional: Bomb, Claw
    never entered: Credits

    """

  with_tool(() => {
    write_file("fall.world", fall)
    expect run_command("fall.world --check") == CommandResult { stdout: expected }
  })
}

test "a pit is a softlock although the rope is above it" with scenarios {
  expected = """
    finish: Top -> Side -> Top -> Pit -> Top -> Exit
    required: Key, Rope
    softlock: Top -> Pit
      walk: Top -> Pit
      holding: Key

    """

  with_tool(() => {
    expect run_command("--check", input: rope) == CommandResult { exit_code: 3, stdout: expected }
  })
}

test "a game can't be finished if its keys are on different drops" with scenarios {
  expected = """
    finish: impossible
    never entered: Vault

    """

  with_tool(() => {
    expect run_command("--check", input: seal) == CommandResult { exit_code: 3, stdout: expected }
  })
}

test "softlocks are listed in the order of their areas" with scenarios {
  expected = """
    finish: Hub -> attic -> Hub -> Moon
    optional: Boots, Hook, Wings
    softlock: attic -> Bog
      walk: Hub -> attic -> Bog
      holding: Boots, Hook
    softlock: Hub -> Bog
      walk: Hub -> attic -> Hub -> Bog
      holding: Boots, Hook
    softlock: Yard -> Well
      walk: Hub -> Yard -> Well
      holding: Wings

    """

  with_tool(() => {
    expect run_command("--check", input: bog) == CommandResult { exit_code: 3, stdout: expected }
  })
}

test "the report is saved with --out, but never over a world" with scenarios {
  with_tool(() => {
    expect run_command("--check --out old.svg", input: rope) == CommandResult { exit_code: 3 }
    expect read_file("old.svg") == run_command("--check", input: rope).stdout
    write_file("mine", rope)
    for command in ["mine --check --out mine", "--check --out mine", "--out mine"] {
      expect run_command(command, input: rope).exit_code == 2
      expect read_file("mine") == rope
    }

    expect run_command("mine --check --out none/report").exit_code == 2
  })
}

test "it's a mistake to check a world with no ending, or to end at the start" with scenarios {
  with_tool(() => {
    expect run_command("--check -o old.svg", input: rope.replace("end Exit\n", ""))
      == CommandResult {
        exit_code: 1,
        stderr: "keys-and-gates: --check needs a line that names the ending, as in \"end Throne Room\"\n",
      }

    expect read_file("old.svg") == "old"
    expect run_command("", input: rope.replace("end Exit", "end top")) == CommandResult {
      exit_code: 1,
      stderr: "keys-and-gates: line 2: the ending can't be the start\n",
    }
  })
}

test "the chart warns of a softlock or a game that can't be finished, but not of a fall"
    with scenarios {
  with_tool(() => {
    expect run_command("--out chart.svg", input: fall) == CommandResult {}
    expect run_command("--out chart.svg", input: rope)
      == CommandResult { stderr: "keys-and-gates: warning: softlock: Top -> Pit\n" }
    expect run_command("--out chart.svg", input: seal)
      == CommandResult { stderr: "keys-and-gates: warning: the game can't be finished\n" }
  })
}

test "there's a warning for each of the model's softlocks, and no other" (seed: u64)
    with scenarios {
  game = random_game(seed)
  var warnings: List<Text> =
    player.fatal_walks(game).map(walk => "softlock: {walk.last_step().0} -> {walk.area()}")
  if player.finish(game) is none { warnings.push("the game can't be finished") }
  stderr = warnings.map(warning => "keys-and-gates: warning: {warning}\n").join("")
  with_tool(() => {
    expect run_command("-o new.svg", input: game.source()) == CommandResult { stderr }
  })
}

const cave = """
  start Hall
  area Hall: Lamp
  area Yard
  area Cave: Old Coin, Claw
  area Vault: Crown
  path Hall <-> Yard
  gate Fence: Hall <-> Yard needs Lamp
  gate Dark: Yard <-> Cave needs Lamp
  gate Seal: Cave <-> Vault needs Crown

  """

test "the list is the same from a file or standard input, printed or saved" with scenarios {
  expected = """
    wave 1
      area Hall: Lamp
      area Yard
    wave 2
      gate Dark
      gate Fence (bypassable)
      area Cave: Claw, Old Coin
    unreachable
      gate Seal
      area Vault: Crown

    """

  with_tool(() => {
    write_file("cave.world", cave)
    expect run_command("cave.world --list") == CommandResult { stdout: expected }
    expect run_command("--list", input: cave) == CommandResult { stdout: expected }
    expect run_command("--list --out waves.txt", input: cave) == CommandResult {}
    expect read_file("waves.txt") == expected
  })
}

test "the list gives none of the picture's warnings" with scenarios {
  with_tool(() => {
    for input in [rope, seal, seal.replace("end Vault\n", "")] {
      expect run_command("-o new.svg", input: input).stderr.contains("warning")
      expect run_command("--list -o waves.txt", input: input) == CommandResult {}
    }
  })
}

test "--list with --check is a bad option, whatever the world" with scenarios {
  with_tool(() => {
    for command in ["--list --check", "--check --list -o old.svg", "binary --list --check"] {
      refused = run_command(command, input: rope)
      expect refused.exit_code == 2 and refused.stdout == ""
      expect refused.stderr.contains("--list and --check can't be given together")
    }

    expect read_file("old.svg") == "old"
  })
}

test "the list handles mistakes and trouble with files as the picture does" with scenarios {
  with_tool(() => {
    expect run_command("--list", input: "start Hall\narea Hall\npath Hall <-> Cellar\n")
      == CommandResult {
        exit_code: 1,
        stderr: "keys-and-gates: line 3: no area is named \"Cellar\"\n",
      }

    for command in ["-o old.svg", "binary", "none", "tiny --out none/waves.txt"] {
      failed = run_command("{command} --list", input: "{tiny}end Nowhere")
      expect failed.exit_code != 0 and failed == run_command(command, input: "{tiny}end Nowhere")
    }

    refused = run_command("--list --out tiny", input: tiny)
    expect refused.exit_code == 2 and refused.stderr.contains("would replace a world with a list")
    expect read_file("tiny") == tiny and read_file("old.svg") == "old"
  })
}

test "whatever fails, the saved list is the old file or the new one" with scenarios {
  with_tool(() => check_all_or_nothing("tiny --list --out old.svg"))
}

test "a key set that names a find twice is a mistake, for every kind of output" with scenarios {
  shards = "start A\nend D\narea A: Shard\narea B: Shard\narea D\n"
  refusal = CommandResult {
    exit_code: 1,
    stderr: "keys-and-gates: line 6: a key set names \"Shard\" twice, but each piece needs its own name\n",
  }

  with_tool(() => {
    for needs in ["Shard + Shard", "Shard | Shard + SHARD"] {
      for command in ["--check", "--list", ""] {
        expect run_command(command, input: "{shards}gate Door: A -> D needs {needs}\n") == refusal
      }
    }
  })
}

test "one find may be in several key sets" with scenarios {
  input = """
    start A
    end D
    area A: Shard, Lamp
    area B: Bomb
    area D
    path A <-> B
    gate Door: A -> D needs Shard + Lamp | Shard + Bomb
    """

  with_tool(() => {
    expect run_command("--check", input: input)
      == CommandResult { stdout: "finish: A -> D\nrequired: Shard\noptional: Bomb, Lamp\n" }
  })
}

// Each pit has the find that lets her out of it again.
fn hub_with_pits(count: Int) -> Text {
  var source = """
    start Sky
    area Sky
    area Right: Coin
    area Left: Wings
    area Hub
    area Shop
    drop Sky -> Left
    drop Sky -> Right
    drop Left -> Hub
    drop Right -> Hub
    gate Up: Hub -> Sky needs Wings
    gate Till: Hub <-> Shop needs Coin

    """

  for at in 0..count {
    source.add("area P{at}: I{at}\ndrop Hub -> P{at}\ngate Out: P{at} -> Hub needs I{at}\n")
  }

  source
}

// What an area's box says in its notes.
fn notes_of(picture: Str, area: Str) -> Text {
  box = drawing.read(picture).boxes.first_where(box => not box.is_gate and box.title() == area)
  box?.says("note") else panic("{area} has a box")
}

test "a hub isn't red for having many pits that she can climb out of" with scenarios {
  with_tool(() => {
    chart = run_command("", input: hub_with_pits(7))
    expect notes_of(chart.stdout, "Hub") == "way back opens in wave 2"
    expect notes_of(chart.stdout, "Right") == "no way back if entered this early"
    expect chart.stderr == "keys-and-gates: warning: entering Right in wave 1 leaves no way back\n"
    expect chart.exit_code == 0
  })
}

// The climb opens in wave 2 for one route through the forks, and the lift in wave 3 for them all.
fn climb_and_lift(count: Int) -> Text {
  keys = ["X", "Y"].map(side => List.filled_by(count, at => "{side}{at + 1}").join(" + "))
  """
    start Top
    area Top: Torch
    area Shed: Pass
    area Lost
    drop Top -> A0
    {forking_drops(count)}
    gate Dark: A{count} <-> Shed needs Torch
    gate Lift: A{count} -> Top needs Pass
    gate Climb: A{count} -> Top needs {keys[1]}
    gate Seal: Lost -> Top needs {keys[0]}
    """
}

test "a way back isn't given too late as if it were certain" with scenarios {
  set_time_limit(120s)
  (count, note) = each((10, "way back opens in wave 2"), (20, "way back opens by wave 3"))
  with_tool(() => {
    chart = run_command("", input: climb_and_lift(count))
    expect notes_of(chart.stdout, "A0") == note
    expect chart.exit_code == 0 and chart.stderr == ""
    expect drawing.read(chart.stdout).boxes.all(box => box.outline != colors.danger)
  })
}

test "a lone carriage return ends a line, even a comment's" with scenarios {
  input = "start A\narea A\r\narea B: Key\rarea C\n# note\rpath A <-> B # back door\rgate Door: B <-> C needs Key\r"
  mistaken = "start A\rarea A: Shard, Lamp\r\narea D\r\r# the door\ngate Door: A -> D needs Lamp | Shard + Lamp + SHARD\n"
  with_tool(() => {
    expect run_command("--list", input: input) == CommandResult {
      stdout: "wave 1\n  area A\n  area B: Key\nwave 2\n  gate Door\n  area C\n",
    }

    expect run_command("--list", input: mistaken) == CommandResult {
      exit_code: 1,
      stderr: "keys-and-gates: line 6: a key set names \"Shard\" twice, but each piece needs its own name\n",
    }
  })
}
