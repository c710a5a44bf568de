// These tests run the whole command. Those about ways back are in ways_back.tests.
import server/scenarios { CommandResult, check_all_or_nothing, read_file, run_command, write_file }
import ./model { random_sketch }
import ./player { random_game }
import ./samples { bog, cave, fall, hub_with_charms, rope, seal, tiny }

pub fn with_tool(scene: fn()) {
  files: [(Str, [u8])] = [("tiny", tiny), ("binary", [255]), ("old.svg", "old")]
  scenarios.run(main, autostart: false, files: files, scene)
}

// The chart

test "the chart is the same from a file or standard input, printed or saved" with scenarios {
  with_tool(() => {
    printed = run_command("tiny")
    expect printed.exit_code == 0 and printed.stderr == ""
    expect printed.stdout.starts_with("<svg ") and printed.stdout.ends_with("</svg>\n")
    expect printed.stdout.contains(
      ">2 areas · 2 waves · up to 1 goal open at once · 0 of 1 gate bypassable<"
    )
    expect run_command("", input: tiny) == printed
    expect run_command("tiny --out new.svg") == CommandResult {}
    expect read_file("new.svg") == printed.stdout
  })
}

test "the chart warns of a softlock or a game that can't be finished, but not of a fall"
    with scenarios {
  with_tool(() => {
    expect run_command("--out chart.svg", input: fall) == CommandResult {}
    expect run_command("--out chart.svg", input: rope)
      == CommandResult { stderr: "keys-and-gates: warning: softlock: Top -> Pit\n" }
    expect run_command("--out chart.svg", input: seal)
      == CommandResult { stderr: "keys-and-gates: warning: the game can't be finished\n" }
  })
}

test "there's a warning for each of the model's softlocks, and no other" (seed: u64)
    with scenarios {
  game = random_game(seed)
  var warnings: List<Text> =
    player.fatal_walks(game).map(walk => "softlock: {walk.last_step().0} -> {walk.area()}")
  if player.finish(game) is none { warnings.push("the game can't be finished") }
  stderr = warnings.map(warning => "keys-and-gates: warning: {warning}\n").join("")
  with_tool(() => {
    expect run_command("-o new.svg", input: game.source()) == CommandResult { stderr }
  })
}

// The report

test "an opening fall is no softlock, and nothing past the ending is entered" with scenarios {
  expected = """
    finish: Sky -> Town -> Cave -> Town -> Throne
    required: Lamp
    optional: Bomb, Claw
    never entered: Credits

    """

  with_tool(() => {
    write_file("fall.world", fall)
    expect run_command("fall.world --check") == CommandResult { stdout: expected }
  })
}

test "a pit is a softlock although the rope is above it" with scenarios {
  expected = """
    finish: Top -> Side -> Top -> Pit -> Top -> Exit
    required: Key, Rope
    softlock: Top -> Pit
      walk: Top -> Pit
      holding: Key

    """

  with_tool(() => {
    expect run_command("--check", input: rope) == CommandResult { exit_code: 3, stdout: expected }
  })
}

test "a game can't be finished if its keys are on different drops" with scenarios {
  expected = """
    finish: impossible
    never entered: Vault

    """

  with_tool(() => {
    expect run_command("--check", input: seal) == CommandResult { exit_code: 3, stdout: expected }
  })
}

test "softlocks are listed in the order of their areas" with scenarios {
  expected = """
    finish: Hub -> attic -> Hub -> Moon
    optional: Boots, Hook, Wings
    softlock: attic -> Bog
      walk: Hub -> attic -> Bog
      holding: Boots, Hook
    softlock: Hub -> Bog
      walk: Hub -> attic -> Hub -> Bog
      holding: Boots, Hook
    softlock: Yard -> Well
      walk: Hub -> Yard -> Well
      holding: Wings

    """

  with_tool(() => {
    expect run_command("--check", input: bog) == CommandResult { exit_code: 3, stdout: expected }
  })
}

test "one find may be in several key sets" with scenarios {
  input = """
    start A
    end D
    area A: Shard, Lamp
    area B: Bomb
    area D
    path A <-> B
    gate Door: A -> D needs Shard + Lamp | Shard + Bomb
    """

  with_tool(() => {
    expect run_command("--check", input: input)
      == CommandResult { stdout: "finish: A -> D\nrequired: Shard\noptional: Bomb, Lamp\n" }
  })
}

test "the finish is the walk whose first different name is earlier in lowercase" with scenarios {
  input = """
    start Camp
    end Peak
    area Camp
    area Bridge
    area ash Path
    area Yard
    area Zigzag
    area Peak
    drop Camp -> Bridge
    drop Bridge -> Yard
    drop Yard -> Peak
    drop Camp -> ash Path
    drop ash Path -> Zigzag
    drop Zigzag -> Peak
    """

  with_tool(() => {
    expect run_command("--check", input: input)
      == CommandResult { stdout: "finish: Camp -> ash Path -> Zigzag -> Peak\n" }
  })
}

test "a world with too many walks gets no report, and exits with 4" with scenarios {
  set_time_limit(120s)
  with_tool(() => {
    expect run_command("--check", input: hub_with_charms(18))
      == CommandResult { exit_code: 4, stdout: "unknown: too many walks\n" }
  })
}

// The list

test "the list is the same from a file or standard input, printed or saved" with scenarios {
  expected = """
    wave 1
      area Hall: Lamp
      area Yard
    wave 2
      gate Dark
      gate Fence (bypassable)
      area Cave: Claw, Old Coin
    unreachable
      gate Seal
      area Vault: Crown

    """

  with_tool(() => {
    write_file("cave.world", cave)
    expect run_command("cave.world --list") == CommandResult { stdout: expected }
    expect run_command("--list", input: cave) == CommandResult { stdout: expected }
    expect run_command("--list --out waves.txt", input: cave) == CommandResult {}
    expect read_file("waves.txt") == expected
  })
}

test "a repeated find is listed once, whether or not it's reached" with scenarios {
  input = """
    start Ship
    area Tomb: Crown, Missile
    area Shaft: Missile, Tank
    area Ship: Missile
    area Vault: Crown
    gate Red Door: Ship <-> Shaft needs Missile
    """

  expected = """
    wave 1
      area Ship: Missile
    wave 2
      gate Red Door
      area Shaft: Tank
    unreachable
      area Tomb: Crown
      area Vault

    """

  with_tool(() => {
    expect run_command("--list", input: input) == CommandResult { stdout: expected }
  })
}

test "the list gives none of the picture's warnings" with scenarios {
  with_tool(() => {
    for input in [rope, seal, seal.replace("end Vault\n", "")] {
      expect run_command("-o new.svg", input: input).stderr.contains("warning")
      expect run_command("--list -o waves.txt", input: input) == CommandResult {}
    }
  })
}

// Reading a world, and its mistakes

test "a name may have a #, and is matched whatever its case and spacing" with scenarios {
  input = """
    #draft two
    gate Lock: ROOM #3 -> exit needs brass   KEY # the last door
    end EXIT
    start room #3
    area Room #3: Brass Key
    area Exit
    """

  with_tool(() => {
    expect run_command("--check", input: input)
      == CommandResult { stdout: "finish: Room #3 -> Exit\nrequired: Brass Key\n" }
  })
}

test "a lone carriage return ends a line, even a comment's" with scenarios {
  input = "start A\narea A\r\narea B: Key\rarea C\n# note\rpath A <-> B # back door\rgate Door: B <-> C needs Key\r"
  mistaken = "start A\rarea A: Shard, Lamp\r\narea D\r\r# the door\ngate Door: A -> D needs Lamp | Shard + Lamp + SHARD\n"
  with_tool(() => {
    expect run_command("--list", input: input) == CommandResult {
      stdout: "wave 1\n  area A\n  area B: Key\nwave 2\n  gate Door\n  area C\n",
    }

    expect run_command("--list", input: mistaken) == CommandResult {
      exit_code: 1,
      stderr: "keys-and-gates: line 6: a key set names \"Shard\" twice, but each piece needs its own name\n",
    }
  })
}

test "a mistake in the world exits with 1, and leaves the old chart" with scenarios {
  with_tool(() => {
    expect run_command("-o old.svg", input: "start A\narea A\npath A <-> B")
      == CommandResult { exit_code: 1, stderr: "keys-and-gates: line 3: no area is named \"B\"\n" }
    expect run_command("binary")
      == CommandResult { exit_code: 1, stderr: "keys-and-gates: the world isn't UTF-8 text\n" }
    expect read_file("old.svg") == "old"
  })
}

test "it's a mistake to check a world with no ending, or to end at the start" with scenarios {
  with_tool(() => {
    expect run_command("--check -o old.svg", input: rope.replace("end Exit\n", ""))
      == CommandResult {
        exit_code: 1,
        stderr: "keys-and-gates: --check needs a line that names the ending, as in \"end Throne Room\"\n",
      }

    expect read_file("old.svg") == "old"
    expect run_command("", input: rope.replace("end Exit", "end top")) == CommandResult {
      exit_code: 1,
      stderr: "keys-and-gates: line 2: the ending can't be the start\n",
    }
  })
}

test "a key that no area holds is a mistake, even if another key opens the gate" with scenarios {
  input = "start Hall\narea Hall: Lamp\narea Cave\ngate Dark: Hall <-> Cave needs Lamp | Torch\n"
  with_tool(() => {
    expect run_command("", input: input)
      == CommandResult { exit_code: 1, stderr: "keys-and-gates: line 4: no area holds \"Torch\"\n" }
  })
}

test "a key set that names a find twice is a mistake, for every kind of output" with scenarios {
  shards = "start A\nend D\narea A: Shard\narea B: Shard\narea D\n"
  refusal = CommandResult {
    exit_code: 1,
    stderr: "keys-and-gates: line 6: a key set names \"Shard\" twice, but each piece needs its own name\n",
  }

  with_tool(() => {
    for needs in ["Shard + Shard", "Shard | Shard + SHARD"] {
      for command in ["--check", "--list", ""] {
        expect run_command(command, input: "{shards}gate Door: A -> D needs {needs}\n") == refusal
      }
    }
  })
}

// Bad options, and trouble with files

test "a bad command line or file exits with 2" with scenarios {
  with_tool(() => {
    expect run_command("none") == CommandResult {
      exit_code: 2,
      stderr: "keys-and-gates: \"none\": no such file or folder\n",
    }

    expect run_command("tiny --out none/chart.svg").exit_code == 2
    expect run_command("tiny --wide").exit_code == 2
    expect run_command("tiny --out ./tiny").exit_code == 2
    expect read_file("tiny") == tiny
  })
}

test "--list with --check is a bad option, whatever the world" with scenarios {
  with_tool(() => {
    for command in ["--list --check", "--check --list -o old.svg", "binary --list --check"] {
      refused = run_command(command, input: rope)
      expect refused.exit_code == 2 and refused.stdout == ""
      expect refused.stderr.contains("--list and --check can't be given together")
    }

    expect read_file("old.svg") == "old"
  })
}

test "the list handles mistakes and trouble with files as the picture does" with scenarios {
  with_tool(() => {
    expect run_command("--list", input: "start Hall\narea Hall\npath Hall <-> Cellar\n")
      == CommandResult {
        exit_code: 1,
        stderr: "keys-and-gates: line 3: no area is named \"Cellar\"\n",
      }

    for command in ["-o old.svg", "binary", "none", "tiny --out none/waves.txt"] {
      failed = run_command("{command} --list", input: "{tiny}end Nowhere")
      expect failed.exit_code != 0 and failed == run_command(command, input: "{tiny}end Nowhere")
    }

    refused = run_command("--list --out tiny", input: tiny)
    expect refused.exit_code == 2 and refused.stderr.contains("would replace a world with a list")
    expect read_file("tiny") == tiny and read_file("old.svg") == "old"
  })
}

// Saving with --out

test "a file that isn't a world is replaced" with scenarios {
  with_tool(() => {
    for out in ["old.svg", "old.svg", "binary"] {
      expect run_command("tiny --out {out}") == CommandResult {}
      expect read_file(out) == run_command("tiny").stdout
    }
  })
}

test "a world that's piped in isn't replaced by its chart" with scenarios {
  with_tool(() => {
    expect run_command("--out tiny", input: tiny).exit_code == 2
    expect read_file("tiny") == tiny
  })
}

test "a world isn't replaced by the chart of another, and can still be listed" with scenarios {
  keep = """
    start Gatehouse
    area Gatehouse: Key
    area Keep
    gate Portcullis: Gatehouse <-> Keep needs Key

    """

  with_tool(() => {
    write_file("keep.world", keep)
    refused = run_command("--out keep.world", input: "start A\narea A\n")
    expect refused.exit_code == 2 and refused.stdout == ""
    expect refused.stderr.contains("would replace a world with a chart")
    expect read_file("keep.world") == keep
    expect run_command("keep.world --list") == CommandResult {
      stdout: "wave 1\n  area Gatehouse: Key\nwave 2\n  gate Portcullis\n  area Keep\n",
    }
  })
}

test "no command line loses a world, wherever the input comes from" (seed: u64) with scenarios {
  mine = random_sketch(seed).source()
  with_tool(() => {
    write_file("mine", mine)
    for operand in ["", "mine", "./mine", "tiny"] {
      for input in [mine, "{mine}area Added On The Way", tiny] {
        expect run_command("{operand} --out mine", input: input).exit_code == 2
        expect read_file("mine") == mine
      }
    }
  })
}

test "the report is saved with --out, but never over a world" with scenarios {
  with_tool(() => {
    expect run_command("--check --out old.svg", input: rope) == CommandResult { exit_code: 3 }
    expect read_file("old.svg") == run_command("--check", input: rope).stdout
    write_file("mine", rope)
    for command in ["mine --check --out mine", "--check --out mine", "--out mine"] {
      expect run_command(command, input: rope).exit_code == 2
      expect read_file("mine") == rope
    }

    expect run_command("mine --check --out none/report").exit_code == 2
  })
}

test "whatever fails, the saved chart is the old one or the new one" with scenarios {
  with_tool(() => check_all_or_nothing("tiny --out old.svg"))
}

test "whatever fails, the saved list is the old file or the new one" with scenarios {
  with_tool(() => check_all_or_nothing("tiny --list --out old.svg"))
}
