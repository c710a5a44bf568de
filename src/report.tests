import ./model { Sketch }
import ./parse { read_world }
import ./player { random_game }

fn report_on(source: Str, limit: u32 = situations.max_situations) -> (u8, Text) {
  world = read_world(source)
  report = check(world, limit)
  (report.exit_code(), report.written(world))
}

const two_rooms = "start A\nend B\narea A: Coin\narea B\npath A <-> B"

test "a line whose list is empty is left out, and so is a find that no gate needs" {
  expect report_on(two_rooms) == (0, "finish: A -> B\n")
  expect report_on("{two_rooms}\narea C\ndrop A -> C")
    == (3, "finish: A -> B\nsoftlock: A -> C\n  walk: A -> C\n")
}

test "beyond the limit, the report only says that it's unknown" {
  expect report_on(two_rooms, limit: 2).0 == 0
  expect report_on(two_rooms, limit: 1) == (4, "unknown: too many walks\n")
}

test "names are spelled as they were first listed, and ordered by their lowercase forms" {
  expect report_on("""
    start HUB
    end exit
    area Hub: Élan, zeal, _Dash, Axe
    area Éa: ZEAL
    area éb
    area Z
    area a b
    area A
    area Exit
    gate G: hub -> EXIT needs élan + Zeal + _dash + axe
    """).1
    == "finish: Hub -> Exit\nrequired: _Dash, Axe, zeal, Élan\nnever entered: A, a b, Z, Éa, éb\n"
}

test "of two equal walks, the best has the earlier name where they first differ" {
  areas = "start S\nend E\narea S\narea E\narea B\narea a\narea Y\narea Z"
  drops = "drop S -> B\ndrop B -> Y\ndrop Y -> E\ndrop S -> a\ndrop a -> Z\ndrop Z -> E"
  expect report_on("{areas}\n{drops}").1 == "finish: S -> a -> Z -> E\n"
}

test "an ability that she can never pick up is optional" {
  expect report_on("{two_rooms}\narea C: Wings\ngate G: A <-> C needs Wings")
    == (0, "finish: A -> B\noptional: Wings\nnever entered: C\n")
}

// Compares the report with the model's, and returns it.
fn check_report(game: Sketch) -> (u8, Text) {
  (exit_code, text) = report_on(game.source())
  expect text == player.report(game)
  can_always_finish = player.best_walks(game).all(walk => walk.finished(game) is not none)
  expect exit_code == if can_always_finish { 0 } else { 3 }
  (exit_code, text)
}

test "the report is the model's, and exits with 0 just when no walk is hopeless" (seed: u64) {
  _ = check_report(random_game(seed))
}

test "the report is the model's in a fixed set of worlds, which has every kind of line" {
  set_time_limit(120s)
  reports = List.filled_by(100, seed => check_report(random_game(u64(seed))))
  expect reports.any(report => report.0 == 0)
  for words in ["impossible", "required", "optional", "never entered", "softlock", "holding"] {
    expect reports.any(report => report.1.contains(words))
  }
}
