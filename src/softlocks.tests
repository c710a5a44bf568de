import ./parse { read_world }
import ./player { Walk, random_game }

fn fatal_walks_in(source: Str) -> List<Walk> {
  world = read_world(source)
  found = situations.search(world) else panic("it's a small world")
  find(world, found).map(softlock => Walk {
    areas: softlock.walk(world, found).map(area => world.areas[area].name),
  })
}

const pit = """
  start Top
  end Exit
  area Top
  area Side: Rope
  area Pit
  area Exit
  path Top <-> Side
  path Top <-> Exit
  gate Climb: Pit -> Top needs Rope
  """

fn with_pit(lines: Str) -> List<Text> {
  fatal_walks_in("{pit}\n{lines}").map(walk => walk.areas.join(" "))
}

test "a pit is a softlock if she can jump in without the rope" {
  expect with_pit("drop Top -> Pit") == ["Top Pit"]
  expect with_pit("drop Side -> Pit") == []
}

test "a pair of areas is one softlock, however many passages and walks join them" {
  expect with_pit("area Bog\ndrop Top -> Bog\ndrop Top -> Bog\ngate G: Top -> Bog needs Rope")
    == ["Top Bog"]
}

test "a step is no softlock if she has already lost, or already finished" {
  expect with_pit("area Bog\ndrop Exit -> Bog") == []
  expect with_pit("area Bog\narea Deep\ndrop Top -> Bog\ndrop Bog -> Deep") == ["Top Bog"]
}

test "a step out of a pit is a softlock for a player who could have climbed" {
  expect with_pit("area Deep\ndrop Top -> Pit\ndrop Pit -> Deep")
    == ["Top Side Top Pit Deep", "Top Pit"]
}

test "a fatal walk needn't be the best walk to where it ends" {
  expect with_pit("area Bog\ndrop Side -> Bog\ngate G: Top -> Bog needs Rope")
    == ["Top Side Bog", "Top Side Top Bog"]
}

test "the softlocks and their walks are the model's" (seed: u64) {
  game = random_game(seed)
  expect fatal_walks_in(game.source()) == player.fatal_walks(game)
}
