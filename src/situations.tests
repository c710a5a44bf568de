import ./parse { read_world }
import ./player { Walk, random_game }

fn best_walks_in(source: Str) -> List<Walk> {
  world = read_world(source)
  found = search(world) else panic("it's a small world")
  List.filled_by(found.all.size, at => Walk {
    areas: found.walk_to(world, at).map(area => world.areas[area].name),
  })
}

const hall = """
  start Hall
  end Exit
  area Hall
  area Shed: Key, Coin
  area attic: Map
  area Exit
  area Credits
  path Hall <-> Shed
  path Hall <-> attic
  gate Door: Hall <-> Exit needs Key
  path Exit <-> Credits
  """

test "only an ability makes a new situation, and no walk goes past the ending" {
  expect best_walks_in(hall).map(walk => walk.areas.join(" ")) == [
    "Hall",
    "Hall attic",
    "Hall Shed",
    "Hall Shed Hall",
    "Hall Shed Hall attic",
    "Hall Shed Hall Exit",
  ]
}

test "the search gives up only beyond its limit" {
  limit = each(1..9)
  expect (search(read_world(hall), u32(limit)) is none) == (limit < 6)
}

test "the situations and their best walks are the model's" (seed: u64) {
  game = random_game(seed)
  expect best_walks_in(game.source()) == player.best_walks(game)
}
