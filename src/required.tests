import ./parse { read_world }
import ./player { random_game }

fn required_in(source: Str) -> List<Text> {
  world = read_world(source)
  found = situations.search(world) else panic("it's a small world")
  player.in_order(abilities(world, found).map(ability => world.finds[ability].name))
}

const door = """
  start Hall
  end Exit
  area Hall: Lamp
  area Shed: Bomb
  area Vault: Claw
  area Exit
  gate Door: Hall -> Exit needs Lamp + Bomb | Lamp + Claw
  """

test "an ability is required if every key set that she can get has it" {
  expect required_in("{door}\npath Hall <-> Shed\npath Hall <-> Vault") == ["Lamp"]
  expect required_in("{door}\npath Hall <-> Shed") == ["Bomb", "Lamp"]
}

test "an ability is required if the other key is behind it" {
  expect required_in("{door}\npath Hall <-> Shed\ngate Safe: Hall <-> Vault needs Bomb")
    == ["Bomb", "Lamp"]
}

test "a way around the door counts, even if it's longer" {
  expect required_in("{door}\npath Hall <-> Shed\ndrop Shed -> Vault\ndrop Vault -> Exit") == []
}

test "a key that only a respawn could bring back doesn't count" {
  expect required_in("{door}\npath Hall <-> Shed\ndrop Hall -> Vault") == ["Bomb", "Lamp"]
}

test "the required abilities are those that the model can't finish without" (seed: u64) {
  game = random_game(seed)
  expect required_in(game.source()) == player.required(game)
}
