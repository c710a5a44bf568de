// Worlds that are written by hand, for the tests that run the command. model.tests has random ones.

pub const tiny = "world Tiny\nstart A\narea A: Key\narea B\ngate Door: A <-> B needs Key\n"

// It has no ending, a gate that's bypassable, and one that never opens.
pub const cave = """
  start Hall
  area Hall: Lamp
  area Yard
  area Cave: Old Coin, Claw
  area Vault: Crown
  path Hall <-> Yard
  gate Fence: Hall <-> Yard needs Lamp
  gate Dark: Yard <-> Cave needs Lamp
  gate Seal: Cave <-> Vault needs Crown

  """

// It opens with a fall that has no way back, but is no softlock.
pub const fall = """
  start Sky
  end Throne
  area Sky
  area Town: Lamp
  area Cave: Claw, Old Coin
  area Shed: Bomb
  area Throne
  area Credits
  drop Sky -> Town
  path Town <-> Shed
  gate Dark: Town <-> Cave needs Lamp
  gate Cliff: Town -> Throne needs Claw + Lamp | Bomb + Lamp
  path Throne <-> Credits

  """

// She can jump into the pit without the rope.
pub const rope = """
  start Top
  end Exit
  area Top
  area Side: Rope
  area Pit: Key
  area Exit
  path Top <-> Side
  drop Top -> Pit
  gate Climb: Pit -> Top needs Rope
  gate Door: Top <-> Exit needs Key

  """

// The ending needs two keys, which lie on different drops.
pub const seal = """
  start Fork
  end Vault
  area Fork
  area Left: Sun
  area Right: Moon
  area Hall
  area Vault
  drop Fork -> Left
  drop Fork -> Right
  drop Left -> Hall
  drop Right -> Hall
  gate Seal: Hall <-> Vault needs Sun + Moon

  """

// It has three softlocks, and names in both cases.
pub const bog = """
  start Hub
  end Moon
  area Hub
  area Yard: Wings
  area attic: Boots, Hook
  area Bog
  area Well
  area Deep
  area Moon
  path Hub <-> Yard
  path Hub <-> attic
  drop Yard -> Well
  drop Well -> Deep
  gate Chute: Hub -> Bog needs Wings | Hook
  drop attic -> Bog
  gate Reeds: Bog -> Hub needs Boots + Wings
  gate Launch: Hub -> Moon needs Wings | Boots

  """

// She may take each charm or leave it, and the ending needs them all.
pub fn hub_with_charms(count: Int) -> Text {
  var source = "start Hub\nend Exit\narea Hub\narea Exit\n"
  for at in 1..=count {
    source.add("area Nook {at}: Charm {at}\npath Hub <-> Nook {at}\n")
  }

  charms = List.filled_by(count, at => "Charm {at + 1}")
  "{source}gate Seal: Hub -> Exit needs {charms.join(" + ")}\n"
}

// At each fork a player can have one of two keys.
fn forking_drops(count: Int) -> Text {
  var source = "area A0\n"
  for at in 1..=count {
    source.add("area A{at}\narea L{at}: X{at}\narea R{at}: Y{at}\n")
    for side in ["L{at}", "R{at}"] {
      source.add("drop A{at - 1} -> {side}\ndrop {side} -> A{at}\n")
    }
  }

  source
}

// The climb needs both keys of some fork.
pub fn forks(count: Int) -> Text {
  pairs = List.filled_by(count, at => "X{at + 1} + Y{at + 1}")
  "start A0\n{forking_drops(count)}gate Climb: A{count} -> A0 needs {pairs.join(" | ")}\n"
}

// The climb opens in wave 2 for one route through the forks, and the lift in wave 3 for them all.
pub fn climb_and_lift(count: Int) -> Text {
  keys = ["X", "Y"].map(side => List.filled_by(count, at => "{side}{at + 1}").join(" + "))
  """
    start Top
    area Top: Torch
    area Shed: Pass
    area Lost
    drop Top -> A0
    {forking_drops(count)}
    gate Dark: A{count} <-> Shed needs Torch
    gate Lift: A{count} -> Top needs Pass
    gate Climb: A{count} -> Top needs {keys[1]}
    gate Seal: Lost -> Top needs {keys[0]}
    """
}

// Each pit has the find that lets her out of it again.
pub fn hub_with_pits(count: Int) -> Text {
  var source = """
    start Sky
    area Sky
    area Right: Coin
    area Left: Wings
    area Hub
    area Shop
    drop Sky -> Left
    drop Sky -> Right
    drop Left -> Hub
    drop Right -> Hub
    gate Up: Hub -> Sky needs Wings
    gate Till: Hub <-> Shop needs Coin

    """

  for at in 0..count {
    source.add("area P{at}: I{at}\ndrop Hub -> P{at}\ngate Out: P{at} -> Hub needs I{at}\n")
  }

  source
}
