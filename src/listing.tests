import ./parse { read_world }

fn list_of(source: Str) -> Text { written(read_world(source)) }

test "a wave that only opens a gate is listed, and an empty unreachable section isn't" {
  expect list_of("""
    start Top
    area Top: Key
    area Pit: Rope
    area Loft
    gate Hatch: Top -> Pit needs Key
    drop Pit -> Loft
    gate Climb: Loft -> Top needs Rope
    """)
    == """
      wave 1
        area Top: Key
      wave 2
        gate Hatch
        area Loft
        area Pit: Rope
      wave 3
        gate Climb (bypassable)

      """
}

test "names are ordered by their lowercase forms, and gates of one name as in the world" {
  expect list_of("""
    start Hub
    area Hub: wings, Boots, apple
    area attic
    area Bog 10
    area Bog 9
    area Zoo: Hook
    area Moon
    path Hub <-> attic
    gate reeds: Hub <-> Bog 9 needs Boots
    gate Door: Hub <-> Bog 10 needs Boots
    gate Door: Bog 10 <-> Zoo needs wings
    gate Door: Hub <-> attic needs wings
    gate arch: Bog 9 <-> Bog 10 needs Hook
    gate Launch: Zoo -> Moon needs Hook + wings
    """)
    == """
      wave 1
        area attic
        area Hub: apple, Boots, wings
      wave 2
        gate Door
        gate Door
        gate Door (bypassable)
        gate reeds (bypassable)
        area Bog 10
        area Bog 9
        area Zoo: Hook
      wave 3
        gate arch (bypassable)
        gate Launch
        area Moon

      """
}

test "an ending changes nothing, and the waves go on past it" {
  expect list_of("""
    start Top
    {each("end Exit", "")}
    area Top
    area Side: Rope
    area Pit: Key
    area Exit
    area Credits: Medal
    path Top <-> Side
    drop Top -> Pit
    gate Climb: Pit -> Top needs Rope
    gate Door: Top <-> Exit needs Key
    path Exit <-> Credits
    """)
    == """
      wave 1
        area Pit: Key
        area Side: Rope
        area Top
      wave 2
        gate Climb (bypassable)
        gate Door
        area Credits: Medal
        area Exit

      """
}

test "what's unreachable comes last, in the same form" {
  expect list_of("""
    start Camp
    area Camp: Axe
    area Wood
    area Isle: Oar, Map
    area Cove
    path Camp <-> Wood
    gate Log: Camp <-> Wood needs Oar
    gate Hut: Isle <-> Cove needs Axe
    drop Isle -> Camp
    """)
    == """
      wave 1
        area Camp: Axe
        area Wood
      unreachable
        gate Hut
        gate Log (bypassable)
        area Cove
        area Isle: Map, Oar

      """
}

test "a find that several areas hold is listed once, where it's first picked up" {
  expect list_of("""
    start Hall
    area Vault: Key, Crown
    area Cave: Coin, Key
    area Attic: Coin
    area Hall: Key, Coin, coin
    area Tomb: Crown
    path Hall <-> Attic
    gate Door: Hall <-> Cave needs Key
    """)
    == """
      wave 1
        area Attic
        area Hall: Coin, Key
      wave 2
        gate Door
        area Cave
      unreachable
        area Tomb
        area Vault: Crown

      """
}

test "names are spelled as in the picture, and a gate's mark doesn't change its place" {
  expect list_of("""
    start HUB
    area Z: ZEAL
    area Hub: Élan, zeal, _Dash, R&D <1>
    area éb
    area Éa
    path hub <-> z
    gate door: hub <-> z needs élan
    gate Door !: Hub <-> ÉB needs zeal
    gate DOOR: Hub <-> éa needs zeal
    """)
    == """
      wave 1
        area Hub: _Dash, R&D <1>, ZEAL, Élan
        area Z
      wave 2
        gate door (bypassable)
        gate DOOR
        gate Door !
        area Éa
        area éb

      """
}
