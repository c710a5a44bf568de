world Little Cave                # The title is optional.
start Entrance
end Shrine                       # So is the ending, which can't be the start.

area Entrance: Lamp              # An area, and what can be found in it.
area Tunnel
area Ledge: Rope
area Pit: Key, Old Coin
area Shrine
area Vault: Crown

path Entrance <-> Tunnel         # A path is free in both directions.
drop Tunnel -> Pit               # A drop is free, and goes one way.
gate Dark: Tunnel <-> Ledge needs Lamp
gate Climb: Pit -> Entrance needs Rope
gate Door: Tunnel <-> Shrine needs Lamp + Key | Crown
gate Seal: Entrance <-> Vault needs Crown
