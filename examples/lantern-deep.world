world Lantern Deep
start Landing

# Areas, and what can be found in them.
area Landing
area Moss Hall: Dash
area Old Well: Map
area Root Cellar: Bombs
area Windy Ledge: Heart Shard
area Quarry
area Cistern: Climbing Claw
area Bell Tower: Lantern
area Belfry: Silver Bell
area Fungal Grove: Spore Charm
area Catacombs
area Ossuary: Diving Mask, Old Coin
area Oubliette: Cursed Ring
area Sunken Library: Sun Seal
area Mirror Lake: Moon Seal
area Throne Room: Crown

path Landing <-> Moss Hall
path Landing <-> Old Well
path Bell Tower <-> Belfry
path Catacombs <-> Ossuary

drop Quarry -> Cistern
drop Belfry -> Fungal Grove
drop Fungal Grove -> Moss Hall
drop Catacombs -> Oubliette

gate Broken Bridge: Moss Hall <-> Root Cellar needs Dash
gate Wide Gap: Landing <-> Windy Ledge needs Dash | Climbing Claw
gate Rubble: Root Cellar <-> Quarry needs Bombs
gate Slick Shaft: Cistern <-> Old Well needs Climbing Claw
gate Sheer Wall: Quarry <-> Bell Tower needs Climbing Claw + Dash
gate Dark Stair: Old Well <-> Catacombs needs Lantern
gate Spore Cloud: Root Cellar <-> Fungal Grove needs Lantern
gate Flooded Door: Cistern <-> Sunken Library needs Diving Mask
gate Cracked Dam: Sunken Library <-> Mirror Lake needs Bombs
gate Sealed Arch: Landing <-> Throne Room needs Sun Seal + Moon Seal

# A mistake for the chart to show: the wings are behind the gate that needs them.
area Sky Garden: Wings
area Observatory: Star Chart
path Sky Garden <-> Observatory
gate High Window: Belfry <-> Sky Garden needs Wings
