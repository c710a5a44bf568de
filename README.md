# Keys and Gates Chart

Condenses a game world into an SVG chart of what unlocks what. It shows how many goals are open at
once, which gates can be bypassed, where the player has a long way back, and what can't be reached.

    stet build
    tmp/main examples/lantern-deep.world --out tmp/chart.svg

Without a file it reads standard input, and without `--out` it prints the chart. It exits with 1
for a mistake in the world, and with 2 for a bad option or a file that it can't read or write.

## Listing a world

    world Little Cave                # The title is optional.
    start Entrance

    area Entrance: Lamp              # An area, and what can be found in it.
    area Tunnel
    area Pit: Claw, Old Coin
    area Shrine: Bomb

    path Entrance <-> Tunnel         # Free in both directions.
    drop Tunnel -> Pit               # Free, and one way.
    gate Wall: Pit -> Entrance needs Claw
    gate Door: Tunnel <-> Shrine needs Lamp + Claw | Bomb

A gate is one way with `->`, and two ways with `<->`. `+` means "and" and `|` means "or", so Door
opens with both Lamp and Claw, or with Bomb alone. Lines may come in any order. Names may have
spaces, and their case doesn't matter. They can't contain `:`, `,`, `+`, `|`, `->` or " needs ".

## Reading the chart

In each **wave** the player goes everywhere that the finds of earlier waves let her. The waves
assume that she can go back to any area that she has reached, as with a respawn.

- **Rounded boxes** are a wave's new areas, merged where they're freely connected with no gate
  between them. Colored finds are abilities. A box that's cut off by a drop says when its way back
  opens, or is red if there's none.
- **Gates** hang beneath the abilities that open them. A gray key isn't used, since it comes later
  or not at all. A gate with no line below it leads nowhere new.
- **Dashed gates** are bypassable: both sides can still be reached if that one gate is walled up.
- **Amber lines** are long returns, to a gate that opens three or more waves after it was seen.
- **The left margin** counts each wave's goals, which are its finds, and the areas that are by then
  freely connected with the start.
- **The hatched panel** has the gates that never open, and the areas and finds that are out of reach.

## What's proved, and what's tested

These are proved of the analysis, for every world that it finishes with. src/reach.stet defines
what a player can reach.

- Each area and each find is given one box, in the earliest wave that can reach it. That box is
  counted as unreachable only if no wave can.
- A gate opens in the first wave in which a player can come up to it with its keys, and every
  ability used to open it is from an earlier wave.
- A gate is judged bypassable exactly when both of its sides can be reached with it removed.

Reading the world and drawing the picture are only tested. So are merging areas, ways back, long
returns, the counts and the route that a bypass names. On random worlds, tests compare the finished
SVG with a slow model, to check that each find is drawn once in its wave, that no gate is above its
keys, and that the right gates say "bypassable". Others check that boxes don't overlap, and that odd
names leave the SVG valid. Text widths are estimated, since the viewer chooses the font.

A world of 1,000 areas takes about 0.1 s, and one of 10,000 about 10 s. A thousand gates in a single
chain take about 5 s.
