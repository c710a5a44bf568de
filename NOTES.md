# Notes

## Open questions
- **Can a player go back to an area after taking a drop with no way out?** The spec doesn't say.
  The waves assume that she can, as in a game with respawns or fast travel, so a find at the bottom
  of a pit still opens gates above it. Such a pit is marked "no way back", and the command warns.
- **Should "bypassable" assume that too?** Today it does. If a gate is a pit's only exit, and the key
  to the way around lies in that pit, the gate says "bypassable, but the only way back". With the
  gate walled up, a player who can't respawn would never see its far side. The alternative is to
  follow one player, as ways back do.
- **Does a way back have to lead to the start?** Today it does, so in a game that opens with a
  one-way fall, every later box is red and gets a warning. Starting the chart after the fall avoids
  that. The alternative is a line that names the areas which count as home.
- **How long is a long return?** We count waves and not steps. A return is long if the gate opens
  three or more waves after the area in front of it was reached.

## Rules that must always hold
1. A gate never appears above the abilities used to open it.
2. Each find appears once, in the earliest wave that the exploration reaches it.
3. A gate is labeled bypassable only if its far side can be reached with that gate removed.
4. Nothing that I listed goes missing, and only what can't be reached is set apart as unreachable.
5. Areas share a box only if a player can walk from each of them to the others.
6. A way back is promised only if one player, with the finds of earlier waves, can walk it.
7. The chart can be read: boxes don't overlap, and no name can break the picture.

## Other rules
- A two-way gate's far side is the one that's reached later, and a one-way gate's is where it leads.
  So a shortcut between two areas that are reached anyway is bypassable. It says so if it's still
  the only way back from one of them, even with every find in hand.
- A way around a gate counts even if it opens in a later wave than the gate does.
- A gate that never opens is bypassable only if both of its sides are reached.
- A gate hangs beneath every key set that's complete when it opens, and not only the first.
- A gate that leads nowhere new is never a long return.
- A find that several areas list is one find. If it's out of reach, it's drawn in the first of them.
- A way back counts if one walk from the start to the box and back, with no respawn, passes all the
  keys that it needs, apart from those of earlier waves. Its wave is the first that allows such a
  walk. If there's none, the box says "no way back if entered this early".
- If 1,000 such walks have failed and more are left to try, the box says "may have no way back".
- Each red box gets a warning on standard error. The exit code is still 0.
- Only drops between two boxes of the same wave are drawn.
- These are mistakes: a gate that needs something no area holds, an area that's unknown or listed
  twice, a passage from an area to itself, and a missing or second start. Gates may share a name.
- A `#` starts a comment at the start of a line or as a word by itself, so "Room #3" is a name.
- `--out` replaces its file whole or not at all. It refuses a file that holds a valid world, or that
  it can't read.
