# Notes

## Open questions
- **Can a player go back to an area after taking a drop with no way out?** The spec doesn't say.
  The waves assume that she can, as in a game with respawns or fast travel, so a find at the bottom
  of a pit still opens gates above it. Such a pit is marked "no way back", and the command warns.
- **How long is a long return?** We count waves and not steps. A return is long if the gate opens
  three or more waves after the area in front of it was reached.

## Rules that must always hold
1. A gate never appears above the abilities used to open it.
2. Each find appears once, in the earliest wave that the exploration reaches it.
3. A gate is labeled bypassable only if its far side can be reached with that gate removed.
4. Nothing that I listed goes missing, and only what can't be reached is set apart as unreachable.
5. Areas share a box only if a player can walk from each of them to the others.
6. The chart can be read: boxes don't overlap, and no name can break the picture.
