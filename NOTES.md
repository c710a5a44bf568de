# Notes

## Open questions
- **Do the ten seconds cover what lies past the ending?** Ways back go on past it, but situations
  don't, so a world can be within the limit and have any number of forks there. We take it that they
  cover such a world only as far as README.md's times show.

## Rules that must always hold
1. A gate never appears above the abilities used to open it.
2. Each find appears once, in the earliest wave that the exploration reaches it.
3. A gate is labeled bypassable only if its far side can be reached with that gate removed.
4. Nothing that I listed goes missing, and only what can't be reached is set apart as unreachable.
5. Areas share a box only if a player can walk from each of them to the others.
6. A way back is promised only if one player, with the finds of earlier waves, can walk it.
7. The chart can be read: boxes don't overlap, and no name can break the picture.
8. One player can take every walk that's printed, step by step.
9. If `--check` exits with 0, no walk leaves her unable to finish.
10. A world without an ending gets the same chart and warnings as it did before there were endings,
    but for a way back that was in doubt or too late, a key set's repeated find and a lone CR.
11. The list and the picture agree on the wave of every area and every gate.
12. Without `--list`, every answer is as it was before there was a list, but for the help that names
    it and rule 10's exceptions.
13. With ten abilities or fewer, no box's way back is left in doubt.
14. A box that says its way back opens "in" a wave names the first wave that allows it.

## Other rules
- The waves and "bypassable" assume respawns, and the whole chart goes on past the ending, as do the
  walks of rules 5 and 6. The report's walks do neither, so `--check` can say that an area is never
  entered although the chart gives it a wave.
- A way back leads to the start, even in a world with an ending. There are no home areas.
- A two-way gate's far side is the one that's reached later, and a one-way gate's is where it leads.
  So a shortcut between two areas that are reached anyway is bypassable. It says so if it's still
  the only way back from one of them, even with every find in hand.
- A way around a gate counts even if it opens in a later wave than the gate does.
- A gate that never opens is bypassable only if both of its sides are reached.
- A gate hangs beneath every key set that's complete when it opens, and not only the first.
- A gate that leads nowhere new is never a long return.
- A find that several areas list is one find. It's drawn and listed in the one that the exploration
  enters first, or if it's out of reach, in the first of them.
- In the list, gates whose names differ only in case keep the world's order, and their own spellings.
- A way back counts if one walk from the start to the box in its own wave, and back, with no respawn,
  passes all the keys that it needs, apart from those of earlier waves. If no wave allows such a
  walk, the box says "no way back if entered this early".
- Every such walk is followed, unless there are more than ten abilities and one wave's walks in, or
  out, have about 600,000 situations. Then each box gets a search of its own, which gives up on a
  wave if 1,000 walks have failed and more are left to try. If that's the last wave, the box says
  "may have no way back".
- Without an ending, each red box gets a warning on standard error. With one, each softlock does, in
  the report's order. The exit code is still 0.
- A softlock leads into the box that has its second area, even if its first is in that box too. A box
  of several areas says which one it leads into. Red wins over the ending's bright outline.
- The limit of 200,000 situations counts those at the ending, and one more is "too many walks".
- A chart that's "not checked" has no red anywhere, so its unreachable panel is gray.
- An ability that she can never pick up is optional, if the game can be finished.
- Only drops between two boxes of the same wave are drawn.
- These are mistakes: a gate that needs something no area holds, a key set that names a find twice,
  an area that's unknown or listed twice, a passage from an area to itself, a missing or second
  start, a second ending, and an ending that is the start. So is a missing ending, under `--check`.
  Gates may share a name, and an area may list a find twice, which is one find.
- `--out` replaces its file whole or not at all. It refuses a file that it can't read.
