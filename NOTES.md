# Notes

## Rules that must always hold
1. A gate never appears above the abilities used to open it.
2. Each find appears once, in the earliest wave that the exploration reaches it.
3. A gate is labeled bypassable only if its far side can be reached with that gate removed.
4. Nothing that the world lists goes missing, and only what can't be reached is set apart as
   unreachable.
5. Areas share a box only if a player can walk from each of them to the others, if need be through
   the ending.
6. A way back is promised only if one player can walk it. She goes from the start to the box in its
   own wave, and back to the start, with no respawn but if need be through the ending. She has the
   finds of earlier waves, and those that she passes. "Opens in" names the first wave that allows
   such a trip, and with ten abilities or fewer no box is left in doubt.
7. The chart can be read: boxes don't overlap, and no name can break the picture.
8. One player can take every walk that's printed, step by step.
9. If `--check` exits with 0, no walk leaves her unable to finish.
10. The list and the picture agree on the wave of every area and every gate.

## Other rules
- These are mistakes too: a gate that needs something no area holds, an area that's unknown or
  listed twice, a passage from an area to itself, a missing or second start, and a second ending.
  An area may list a find twice, which is one find.
- A find that several areas hold is drawn and listed in the one that the exploration enters first,
  or if it's out of reach, in the first of them.
- A two-way gate's far side is the one that's reached later, and a one-way gate's is where it leads.
- A way around a gate counts even if it opens in a later wave than the gate does. A bypassable gate
  says so if it's still the only way back from one of its sides, even with every find in hand.
- A gate hangs beneath every key set that's complete when it opens, and not only the first.
- A gate that leads nowhere new is never a long return.
- Only drops between two boxes of the same wave are drawn.
- If gates open a route from a box to the start, but no wave allows rule 6's trip, the box says "no
  way back if entered this early".
- Every trip is followed, unless there are more than ten abilities and one wave's trips in, or out,
  have about 600,000 situations. Then each box gets a search of its own, which gives up on a wave if
  1,000 trips have failed and more are left to try. If that's the last wave, the box is left in doubt.
- A softlock leads into the box that has its second area, even if its first is in that box too. A box
  of several areas says which one it leads into. Red wins over the ending's bright outline.
- Warnings go to standard error. Without an ending, each red box gets one. Those for softlocks come
  in the report's order.
- The limit of 200,000 situations counts those at the ending.
- An ability that she can never pick up is optional, if the game can be finished.
- In the list, gates whose names differ only in case keep the world's order, and their own spellings.
- `--out` replaces its file whole or not at all. It refuses a file that it can't read.
