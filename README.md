# Keys and Gates Chart

This command helps a game designer see how her world unlocks. You list your areas, the gates between
them and the abilities that open those gates, and it draws an SVG chart of what unlocks what. The
chart shows how many goals are open at once, which gates can be bypassed, where the player has a long
way back, and what can't be reached. It can also check whether the game can always be finished.

## Drawing a chart

Build the command with `stet build`, and then give it a world. Run these examples from the project's
top folder. What follows each `$` is the command, and the lines below it are what it prints.

    $ tmp/main examples/little-cave.world --out tmp/chart.svg
    keys-and-gates: warning: softlock: Tunnel -> Pit

Open tmp/chart.svg in a browser to see the chart. The warning says that a player who drops into the
Pit too soon can't finish the game. For a larger chart, try examples/lantern-deep.world.

## Writing a world

A world is a text file, whose lines may come in any order. This is examples/little-cave.world:

    world Little Cave                # The title is optional.
    start Entrance
    end Shrine                       # So is the ending, which can't be the start.

    area Entrance: Lamp              # An area, and what can be found in it.
    area Tunnel
    area Ledge: Rope
    area Pit: Key, Old Coin
    area Shrine
    area Vault: Crown

    path Entrance <-> Tunnel         # A path is free in both directions.
    drop Tunnel -> Pit               # A drop is free, and goes one way.
    gate Dark: Tunnel <-> Ledge needs Lamp
    gate Climb: Pit -> Entrance needs Rope
    gate Door: Tunnel <-> Shrine needs Lamp + Key | Crown
    gate Seal: Entrance <-> Vault needs Crown

Anything that an area holds is a **find**, and a find that some gate needs is an **ability**. A gate
is one way with `->`, and two ways with `<->`. `+` means "and" and `|` means "or", so Door opens with
both Lamp and Key, or with Crown alone. Each of those choices is a **key set**. Finds aren't counted,
so `Shard + Shard` is a mistake: give each piece its own name.

## Reading the chart

In each **wave** the player goes everywhere that the finds of earlier waves let her. The waves
assume that she can go back to any area that she has reached, as with a respawn.

- **Rounded boxes** are a wave's new areas, merged where they're freely connected with no gate
  between them. Colored finds are abilities.
- **A box that's cut off by a drop** says when its way back opens, or that there's none that one
  player can walk without a respawn. "Way back opens in wave 3" names the first wave that allows it,
  for a player who enters the box in its own wave.
- **Gates** hang beneath the abilities that open them. A gray key isn't used, since its key set is
  complete too late, or the gate never opens. A gate with no line below it leads nowhere new.
- **Dashed gates** are bypassable: both sides can still be reached if that one gate is walled up.
- **Amber lines** are long returns, to a gate that opens three or more waves after it was seen.
- **The left margin** counts each wave's goals, which are its finds, and the areas that are by then
  freely connected with the start.
- **The hatched panel** has the gates that never open, and the areas and finds that are out of reach.

**Red boxes** show where a player can get stuck. In a world without an ending, a box is red if it has
no way back.

In a world with an ending, the ending's box is marked like the start's. A box is then red exactly
when a softlock leads into it, and says from where. Each softlock gets a warning, and a missing way
back doesn't. If no walk gets to the ending, the heading and a warning say "can't be finished". The
next section defines these words.

## Checking the ending

`--check` prints a report in place of the chart. The world needs an `end` line.

    $ tmp/main examples/little-cave.world --check
    finish: Entrance -> Tunnel -> Ledge -> Tunnel -> Pit -> Entrance -> Tunnel -> Shrine
    required: Key, Lamp, Rope
    optional: Crown
    never entered: Vault
    softlock: Tunnel -> Pit
      walk: Entrance -> Tunnel -> Pit
      holding: Key, Lamp

The report follows one player, who **walks** from the start a passage at a time, and never respawns.
She takes every find in each area that she's in, and stops when she enters the ending.

- `finish` is the best walk to the ending. That's the one with the fewest steps, and among equals,
  with the earlier name where they first differ. If there's none, it says `impossible`, and only
  `never entered` may follow.
- An ability is `required` if she couldn't finish were it alone taken out of the world. The others
  are `optional`. Finds that no gate needs aren't listed.
- `never entered` lists the areas on no walk.
- A `softlock` is a step such that, on some walk, she could still finish before it and can't after
  it. Each pair of areas is listed once, with the best such walk and her abilities after it.

The command exits with 0 if the game can be finished and has no softlock. Otherwise it exits with 3,
as it does for Little Cave, or with 4 if the world is too large to check.

## Listing the waves

`--list` prints the chart as plain text in place of the picture. Compare two lists with `diff` to see
what else moved when you moved a door or an upgrade.

    $ tmp/main examples/little-cave.world --list
    wave 1
      area Entrance: Lamp
      area Pit: Key, Old Coin
      area Tunnel
    wave 2
      gate Dark
      gate Door
      area Ledge: Rope
      area Shrine
    wave 3
      gate Climb (bypassable)
    unreachable
      gate Seal
      area Vault: Crown

- Under each wave come the gates that first open in it, and then the areas that it first reaches,
  each with its finds. A wave that only opens a gate is listed too.
- A repeated find, which several areas hold, is listed once, where the picture has it.
- A gate that the picture dashes ends with `(bypassable)`.
- `unreachable` has the gates that never open and the areas that no wave reaches. It's left out if
  there are none.

## What's proved, and what's only tested

A rule that's proved holds for every world, and the compiler checks that. A rule that's only tested
has held for the examples and the random worlds that the tests try.

- **In the chart and the list,** it's proved that each area, find and gate is in the earliest wave
  that can reach or open it, and that a gate is marked as bypassable exactly when both of its sides
  can be reached without it. In the chart, it's also proved that a gate that opens is below all the
  abilities of one of its key sets.
- **In the report,** it's proved that one player can take each walk, that each softlock is real and
  none is left out, and that the exit code is 0 exactly when she can always finish. Nothing is proved
  of a world that's too large to check.
- **The rest is only tested.** That includes reading your file, writing the SVG and the text, ways
  back, long returns, red boxes, warnings, the `required` and `optional` abilities, and that the list
  leaves no find out.

The waves allow respawns, so they don't prove that one player can walk somewhere. Use `--check` for
that. [The details](#the-proofs-and-tests-in-detail) are below.

## The fine print

### Files and exit codes

Without a file the command reads standard input. `--out` saves the chart, the report or the list,
and without it they're printed. `--out` won't replace a file that holds a valid world, but a draft
with a mistake isn't protected.

| It exits with | When |
|-|-|
| 0 | It made the chart or the list, whatever the warnings, or `--check` found that she can always finish. |
| 1 | The world has a mistake. Under `--check`, a missing ending is one. |
| 2 | It can't read or write a file, or an option is bad, such as `--list` together with `--check`. |
| 3 | `--check` found a softlock, or that the game can't be finished. |
| 4 | `--check` found too many walks. |

### Lines and names

Lines may end with LF, CR LF or a lone CR. A `#` starts a comment only at the start of a line or as a
word by itself, so "Room #3" is a name.

Names may have spaces, and their case doesn't matter, except that Turkish dotted and dotless I
aren't matched across case: "Işık" and "IŞIK" are two names. They can't contain `:`, `,`, `+`, `|`,
`->` or " needs ", and an area's name can't begin or end with the word "needs". Gates may share a
name, and one find may be in several of a gate's key sets.

The report and the list order names by their lowercase forms, and gates with the same name keep the
world's order. The report leaves out a line whose list is empty.

### Past the ending

The chart goes on past the ending, with its waves, shared boxes, ways back and "bypassable". The
report's walks stop there, and have no respawns, so it can say that an area is never entered although
the chart gives it a wave. The list gives no warnings, and an `end` line changes nothing in it.

### When a search gives up

With ten abilities or fewer, no way back is left in doubt. With more, the search may give up. If it
has found a way back, but gave up on an earlier wave, the box says "way back opens **by** wave 3",
with no red and no warning. If it has found none, the box says "may have no way back", and counts as
having none.

The report has a limit too. A *situation* is an area together with the abilities that she holds
there. If she can be in more than 200,000, the report is only `unknown: too many walks`. The chart
then has no red, and says "not checked" in its heading and a warning. Each ability that she's free to
take or leave can double the number, so 300 areas allow about 9 of those.

### How long it takes

A few hundred areas within the limit on situations are answered within ten seconds, and usually in
under one. That doesn't cover gates that need hundreds of keys each, or a picture with thousands of
gates. Nor do the ten seconds cover forks that lie past the ending, which the limit doesn't count
although ways back still go there. For those worlds, go by the times below.

| The chart of | Takes about |
|-|-|
| a chain of 300 doors, with a fall, a pit and a lift | 0.1 s, and 1 s for 1,000 doors |
| 279 areas with nine forks | 0.1 s |
| 300 areas with nine forks, where each of the rest drops into all those below | 2 s and 250 MB |
| a run of 300 drops, with a needed ability on each | 0.1 s, and 4 s for 1,000 |
| 300 areas with 12 to 20 forks, where the search gives up | 3 to 5 s |
| 90 doors, each with a dead end that holds an ability, and then 11 forks | 5 s, and 11 s for 12 forks |
| 300 drops that each fork | 15 s |
| 300 areas that each have a needed ability, and drop into all those below | 25 s |
| a typical world of 1,000 areas | 0.1 s, and 10 to 20 s for 10,000 |
| 3,000 gates among 300 areas | 5 s, and over a minute for 10,000 |

`--check` has none of these costs. Within the limit, it checks a few hundred areas in under a second,
or in 4 s and 1 GB if each is joined to every other. Gates that need hundreds of keys each can take
much longer.

`--list` takes about a second at most for 10,000 gates among 300 areas, or for a chain of 1,000, but
25 s for 10,000 areas that each have a gate of their own.

### The proofs and tests in detail

In the chart and the list, "can be reached" allows respawns and going on past the ending, as
src/reach.stet defines it.

**These are proved of the chart,** in src/rules.stet, src/chart.stet and src/progression.stet:

- A gate that opens is drawn below all the abilities of one of its key sets, and below every find
  from an earlier wave.
- Each find is shown exactly once, in the earliest wave that can reach it. It's set apart exactly
  when no wave can. No two finds have the same name.
- Each gate is shown exactly once, in the first wave in which a player can come up to it with its
  keys. It's set apart exactly when there's no such wave.
- A gate is dashed exactly when both of its sides can be reached with it removed. No other gate has
  a green outline or the green note that says "bypassable".
- Each area belongs to exactly one box, which is shown once, in the earliest wave that can reach
  that area.

**These are proved of the report,** unless it says "too many walks". src/report.stet states them, and
src/walks.stet defines a walk.

- One player can take each walk in it, step by step. `finish` gets to the ending, and is `impossible`
  only if no walk does.
- On each softlock's walk, she could still finish before the last step and can't after it. No
  softlock is left out.
- The exit code is 0 exactly when no walk leaves her unable to finish.

**These are proved of the list,** in src/listing.stet. Its waves are defined as the chart's are, so
the two give each area and each gate the same wave.

- Every gate and every area is listed, and only under the first wave that can pass or reach it. It's
  under `unreachable` exactly when no wave can.
- A gate is marked `(bypassable)` exactly when both of its sides can be reached with it removed.
- A find is listed only in an area that holds it, and only in the earliest wave that can reach it,
  or under `unreachable` if none can.

**The proofs cover what the command works out,** and not these:

- reading your file, including which areas each path, drop and gate joins
- writing the SVG or the text, including the names of areas and gates, and the size of each box
- the chart's other notes and marks, such as ways back, long returns, red boxes and "can't be
  finished", and the warnings. To rely on the proofs about softlocks, use `--check`.
- when a search gives up, and how long it takes

**The picture is only tested.** On random worlds, and on a fixed set that has every kind of note,
tests read the finished SVG back and compare it with a slow model. That covers:

- the rules above, as they're drawn
- which areas share a box, and which box a find is in
- ways back and their warnings, for which the model tries every walk of one player
- long returns, and the route that a bypass names
- each gate's sides and keys, and which boxes each line joins, with which pen
- the counts in the heading and the margin
- that boxes stay on the page and clear of each other and of the lines
- in a world with an ending, its mark, the red boxes and their notes, the heading and the warnings

Both searches for ways back are compared with that model too. That covers worlds of just ten
abilities with their lines shuffled, which leave no doubt, and searches that are made to give up
early, after which "in wave" still has to be the first.

The whole report is compared with a slow model too. Only that, with examples, checks that each walk
is the best, the order of the lines, and `required`, `optional`, `never entered` and `holding`. A
script tries 200,000 situations and one more, and times the largest worlds. Another checks that 236
worlds without an ending keep their charts and warnings, byte for byte.

The list is compared with the finished SVG and with a slow model, on random worlds. Only that, with
examples, checks its order and wording, that no find is left out, that nothing is listed twice, and
that an ending changes nothing.

Reading a world, its mistakes, saving the chart and odd names are tested by examples, and key sets
and line endings by random ones too. Where Chromium is installed, a script checks that Latin, Greek
and Cyrillic names stay in their boxes, and that a right-to-left name can't turn a gate's arrow
around. Text is measured for Helvetica or Arial, so a name can still stick out in a wider font, or
if it has unusually wide symbols. Another script runs this page's examples.

**One rule is checked for every chart.** Each line joins a higher box to a lower one, or else the
command stops with no chart.
