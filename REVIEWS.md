# Reviews

## 2027-01-09, at 191fdf3

I compared the built program with a model of my own on 30,000 random worlds of up to 16 areas: the
whole `--check` report, the list's waves and marks, and the chart's ways back, bypass notes and
softlocks. They all agreed. I also tried odd names, CR LF, bad UTF-8, cut and doubled files, links,
pipes, a full disk, the program's own output as input, and about twenty large worlds, and looked at
the example in Chromium. I found two bugs, both in worlds with many forking drops.

### Bug 1: the chart of 279 areas and 11 gates takes over four minutes

The input is what this Python prints:

```python
f, n = 9, 250
print(f"start A0\nend A{n}\narea A0\narea Lost")
for i in range(1, f + 1):
    print(f"area A{i}\narea V{i}\ngate Vault {i}: A{n-1} <-> V{i} needs X{i}")
    for s in "XY":
        print(f"area {s} Room {i}: {s}{i}\ndrop A{i-1} -> {s} Room {i}\ndrop {s} Room {i} -> A{i}")
for i in range(f + 1, n + 1):
    print(f"area A{i}: Z{i}\ndrop A{i-1} -> A{i}")
print(f"gate Climb: A{n} -> A0 needs", " | ".join(f"X{i} + Y{i}" for i in range(1, f + 1)))
print("gate Seal: Lost -> A0 needs", " + ".join(f"Z{i}" for i in range(f + 1, n + 1)))
```

- **Right:** a chart within ten seconds. NOTES.md promises that for a few hundred areas with up to
  200,000 situations, unless there are thousands of gates. This world is within the limit, since
  `--check` gives its whole report, in 0.04 s. README.md's slowest time for 300 drops is 17 s.
- **Seen:** `tmp/main slow.world --out slow.svg` took 256 s of processor time. With 6 forks and 300
  areas it took 41 s. That one is the forking world of test/sizes.py, with six gated side rooms added.

### Bug 2: a way back is given too late a wave, with no sign of doubt

The input, of 34 areas and 4 gates, is what this Python prints:

```python
print("start Top\narea Top: Torch\narea A0\narea Shed: Pass\narea Lost\ndrop Top -> A0")
for i in range(1, 11):
    print(f"area A{i}")
    for s in "XY":
        print(f"area {s} Room {i}: {s}{i}\ndrop A{i-1} -> {s} Room {i}\ndrop {s} Room {i} -> A{i}")
print("gate Dark: A10 <-> Shed needs Torch\ngate Lift: A10 -> Top needs Pass")
print("gate Climb: A10 -> Top needs", " + ".join(f"Y{i}" for i in range(1, 11)))
print("gate Seal: Lost -> Top needs", " + ".join(f"X{i}" for i in range(1, 11)))
```

- **Right:** A0's box says "way back opens in wave 2". One player can drop through all ten Y rooms
  and go up Climb, which opens in wave 2. NOTES.md says that the wave "is the first that allows such
  a walk", and that a box whose search gives up says "may have no way back".
- **Seen:** it says "way back opens in wave 3", with no warning. Swap X and Y in the last two lines,
  which mirrors the world, and it says wave 2.

### For the owner to decide

I saw each of these. NOTES.md allows or nearly allows them, but they could hurt a designer.

- **`--out` replaces a world that has a mistake.** `tmp/main a.world --list --out draft.world` exits
  with 0 and the draft is lost, if it has even one misspelled name. Only a valid world is protected.
- **"Bypassable" can rest on a walk through the ending.** With start A, end B, `path A <-> B`,
  `path B <-> C` and a gate from A to C, that gate is marked, though no player can go around it.
- **The list leaves out spare copies of a find** (NOTES.md's open question), against the ticket's
  "the finds that it holds". It also shows moves that didn't happen: if A and B both hold K, swapping
  the lines `path H <-> A` and `path H <-> B` changes `area A: K` to `area A`, and gives K to B.
- **A `#` can change an area's finds without a word.** `area A: Key # 2, Bomb` holds only Key, and
  `area A: Lamp #todo, move it` holds "Lamp #todo" and "move it". README.md doesn't give the rule.
- **A box can be red although a walk there and back exists,** if the way in needs a later wave. Start
  in H, which holds K, with `drop H -> P`, Rope behind a door of H that needs K, and a climb from P
  to H that needs Rope. P gets "no way back if entered this early". That's true and seems meant, but
  NOTES.md's rule for ways back, as it's worded, counts the walk that fetches Rope first.

## 2027-01-09, at e51b272

The code is as it was for the review above, so its two bugs still stand. I looked elsewhere: about
forty large worlds with no forking drops, gates with hundreds of keys or over a hundred key sets,
120 random worlds of 100 to 300 areas, three generated charts in Chromium, case outside English,
twenty saves of one file at once, and an ending in the middle of a world. I also shuffled the lines
of 2,000 worlds of 20 to 60 areas. That changed no report, list, warning or count, and it changed
the ways back only in four worlds where a search gave up. I found two more bugs, both of time.

### Bug 3: the chart of a plain chain of 300 doors takes nearly two minutes

The world has an opening fall, a chain of doors with a key behind each, one dead-end pit, and a lift
back to the start. That's 303 areas and 301 gates, with none of bug 1's forks:

```python
n = 300
print(f"start Sky\nend R{n}\narea Sky\narea R0: K0\ndrop Sky -> R0")
for i in range(1, n + 1):
    print(f"area R{i}: K{i}\ngate Door {i}: R{i-1} <-> R{i} needs K{i-1}")
print(f"area Well: Pass\ndrop R{n // 2} -> Well\ngate Lift: R0 -> Sky needs Pass | K{n-1}")
```

- **Right:** a chart within ten seconds, as NOTES.md promises for a few hundred areas. The world is
  within the limit on situations, since `--check` gives its whole report, in 0.03 s. README.md says
  that even a thousand gates in a single chain take up to 5 s.
- **Seen:** `tmp/main chain.world` took 112 s of processor time. With Well and Pass taken out, it
  still took 19 s for 500 doors, and 150 s for about 1,000. Without Lift too, those 1,000 took 0.8 s.

### Bug 4: `--check` takes 45 s on 389 areas and 388 gates

Each room of a corridor has an exit that needs all the keys but one. The file is 1 MB, so it's
likelier to come from a script than from a designer's hand:

```python
n = 379
print(f"start R0\nend R{n}\narea R0:", ", ".join(f"K{i}" for i in range(n)))
for i in range(9):
    print(f"area Nook {i}: C{i}\npath R0 <-> Nook {i}\ngate Hatch: Nook {i} -> R0 needs C{i}")
for i in range(n):
    print(f"area R{i+1}" + (f"\npath R{i-1} <-> R{i}" if i else ""))
    print(f"gate Exit: R{i} -> R{n} needs", " + ".join(f"K{k}" for k in range(n) if k != i))
```

- **Right:** the report within ten seconds, by the same rule of NOTES.md. README.md says that within
  the limit, a few hundred areas are checked in under a second, or in 4 s if all are joined.
- **Seen:** `tmp/main exits.world --check` gave its whole report after 45 s of processor time. The
  chart of the same world took 0.6 s.

### For the owner to decide

- **A way back, or a shared box, can rest on a walk through the ending.** Take start A, end E,
  `area P: Rope`, `drop A -> P`, `gate Climb: P -> E needs Rope` and `drop E -> A`. P says "way back
  opens in wave 2", though the game ends on the way. With `path A <-> E` and `path E <-> B` instead,
  B shares the start's box, while `--check` says that it's never entered. That's against NOTES.md's
  rules 5 and 6 as they're worded. But the ticket on endings said to keep the boxes and these notes.
- **`needs Shard + Shard` means one Shard, with no warning.** Take start A, end D, a Shard in each of
  A and B, no way into B, and `gate Door: A -> D needs Shard + Shard`. `--check` says `finish: A -> D`
  and exits with 0. A designer who meant two shards is told that her broken game can be finished.
- **The search for a way back gives up in a world of only 12 areas.** Below, Hub is red and gets
  "may have no way back" and a warning, though Sky -> Left -> Hub -> Sky is a walk. List Left before
  Right, or have six pits, and it says "way back opens in wave 2". NOTES.md allows giving up, but a
  pit whose own find lets her out is common in games. 22 of my 120 random worlds had such a note.

  ```python
  print("start Sky\narea Sky\narea Right: Coin\narea Left: Wings\narea Hub\narea Shop")
  print("drop Sky -> Left\ndrop Sky -> Right\ndrop Left -> Hub\ndrop Right -> Hub")
  print("gate Up: Hub -> Sky needs Wings\ngate Till: Hub <-> Shop needs Coin")
  for i in range(7):
      print(f"area P{i}: I{i}\ndrop Hub -> P{i}\ngate Out: P{i} -> Hub needs I{i}")
  ```

- **Case does matter in Turkish,** against README.md. If the start holds "Işık", and "IŞIK" lies
  behind a gate that needs "IŞIK", they count as two finds, and the gate never opens.
