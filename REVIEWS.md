# Reviews

## 2027-01-09, at 191fdf3

I compared the built program with a model of my own on 30,000 random worlds of up to 16 areas: the
whole `--check` report, the list's waves and marks, and the chart's ways back, bypass notes and
softlocks. They all agreed. I also tried odd names, CR LF, bad UTF-8, cut and doubled files, links,
pipes, a full disk, the program's own output as input, and about twenty large worlds, and looked at
the example in Chromium. I found two bugs, both in worlds with many forking drops.

### Bug 1: the chart of 279 areas and 11 gates takes over four minutes

The input is what this Python prints:

```python
f, n = 9, 250
print(f"start A0\nend A{n}\narea A0\narea Lost")
for i in range(1, f + 1):
    print(f"area A{i}\narea V{i}\ngate Vault {i}: A{n-1} <-> V{i} needs X{i}")
    for s in "XY":
        print(f"area {s} Room {i}: {s}{i}\ndrop A{i-1} -> {s} Room {i}\ndrop {s} Room {i} -> A{i}")
for i in range(f + 1, n + 1):
    print(f"area A{i}: Z{i}\ndrop A{i-1} -> A{i}")
print(f"gate Climb: A{n} -> A0 needs", " | ".join(f"X{i} + Y{i}" for i in range(1, f + 1)))
print("gate Seal: Lost -> A0 needs", " + ".join(f"Z{i}" for i in range(f + 1, n + 1)))
```

- **Right:** a chart within ten seconds. NOTES.md promises that for a few hundred areas with up to
  200,000 situations, unless there are thousands of gates. This world is within the limit, since
  `--check` gives its whole report, in 0.04 s. README.md's slowest time for 300 drops is 17 s.
- **Seen:** `tmp/main slow.world --out slow.svg` took 256 s of processor time. With 6 forks and 300
  areas it took 41 s. That one is the forking world of test/sizes.py, with six gated side rooms added.

### Bug 2: a way back is given too late a wave, with no sign of doubt

The input, of 34 areas and 4 gates, is what this Python prints:

```python
print("start Top\narea Top: Torch\narea A0\narea Shed: Pass\narea Lost\ndrop Top -> A0")
for i in range(1, 11):
    print(f"area A{i}")
    for s in "XY":
        print(f"area {s} Room {i}: {s}{i}\ndrop A{i-1} -> {s} Room {i}\ndrop {s} Room {i} -> A{i}")
print("gate Dark: A10 <-> Shed needs Torch\ngate Lift: A10 -> Top needs Pass")
print("gate Climb: A10 -> Top needs", " + ".join(f"Y{i}" for i in range(1, 11)))
print("gate Seal: Lost -> Top needs", " + ".join(f"X{i}" for i in range(1, 11)))
```

- **Right:** A0's box says "way back opens in wave 2". One player can drop through all ten Y rooms
  and go up Climb, which opens in wave 2. NOTES.md says that the wave "is the first that allows such
  a walk", and that a box whose search gives up says "may have no way back".
- **Seen:** it says "way back opens in wave 3", with no warning. Swap X and Y in the last two lines,
  which mirrors the world, and it says wave 2.

### For the owner to decide

I saw each of these. NOTES.md allows or nearly allows them, but they could hurt a designer.

- **`--out` replaces a world that has a mistake.** `tmp/main a.world --list --out draft.world` exits
  with 0 and the draft is lost, if it has even one misspelled name. Only a valid world is protected.
- **"Bypassable" can rest on a walk through the ending.** With start A, end B, `path A <-> B`,
  `path B <-> C` and a gate from A to C, that gate is marked, though no player can go around it.
- **The list leaves out spare copies of a find** (NOTES.md's open question), against the ticket's
  "the finds that it holds". It also shows moves that didn't happen: if A and B both hold K, swapping
  the lines `path H <-> A` and `path H <-> B` changes `area A: K` to `area A`, and gives K to B.
- **A `#` can change an area's finds without a word.** `area A: Key # 2, Bomb` holds only Key, and
  `area A: Lamp #todo, move it` holds "Lamp #todo" and "move it". README.md doesn't give the rule.
- **A box can be red although a walk there and back exists,** if the way in needs a later wave. Start
  in H, which holds K, with `drop H -> P`, Rope behind a door of H that needs K, and a climb from P
  to H that needs Rope. P gets "no way back if entered this early". That's true and seems meant, but
  NOTES.md's rule for ways back, as it's worded, counts the walk that fetches Rope first.
