#!/usr/bin/env python3
# Times the built program on large worlds. Most have a few hundred areas, and up to 200,000 situations.
import os
import random
import re

from program import digest, run, texts_in
from shapes import fork, ledges


def timed(lines, *options):
    """Counts the processor's time and not the clock's, since other scripts run alongside."""
    before = sum(os.times()[2:4])
    result = run(lines, *options)
    seconds = sum(os.times()[2:4]) - before
    assert seconds < 10, f"it took {seconds:.1f} s"
    return result


def times_noted(chart, note):
    return " ".join(re.findall(">([^<]*)</text>", chart)).count(note)  # A long note is wrapped.


def charms(count):
    return " + ".join(f"Charm {at}" for at in range(count))


def rooms(count, has_keys=False):
    """Nine charms lie around the first room, so each room can have 512 situations. Their nooks have 2,304."""
    lines = ["start R0", f"end R{count - 1}", "area Lost", f"gate Seal: Lost -> R0 needs {charms(9)}"]
    lines += [f"area R{at}: Key {at}" if has_keys else f"area R{at}" for at in range(count)]
    return lines + [f"area Nook {at}: Charm {at}\npath R0 <-> Nook {at}" for at in range(9)]


def test_the_limit():
    lines = rooms(386) + [f"path R{at} <-> R{at + 1}" for at in range(385)]
    lines += ["area Pit", f"gate Lid: R0 -> Pit needs {charms(3)}"]  # With these 64, there are 200,000.
    code, report, _ = timed(lines, "--check")
    assert code == 3 and report.endswith("""
never entered: Lost
softlock: R0 -> Pit
  walk: R0 -> Nook 0 -> R0 -> Nook 1 -> R0 -> Nook 2 -> R0 -> Pit
  holding: Charm 0, Charm 1, Charm 2
"""), report
    code, chart, warnings = timed(lines)
    assert (code, warnings) == (0, "keys-and-gates: warning: softlock: R0 -> Pit\n")
    assert ">softlock from R0<" in chart and "#ff7070" in chart and "not checked" not in chart

    lines += ["area Vault", f"gate Lock: R0 -> Vault needs {charms(9)}"]
    assert timed(lines, "--check") == (4, "unknown: too many walks\n", "")
    code, chart, warnings = timed(lines)
    assert (code, warnings) == (0, "keys-and-gates: warning: the ending was not checked, since there are too many walks\n")
    assert "not checked" in chart and "#ff7070" not in chart

    code, listed, warnings = timed(lines, "--list")
    assert (code, warnings) == (0, "") and listed.endswith("""
wave 2
  gate Lid
  gate Lock
  area Pit
  area Vault
unreachable
  gate Seal
  area Lost
"""), listed


def test_hundreds_of_required_abilities():
    lines = rooms(380, has_keys=True) + [f"gate Door: R{at} -> R{at + 1} needs Key {at}" for at in range(379)]
    assert timed(lines, "--check") == (0, f"""\
finish: {" -> ".join(f"R{at}" for at in range(380))}
required: {", ".join(sorted(f"Key {at}" for at in range(379)))}
optional: {charms(9).replace(" +", ",")}
never entered: Lost
""", "")
    assert timed(lines)[::2] == (0, "")


def test_every_room_joined_to_every_other():
    lines = rooms(300) + [f"path R{first} <-> R{second}" for first in range(300) for second in range(first)]
    code, report, _ = timed(lines, "--check")
    assert code == 0 and report.startswith("finish: R0 -> R299\noptional: ")
    assert timed(lines)[::2] == (0, "")


def forks_and_drops(forks, length, end, has_vaults=False):
    """The climb needs both keys of some fork, so no route opens it. Each opens its own choice of vaults."""
    lines = ["start A0", f"end A{end}", "area A0", "area Lost"]
    for at in range(1, forks + 1):
        lines += [f"area A{at}"]
        if has_vaults:
            lines += [f"area V{at}", f"gate Vault {at}: A{length - 1} <-> V{at} needs X{at}"]
        lines += fork(at, rooms=("X Room ", "Y Room "))
    lines += [f"area A{at}: Z{at}\ndrop A{at - 1} -> A{at}" for at in range(forks + 1, length + 1)]
    lines += [f"gate Climb: A{length} -> A0 needs {' | '.join(f'X{at} + Y{at}' for at in range(1, forks + 1))}"]
    return lines + [f"gate Seal: Lost -> A0 needs {' + '.join(f'Z{at}' for at in range(forks + 1, length + 1))}"]


def test_forking_drops_with_no_way_back():
    lines = forks_and_drops(6, length=280, end=280)
    code, chart, warnings = timed(lines)
    assert (code, warnings) == (0, "") and times_noted(chart, "no way back if entered this early") == 292


def test_forks_with_vaults():
    code, chart, warnings = timed(forks_and_drops(9, length=250, end=250, has_vaults=True))
    assert (code, warnings) == (0, "")

    # The digest guards the whole picture, in which no box below the start has a way back in time.
    assert digest(chart) == "350a72b9aff0f5431fdd944ef7fe7f7e"


def test_forks_with_too_many_trips():
    # All but one of the forks lie past the ending.
    code, chart, warnings = timed(forks_and_drops(16, length=140, end=1, has_vaults=True))
    assert (code, warnings) == (0, "") and times_noted(chart, "may have no way back") == 172


def chain_of_doors(length, end):
    lines = ["start Sky", f"end R{end}", "area Sky", "area R0: K0", "drop Sky -> R0"]
    for at in range(1, length + 1):
        lines += [f"area R{at}: K{at}", f"gate Door {at}: R{at - 1} <-> R{at} needs K{at - 1}"]
    return lines + ["area Well: Pass", f"drop R{length // 2} -> Well", f"gate Lift: R0 -> Sky needs Pass | K{length - 1}"]


def test_a_chain_of_doors():
    code, chart, warnings = timed(chain_of_doors(300, end=300))
    assert (code, warnings) == (0, "keys-and-gates: warning: softlock: R150 -> Well\n")

    # The digest guards the whole picture, with the wave in which each room's way back opens.
    assert digest(chart) == "bee825e671f6a5eb965737fa425c89dd"


def test_a_chain_of_doors_with_too_many_trips():
    # Ledges that she may skip lie past the ending, so they add trips but no situations.
    keys = [None, *(f"Charm {at}" for at in range(20))]
    code, chart, _ = timed(chain_of_doors(300, end=160) + ledges("R161", "Sky", keys))
    assert code == 0 and times_noted(chart, "way back opens in wave 301") == 151


def long_descent(rng):
    """Runs of drops and doors, with forks, vaults and wells among them, and two ways back up."""
    length = 240
    forks = rng.sample(range(1, rng.choice([20, length])), rng.choice([0, 6, 9]))
    wells = rng.sample(range(length), rng.choice([1, 5, 25]))
    lines = ["start Sky", f"end A{length}", "area Sky", "area Lost", "area A0: K0", "drop Sky -> A0"]
    for at in range(1, length + 1):
        above, below = f"A{at - 1}", f"A{at}"
        door = f"gate Door: {above} -> {below} needs K{at - 1}"
        if at % 120 == 1:
            style = rng.randrange(5)
        lines += [f"area {below}: K{at}"]
        if at in forks:
            lines += [f"area V{at}", f"gate Vault: A{length - 1} <-> V{at} needs X{at}"]
            lines += fork(at, rooms="XY")
        else:
            lines += [[
                f"drop {above} -> {below}",
                f"area B{at}\ndrop {above} -> B{at}\npath B{at} <-> {below}",
                door,
                door.replace("->", "<->"),
                f"{door}\ndrop {below} -> {above}",
            ][style]]
    lines += [f"area Well {at}: Pass {at}\ndrop A{at} -> Well {at}" for at in wells]
    too_early = [f"X{at} + Y{at}" for at in forks] + [f"Pass {at}" for at in wells]
    lines += [f"gate Climb: A{at} -> Sky needs {' | '.join(too_early)}" for at in [0, length]]
    lines += [f"gate Lift: A{rng.choice([0, length])} -> Sky needs K{length - 1}"]
    return lines + [f"gate Seal: Lost -> Sky needs {' + '.join(f'K{at}' for at in range(length))}"]


def test_descents_within_the_limit_are_quick_and_certain():
    worlds = [long_descent(random.Random(seed)) for seed in range(24)]
    within = [lines for lines in worlds if timed(lines, "--check")[0] != 4]
    assert len(within) > 12
    for lines in within:
        code, chart, _ = timed(lines)
        assert code == 0 and times_noted(chart, "way back") > 0
        assert times_noted(chart, "may have no way back") == times_noted(chart, "opens by wave") == 0


def test_ten_abilities_leave_no_doubt():
    # Each floor's rooms drop into all those of the next. Nine floors can't give her all ten keys.
    floors = [["Top"], *([f"F{floor}R{at}" for at in range(32)] for floor in range(9)), ["Bottom"]]
    lines = ["start Top", "area Top", "area Bottom"]
    lines += [f"area {room}: Charm {at % 10}" for floor in floors[1:-1] for at, room in enumerate(floor)]
    lines += [f"drop {upper} -> {lower}" for pair in zip(floors, floors[1:]) for upper in pair[0] for lower in pair[1]]
    code, chart, warnings = timed([*lines, f"gate Climb: Bottom -> Top needs {charms(10)}"])
    assert code == 0 and times_noted(chart, "no way back if entered this early") == 289
    assert warnings.count(" leaves no way back\n") == 289 and "may" not in warnings


def test_thousands_of_areas():
    # Each ability is ten areas on from the last, behind a gate that's back at the start.
    lines = ["start Room 0"]
    for room in range(2000):
        wing, step = divmod(room, 10)
        lines.append(f"area Room {room}" + (f": Ability {wing}" if step == 9 else ""))
        if step > 0:
            lines.append(f"path Room {room - 1} <-> Room {room}")
        elif wing > 0:
            lines.append(f"gate Gate {wing}: Room 0 <-> Room {room} needs Ability {wing - 1}")

    code, chart, _ = timed(lines)
    assert code == 0
    texts = texts_in(chart)
    assert (None, "2,000 areas · 200 waves · up to 1 goal open at once · 0 of 199 gates bypassable") in texts
    assert [words for style, words in texts if style == "ability"] == [f"Ability {n}" for n in range(199)]
    assert ("treasure", "Ability 199") in texts  # No gate asks for the last one.
    assert texts.count(("note", "long return to wave 1")) == 197


def test_listing_thousands_of_gates():
    # Each room takes a wave, and then its key opens a door back to each of the 35 before it.
    lines = ["start R0"] + [f"area R{at}: Key {at}" for at in range(300)]
    expected = "wave 1\n"
    for at in range(300):
        earlier = range(max(0, at - 35), at)
        lines += [f"gate Back: R{at} <-> R{other} needs Key {at}" for other in earlier]
        expected += f"  area R{at}: Key {at}\nwave {at + 2}\n" + "  gate Back (bypassable)\n" * len(earlier)
        if at < 299:
            lines += [f"gate On: R{at} <-> R{at + 1} needs Key {at}"]
            expected += "  gate On\n"
    assert timed(lines, "--list") == (0, expected, "")


test_the_limit()
test_hundreds_of_required_abilities()
test_every_room_joined_to_every_other()
test_forking_drops_with_no_way_back()
test_forks_with_vaults()
test_forks_with_too_many_trips()
test_a_chain_of_doors()
test_a_chain_of_doors_with_too_many_trips()
test_descents_within_the_limit_are_quick_and_certain()
test_ten_abilities_leave_no_doubt()
test_thousands_of_areas()
test_listing_thousands_of_gates()
