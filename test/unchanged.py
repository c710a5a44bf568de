#!/usr/bin/env python3
# Guards the charts and warnings of 236 worlds without an ending, byte for byte. Change a digest only
# when you mean to change what's printed. Each kind of world says what its digest guards.
from program import digest, run
from shapes import fork, ledges


class Dice:
    """Python's own generator doesn't promise the same numbers in every version."""

    def __init__(self, seed):
        self.state = seed

    def below(self, count):
        self.state = (self.state * 6364136223846793005 + 1442695040888963407) % 2**64
        return (self.state >> 33) % count


def key_set(numbers):
    return " + ".join(f"K{number}" for number in dict.fromkeys(numbers))


def mixed_world(dice):
    # This guards the layout and the wording of ordinary charts.
    count = 2 + dice.below(14)
    lines = ["start A0", *(f"area A{at}: K{at}, Coin {dice.below(4)}" for at in range(count))]
    for at in range(1, 2 * count):
        later = at if at < count else 1 + dice.below(count - 1)
        ends = [later - 1 if dice.below(2) else dice.below(later), later]
        first, second = ends if dice.below(4) else reversed(ends)
        needs = " | ".join(key_set([dice.below(later), dice.below(later + 1)]) for _ in range(dice.below(3)))
        kind, arrow = ("drop", "->") if dice.below(2) else ("path", "<->")
        link = f"A{first} {arrow} A{second}"
        lines.append(f"gate G{at}: {link} needs {needs}" if needs else f"{kind} {link}")
    return lines


def forking_world(dice):
    # This guards the shared search's ways back, where few trips, if any, have the keys to the climb.
    count = 10 + dice.below(3)
    lines = ["start A0", "area A0"]
    for at in range(1, count + 1):
        lines += [f"area A{at}", f"area B{at}: Z{at}", f"path A{at} <-> B{at}"]
        lines += fork(at, tops="AB" if at > 1 and dice.below(2) else "AA", bottoms="AB")
    pairs = [f"X{at} + Y{at} + Z{at}" for at in range(1, count + 1)]
    route = " + ".join(f"{'XY'[dice.below(2)]}{at}" for at in range(1, count + 1))
    return [*lines, f"gate Climb: A{count} -> A0 needs {' | '.join([*pairs, route])}"]


def forking_world_with_ledges(dice):
    # This guards the order in which the fallback search tries a pit's trips, which decides whether it
    # gives up. The ledges make too many trips for the shared search.
    return forking_world(dice) + ledges("A10", "A0", [f"K{at}" for at in range(21)])


def steep_world(dice):
    # This guards how the fallback search counts trips, where drops lead into the middle of areas that
    # paths join.
    count = 60
    lines = ["start A0", *(f"area A{at}: K{at}" for at in range(count))]
    for at in range(1, 3 * count):
        lower = at if at < count else 1 + dice.below(count - 1)
        upper = max(0, lower - 1 - dice.below(5))
        lines.append(f"drop A{upper} -> A{lower}" if dice.below(40) else f"path A{upper} <-> A{lower}")
    needs = key_set(dice.below(count) for _ in range(count))
    return [*lines, f"gate Climb: A{count - 1} -> A0 needs {needs}"]


def digest_of(make_world, count, notes):
    results = [run(make_world(Dice(seed))) for seed in range(count)]
    assert all(result.code == 0 for result in results)
    printed = "".join(result.stdout + result.stderr for result in results)
    assert all(note in printed for note in notes)
    return digest(printed)


digests = [
    digest_of(mixed_world, 200, ["leaves no way back", "this early", "long return to", "bypassable via", "out of reach"]),
    digest_of(forking_world, 8, ["this early", "way back opens"]),
    digest_of(forking_world_with_ledges, 8, ["may leave no way back", "way back opens"]),
    digest_of(steep_world, 20, ["may leave no way back", "this early"]),
]
assert digests == [
    "e090868c99f025bf3d2c9b91fc9aac09",
    "f8c3d90a0520632abacfa6f49cd3cea6",
    "74fd4f5bb61de11298fd5a41c2e3cd5b",
    "9ce906ca8b65ae9aa36ec3712091f327",
], digests
