# Parts of worlds that are hard on the searches for ways back. Each function returns lines of a world.


def fork(at, rooms=("L", "R"), tops="AA", bottoms="AA"):
    """Two drops lead from level at - 1 to level at, through a room with key X and a room with key Y.

    Each pair of arguments has the prefixes of the areas' names, for those two sides.
    """
    lines = []
    for key, room, top, bottom in zip("XY", rooms, tops, bottoms):
        lines += [f"area {room}{at}: {key}{at}", f"drop {top}{at - 1} -> {room}{at}", f"drop {room}{at} -> {bottom}{at}"]
    return lines


def ledges(top, start, keys):
    """A ledge for each key, or a bare one for None. Each drops to all those below, so she may skip any.

    A gate that's out of reach needs the keys, which makes them abilities.
    """
    lines = [f"drop {top} -> Ledge 0"]
    for at, key in enumerate(keys):
        lines += [f"area Ledge {at}: {key}" if key else f"area Ledge {at}"]
        lines += [f"drop Ledge {above} -> Ledge {at}" for above in range(at)]
    return [*lines, "area Lost", f"gate Seal: Lost -> {start} needs {' + '.join(filter(None, keys))}"]
