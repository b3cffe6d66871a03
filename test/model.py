# Makes large themes, and judges what the built program prints and saves for them. It works in floats,
# and shares nothing with the program.
import itertools
import json
import math
import random

from program import run

COLOR_COUNT, COMBINATION_COUNT = 200, 2000


def over(top, bottom):
    return [round((top[i] * top[3] + bottom[i] * (255 - top[3])) / 255) for i in range(3)]


def light(value):
    return value / 12.92 if value <= 0.04045 else ((value + 0.055) / 1.055) ** 2.4


def luminance(pixel):
    red, green, blue = (light(value / 255) for value in pixel)
    return 0.2126 * red + 0.7152 * green + 0.0722 * blue


def paint(layers, colors):
    pixel = colors[layers[0]]
    for name in layers:
        pixel = over(colors[name], pixel)
    return pixel


def pixels(state, colors):
    below, above = state["background"], state.get("overlay", [])
    return paint(below + [state["text"]] + above, colors), paint(below + above, colors)


def ratio(state, colors):
    darker, lighter = sorted(map(luminance, pixels(state, colors)))
    return (lighter + 0.05) / (darker + 0.05)


def passes(state, colors):
    return ratio(state, colors) >= state["ratio"]


def rounded_ratio(state, colors):
    return math.floor(1000 * ratio(state, colors)) / 1000


def oklab(color):
    red, green, blue = (light(value / 255) for value in color[:3])
    long = (0.4122214708 * red + 0.5363325363 * green + 0.0514459929 * blue) ** (1 / 3)
    medium = (0.2119034982 * red + 0.6806995451 * green + 0.1073969566 * blue) ** (1 / 3)
    short = (0.0883024619 * red + 0.2817188376 * green + 0.6299787005 * blue) ** (1 / 3)
    return (
        0.2104542553 * long + 0.7936177850 * medium - 0.0040720468 * short,
        1.9779984951 * long - 2.4285922050 * medium + 0.4505937099 * short,
        0.0259040371 * long + 0.7827717662 * medium - 0.8086757660 * short,
    )


def distance(one, other):
    return math.ceil(10_000 * math.dist(oklab(one), oklab(other))) / 100


def points(one, other):
    return math.ceil(10_000 * abs(other[3] - one[3]) / 255) / 100


def hex_color(channels):
    return "#" + bytes(channels[:3] if channels[3:] == [255] else channels).hex()


def expect_rows(rows, expected):
    for row, expected_row in itertools.zip_longest(rows, expected):
        assert row == expected_row, f"expected {expected_row}, but got {row}"


def random_color(rng, alpha):
    gray = rng.randint(20, 235)
    return [gray + rng.randint(-20, 20) for _ in range(3)] + [alpha]


def disturbed_theme(is_layered, group_count):
    """Returns the colors, locks and states of a theme that passed until its colors were disturbed.

    A layered theme has overlays and translucent text too. Each state uses one group's colors.
    """
    rng = random.Random(1)
    solids = {f"solid{i}": random_color(rng, 255) for i in range(COLOR_COUNT * 3 // 4)}
    tints = {f"tint{i}": random_color(rng, rng.randint(5, 200)) for i in range(COLOR_COUNT // 4)}
    colors = solids | tints
    locked = list(colors)[::10]

    states = {}
    for i in range(COMBINATION_COUNT):
        group = slice(i % group_count, None, group_count)
        group_solids, group_tints = list(solids)[group], list(tints)[group]
        text, base = rng.sample(group_solids, 2)
        state = {"background": [base] + rng.sample(group_tints, rng.randint(0, 2)), "text": text}
        if is_layered and i % 4 == 0:
            state["text"] = rng.choice(group_tints)
        if is_layered and i % 3 == 0:
            state["overlay"] = rng.sample(group_tints, rng.randint(1, 2))

        # It passes with 3% to spare.
        states[f"state{i}"] = state | {"ratio": max(1, int(97 * ratio(state, colors)) / 100)}

    for name, color in colors.items():
        if name not in locked:
            color[:3] = over([rng.choice([0, 255])] * 3 + [rng.randint(0, 25)], color)
    return colors, locked, states


def failing(states, colors):
    return [name for name, state in states.items() if not passes(state, colors)]


def judge_check(theme, colors, states, only):
    check = run("check", theme, "--all", *only)
    failure_count = len(failing(states, colors))
    assert failure_count > len(states) // 4 and check.exit_code == 1
    assert check.verdict() == f"Failing combinations: {failure_count} of {len(states)}"
    assert check.headings() == ["result"]
    expect_rows(check.combinations(), [
        ["pass" if passes(state, colors) else "FAIL", "main", name]
        + [hex_color(pixel) for pixel in pixels(state, colors)]
        + [f"{rounded_ratio(state, colors):.3f}", f"{state['ratio']:.3f}"]
        for name, state in states.items()
    ])
    return check


def repair_rows(states, colors, repaired):
    for name, state in states.items():
        before, after = rounded_ratio(state, colors), rounded_ratio(state, repaired)
        cells = ["main", name, f"{before:.3f}", f"{after:.3f}", f"{state['ratio']:.3f}"]
        if not passes(state, repaired):
            yield ["FAIL"] + cells
        elif before != after:
            yield ["pass" if passes(state, colors) else "fixed"] + cells


def color_row(name, old, new, max_opacity):
    row = [name, hex_color(old), hex_color(new), f"{distance(old, new):.2f}"]
    sign = "+" if new[3] > old[3] else "-" if new[3] < old[3] else ""
    return row + [f"{sign}{points(old, new):.2f}"] if max_opacity else row


def judge_opacities(colors, repaired, ladders, max_opacity):
    for name, old in colors.items():
        new = repaired[name]
        assert points(old, new) <= max_opacity
        assert new[3] == old[3] or (0 < old[3] < 255 and 0 < new[3] < 255)
    for ladder in ladders:
        alphas = [repaired[name][3] for name in ladder["colors"]]
        assert all(100 * (b - a) >= 255 * ladder["gap"] for a, b in zip(alphas, alphas[1:]))


def judge_repair(theme, colors, locked, controls, only, ladders, max_opacity):
    states = controls["main"]
    options = ["--max-opacity", str(max_opacity)] if max_opacity else []
    repair = run("repair", theme, "--out", "new.json", *only, *options, timeout=300)
    with open("new.json") as file:
        saved = json.load(file)
    repaired = {
        name: list(bytes.fromhex(text[1:] + "ff"))[:4] for name, text in saved["colors"].items()
    }

    assert saved["locked"] == locked and saved["controls"] == controls
    assert all(repaired[name] == colors[name] for name in locked)
    assert saved.get("ladders") == ladders
    judge_opacities(colors, repaired, ladders or [], max_opacity)
    assert all(distance(colors[name], repaired[name]) <= 25 for name in colors)
    for state in (states | controls.get("other", {})).values():
        assert rounded_ratio(state, repaired) >= min(rounded_ratio(state, colors), state["ratio"])

    # The report has to describe the colors that were saved.
    unfixed = failing(states, repaired)
    assert repair.exit_code == (1 if unfixed else 0)
    assert repair.verdict() == (
        f"Failing combinations: {len(unfixed)} of {len(states)} after the repair, "
        f"{len(failing(states, colors))} before"
    ), repair.verdict()
    assert repair.headings() == ["color", "result"] + (["control"] if unfixed else [])
    expect_rows(repair.changed_colors(), [
        color_row(name, old, repaired[name], max_opacity)
        for name, old in colors.items()
        if repaired[name] != old
    ])
    expect_rows(repair.combinations(), repair_rows(states, colors, repaired))
    assert list(repair.reasons()) == [("main", name) for name in unfixed]
    return repair


def judge(colors, locked, states, ladders=None, max_opacity=0, other_states=None, max_seconds=math.inf):
    """Judges both commands, and returns the reason given for each state that's left failing.

    Any other states go in a control that comes first in the file, and that --only leaves out.
    """
    controls = ({"other": other_states} if other_states else {}) | {"main": states}
    only = ["--only", "main"] if other_states else []
    written = {name: "#" + bytes(color).hex() for name, color in colors.items()}
    theme = {"colors": written, "locked": locked, "controls": controls}
    if ladders:
        theme["ladders"] = ladders

    check = judge_check(theme, colors, states, only)
    repair = judge_repair(theme, colors, locked, controls, only, ladders, max_opacity)
    assert check.seconds + repair.seconds < max_seconds, (check.seconds, repair.seconds)
    return repair.reasons()
