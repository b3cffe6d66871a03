# Judges all that the built program prints and saves for a theme, by model.py.
import itertools
import json
import math

from model import distance, hex_color, parse_hex, passes, pixels, points, rounded_ratio
from program import run


def judge(theme, only=None, max_opacity=0, max_seconds=math.inf):
    """Judges both commands, and returns the reason given for each state that's left failing."""
    check, repair = judge_check(theme, only), judge_repair(theme, only, max_opacity)
    assert check.seconds + repair.seconds < max_seconds, (check.seconds, repair.seconds)
    return repair.reasons()


def colors_of(theme):
    return {name: parse_hex(text) for name, text in theme["colors"].items()}


def states_of(theme, only=None):
    return {
        (control, name): state
        for control, states in theme["controls"].items()
        if only in (None, control)
        for name, state in states.items()
    }


def naming(only):
    return ["--only", only] if only else []


def failing(states, colors):
    return [names for names, state in states.items() if not passes(state, colors)]


def expect_rows(rows, expected):
    for row, expected_row in itertools.zip_longest(rows, expected):
        assert row == expected_row, f"expected {expected_row}, but got {row}"


def judge_check(theme, only):
    colors, states = colors_of(theme), states_of(theme, only)
    check = run("check", theme, "--all", *naming(only))
    failure_count = len(failing(states, colors))
    assert failure_count > len(states) // 4 and check.exit_code == 1
    assert check.verdict() == f"Failing combinations: {failure_count} of {len(states)}"
    assert check.headings() == ["result"]
    expect_rows(check.combinations(), [
        ["pass" if passes(state, colors) else "FAIL", *names]
        + [hex_color(pixel) for pixel in pixels(state, colors)]
        + [f"{rounded_ratio(state, colors):.3f}", f"{state['ratio']:.3f}"]
        for names, state in states.items()
    ])
    return check


def repair_rows(states, colors, repaired):
    for names, state in states.items():
        before, after = rounded_ratio(state, colors), rounded_ratio(state, repaired)
        cells = [*names, f"{before:.3f}", f"{after:.3f}", f"{state['ratio']:.3f}"]
        if not passes(state, repaired):
            yield ["FAIL"] + cells
        elif before != after:
            yield ["pass" if passes(state, colors) else "fixed"] + cells


def color_row(name, old, new, max_opacity):
    row = [name, hex_color(old), hex_color(new), f"{distance(old, new):.2f}"]
    sign = "+" if new[3] > old[3] else "-" if new[3] < old[3] else ""
    return row + [f"{sign}{points(old, new):.2f}"] if max_opacity else row


def judge_opacities(colors, repaired, ladders, max_opacity):
    for name, old in colors.items():
        new = repaired[name]
        assert points(old, new) <= max_opacity
        assert new[3] == old[3] or (0 < old[3] < 255 and 0 < new[3] < 255)
    for ladder in ladders:
        alphas = [repaired[name][3] for name in ladder["colors"]]
        assert all(100 * (b - a) >= 255 * ladder["gap"] for a, b in zip(alphas, alphas[1:]))


def judge_repair(theme, only, max_opacity):
    options = naming(only) + (["--max-opacity", str(max_opacity)] if max_opacity else [])
    repair = run("repair", theme, "--out", "new.json", *options, timeout=300)
    with open("new.json") as file:
        saved = json.load(file)

    judge_saved_theme(theme, saved, max_opacity)
    judge_report(repair, states_of(theme, only), colors_of(theme), colors_of(saved), max_opacity)
    return repair


def judge_saved_theme(theme, saved, max_opacity):
    colors, repaired = colors_of(theme), colors_of(saved)
    assert saved["locked"] == theme["locked"] and saved["controls"] == theme["controls"]
    assert all(repaired[name] == colors[name] for name in theme["locked"])
    assert saved.get("ladders") == theme.get("ladders")
    judge_opacities(colors, repaired, theme.get("ladders", []), max_opacity)
    assert all(distance(colors[name], repaired[name]) <= 25 for name in colors)
    for state in states_of(theme).values():
        assert rounded_ratio(state, repaired) >= min(rounded_ratio(state, colors), state["ratio"])


def judge_report(repair, states, colors, repaired, max_opacity):
    """The report has to describe the colors that were saved."""
    unfixed = failing(states, repaired)
    assert repair.exit_code == (1 if unfixed else 0)
    assert repair.verdict() == (
        f"Failing combinations: {len(unfixed)} of {len(states)} after the repair, "
        f"{len(failing(states, colors))} before"
    ), repair.verdict()
    assert repair.headings() == ["color", "result"] + (["control"] if unfixed else [])
    expect_rows(repair.changed_colors(), [
        color_row(name, old, repaired[name], max_opacity)
        for name, old in colors.items()
        if repaired[name] != old
    ])
    expect_rows(repair.combinations(), repair_rows(states, colors, repaired))
    assert list(repair.reasons()) == unfixed
