# Makes the themes that the scripts repair. `python3 test/themes.py NAME` prints one of those that
# README.md gives a time for.
import json
import random
import sys

from model import over, ratio


def random_color(rng, alpha):
    gray = rng.randint(20, 235)
    return [gray + rng.randint(-20, 20) for _ in range(3)] + [alpha]


def disturbed_theme(is_layered, group_count, color_count=200, combination_count=2000):
    """Returns a theme of one control, which passed until its colors were disturbed.

    A layered theme has overlays and translucent text too. Each state uses one group's colors.
    """
    rng = random.Random(1)
    solids = {f"solid{i}": random_color(rng, 255) for i in range(color_count * 3 // 4)}
    tints = {f"tint{i}": random_color(rng, rng.randint(5, 200)) for i in range(color_count // 4)}
    colors = solids | tints
    locked = list(colors)[::10]

    states = {}
    for i in range(combination_count):
        group = slice(i % group_count, None, group_count)
        group_solids, group_tints = list(solids)[group], list(tints)[group]
        text, base = rng.sample(group_solids, 2)
        state = {"background": [base] + rng.sample(group_tints, rng.randint(0, 2)), "text": text}
        if is_layered and i % 4 == 0:
            state["text"] = rng.choice(group_tints)
        if is_layered and i % 3 == 0:
            state["overlay"] = rng.sample(group_tints, rng.randint(1, 2))

        # It passes with 3% to spare.
        states[f"state{i}"] = state | {"ratio": max(1, int(97 * ratio(state, colors)) / 100)}

    for name, color in colors.items():
        if name not in locked:
            color[:3] = over([rng.choice([0, 255])] * 3 + [rng.randint(0, 25)], color)
    written = {name: "#" + bytes(color).hex() for name, color in colors.items()}
    return {"colors": written, "locked": locked, "controls": {"main": states}}


# Each color in a light desktop theme, and in a dark one.
DESKTOP_COLORS = {
    "window": ("fafafaff", "242424ff"),
    "view": ("ffffffff", "1e1e1eff"),
    "header": ("ebebebff", "303030ff"),
    "sidebar": ("ebebedff", "2e2e32ff"),
    "popover": ("ffffffff", "383838ff"),
    "card": ("ffffffb3", "ffffff14"),
    "link": ("1c71d8ff", "78aeedff"),
    "error": ("c01c28ff", "ff7b63ff"),
    "success": ("26a269ff", "8ff0a4ff"),
    "warning": ("ae7b03ff", "f8e45cff"),
    "accent": ("3584e4ff", "3584e4ff"),
    "danger": ("e01b24ff", "c01c28ff"),
    "on_accent": ("ffffffff", "ffffffff"),
    "fg": ("000000cc", "ffffffd9"),
    "dim": ("0000008c", "ffffff8c"),
    "placeholder": ("00000066", "ffffff66"),
    "disabled": ("00000047", "ffffff47"),
    "button": ("0000001a", "ffffff1a"),
    "hover": ("00000026", "ffffff26"),
    "active": ("0000004d", "ffffff4d"),
    "selection": ("3584e440", "3584e440"),
    "scrim": ("00000040", "00000040"),
    "toast": ("000000b3", "000000b3"),
    "on_toast": ("ffffffe6", "ffffffe6"),
    "shine": ("ffffff1a", "ffffff1a"),
}
DESKTOP_LADDERS = [
    {"colors": ["disabled", "placeholder", "dim", "fg"], "gap": 5},
    {"colors": ["button", "hover", "active"], "gap": 2},
]


def layering(background, text, required, **more):
    return {"background": background.split(), "text": text, "ratio": required} | more


def desktop_states():
    surfaces = ["window", "view", "header", "sidebar", "popover", "window card"]
    for surface, status in zip(surfaces, ["error", "success", "warning"] * 2):
        needs = {"fg": 7, "dim": 4.5, "disabled": 3, "link": 4.5, status: 4.5}
        for text, required in needs.items():
            yield layering(surface, text, required)
        for tint in ["button", "hover", "active", "selection"]:
            yield layering(f"{surface} {tint}", "fg", 4.5)
        yield layering(f"{surface} button", "placeholder", 4.5)
        yield layering(f"{surface} button", "disabled", 3)
        yield layering(f"{surface} hover", "dim", 4.5)
        yield layering(f"{surface} selection", "dim", 4.5)
        yield layering(surface, "fg", 4.5, overlay=["scrim"])
        yield layering(surface, "placeholder", 3, overlay=["scrim"])
    texts = {"accent": "on_accent", "danger": "on_accent", "view toast": "on_toast"}
    for surface, text in texts.items():
        yield layering(surface, text, 4.5)
        yield layering(f"{surface} shine", text, 4.5)


def desktop_theme(is_dark):
    """Returns a theme of 25 colors and two ladders, with 96 states in one control."""
    return {
        "colors": {name: "#" + pair[is_dark] for name, pair in DESKTOP_COLORS.items()},
        "locked": ["window", "view"],
        "controls": {"main": {f"state{i}": state for i, state in enumerate(desktop_states())}},
        "ladders": DESKTOP_LADDERS,
    }


# Each color in the light theme of panels, and in the dark one.
PANEL_COLORS = """base f3f3f3 202020, layer ffffff80 3a3a3a4c, card ffffffb3 ffffff0d,
  card2 f6f6f680 ffffff08, fill ffffffb3 ffffff0f, hover f9f9f980 ffffff15, press f9f9f94d ffffff08,
  off f9f9f94d ffffff0b, subtle 00000009 ffffff0f, t1 000000e4 ffffff, t2 0000009e ffffffc5,
  t3 00000072 ffffff87, t4 0000005c ffffff5d, accent 005fb8 60cdff, accent2 005fb8e6 60cdffe6,
  accent3 005fb8cc 60cdffcc, accent4 00000037 ffffff28, on1 ffffff 000000, on2 ffffffb3 00000080,
  on4 ffffff ffffff87, link 003e92 99ebff, err c42b1c ff99a4, ok 0f7b0f 6ccb5f, warn 9d5d00 fce100,
  smoke 0000004d 0000004d"""
PANEL_USES = """t1, t2, t3, link, err, ok, warn, fill t1, hover t1, press t2, off t4, subtle t2,
  accent on1, accent2 on1, accent3 on2, accent4 on4"""
PANEL_DEPTHS = {"window": 1, "page": 2, "card": 3, "nested": 4, "dimpage": 2, "dimcard": 3}


def panel_theme(is_dark, required, copies=1):
    """Returns a theme whose translucent panels stack four or five deep.

    It has 25 colors, and this many copies of its 96 controls.
    """
    rows = map(str.split, PANEL_COLORS.split(","))
    return {
        "colors": {name: "#" + pair[is_dark] for name, *pair in rows},
        "ladders": [{"colors": ["t4", "t3", "t2", "t1"], "gap": 5}],
        "controls": {
            "-".join([f"{surface}{copy}", *fills, text]): {"s": {
                "background": ["base", "layer", "card", "card2"][:depth] + fills,
                "text": text,
                "overlay": ["smoke"] if "dim" in surface else [],
                "ratio": 3 if "4" in text else required,
            }}
            for copy in range(copies)
            for surface, depth in PANEL_DEPTHS.items()
            for *fills, text in map(str.split, PANEL_USES.split(","))
        },
    }


TIMED_THEMES = {
    "dark-desktop": lambda: desktop_theme(is_dark=True),
    "strict-panels": lambda: panel_theme(is_dark=False, required=7),
    "large": lambda: disturbed_theme(is_layered=False, group_count=1),
    "large-layered": lambda: disturbed_theme(is_layered=True, group_count=11),
    "tangled": lambda: disturbed_theme(is_layered=True, group_count=1),
    "huge": lambda: disturbed_theme(False, 1, color_count=1000, combination_count=20_000),
}

if __name__ == "__main__":
    print(json.dumps(TIMED_THEMES[sys.argv[1]]()))
