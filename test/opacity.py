#!/usr/bin/env python3
# Has the built program repair themes with --max-opacity, by the judgment of model.py.
from model import disturbed_theme, judge

# Each color in a light desktop theme, and in a dark one.
PALETTES = {
    "window": ("fafafaff", "242424ff"),
    "view": ("ffffffff", "1e1e1eff"),
    "header": ("ebebebff", "303030ff"),
    "sidebar": ("ebebedff", "2e2e32ff"),
    "popover": ("ffffffff", "383838ff"),
    "card": ("ffffffb3", "ffffff14"),
    "link": ("1c71d8ff", "78aeedff"),
    "error": ("c01c28ff", "ff7b63ff"),
    "success": ("26a269ff", "8ff0a4ff"),
    "warning": ("ae7b03ff", "f8e45cff"),
    "accent": ("3584e4ff", "3584e4ff"),
    "danger": ("e01b24ff", "c01c28ff"),
    "on_accent": ("ffffffff", "ffffffff"),
    "fg": ("000000cc", "ffffffd9"),
    "dim": ("0000008c", "ffffff8c"),
    "placeholder": ("00000066", "ffffff66"),
    "disabled": ("00000047", "ffffff47"),
    "button": ("0000001a", "ffffff1a"),
    "hover": ("00000026", "ffffff26"),
    "active": ("0000004d", "ffffff4d"),
    "selection": ("3584e440", "3584e440"),
    "scrim": ("00000040", "00000040"),
    "toast": ("000000b3", "000000b3"),
    "on_toast": ("ffffffe6", "ffffffe6"),
    "shine": ("ffffff1a", "ffffff1a"),
}
LADDERS = [
    {"colors": ["disabled", "placeholder", "dim", "fg"], "gap": 5},
    {"colors": ["button", "hover", "active"], "gap": 2},
]


def state(background, text, ratio, **more):
    return {"background": background.split(), "text": text, "ratio": ratio} | more


def desktop_states():
    surfaces = ["window", "view", "header", "sidebar", "popover", "window card"]
    for surface, status in zip(surfaces, ["error", "success", "warning"] * 2):
        for text, ratio in {"fg": 7, "dim": 4.5, "disabled": 3, "link": 4.5, status: 4.5}.items():
            yield state(surface, text, ratio)
        for tint in ["button", "hover", "active", "selection"]:
            yield state(f"{surface} {tint}", "fg", 4.5)
        yield state(f"{surface} button", "placeholder", 4.5)
        yield state(f"{surface} button", "disabled", 3)
        yield state(f"{surface} hover", "dim", 4.5)
        yield state(f"{surface} selection", "dim", 4.5)
        yield state(surface, "fg", 4.5, overlay=["scrim"])
        yield state(surface, "placeholder", 3, overlay=["scrim"])
    texts = {"accent": "on_accent", "danger": "on_accent", "view toast": "on_toast"}
    for surface, text in texts.items():
        yield state(surface, text, 4.5)
        yield state(f"{surface} shine", text, 4.5)


states = {f"state{i}": each for i, each in enumerate(desktop_states())}
for variant in range(2):
    colors = {name: list(bytes.fromhex(pair[variant])) for name, pair in PALETTES.items()}
    assert len(judge(colors, ["window", "view"], states, LADDERS)) >= 18

    unfixed = judge(colors, ["window", "view"], states, LADDERS, max_opacity=25, max_seconds=5)
    assert not unfixed, unfixed

# Shades alone repair all of this one, so more freedom mustn't repair less.
unfixed = judge(*disturbed_theme(is_layered=False, group_count=1), max_opacity=25)
assert not unfixed, unfixed
