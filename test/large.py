#!/usr/bin/env python3
# Has the built program repair a large theme that's known to have a repair, and judges what it saves
# with floats, sharing nothing with the program.
import json
import os
import random
import subprocess

COLOR_COUNT, COMBINATION_COUNT = 200, 2000
rng = random.Random(1)


def over(top, bottom):
    return [round((top[i] * top[3] + bottom[i] * (255 - top[3])) / 255) for i in range(3)]


def light(value):
    return value / 12.92 if value <= 0.04045 else ((value + 0.055) / 1.055) ** 2.4


def luminance(layers, colors):
    pixel = colors[layers[0]]
    for name in layers:
        pixel = over(colors[name], pixel)
    red, green, blue = (light(value / 255) for value in pixel)
    return 0.2126 * red + 0.7152 * green + 0.0722 * blue


def ratio(state, colors):
    text = luminance(state["background"] + [state["text"]], colors)
    background = luminance(state["background"], colors)
    return (max(text, background) + 0.05) / (min(text, background) + 0.05)


def random_color(alpha):
    gray = rng.randint(20, 235)
    return [gray + rng.randint(-20, 20) for _ in range(3)] + [alpha]


solids = {f"solid{i}": random_color(255) for i in range(COLOR_COUNT * 3 // 4)}
tints = {f"tint{i}": random_color(rng.randint(5, 200)) for i in range(COLOR_COUNT // 4)}
colors = solids | tints
locked = list(colors)[::10]

# Every combination passes with 3% to spare, until the unlocked colors are disturbed.
states = {}
for i in range(COMBINATION_COUNT):
    text, base = rng.sample(list(solids), 2)
    state = {"background": [base] + rng.sample(list(tints), rng.randint(0, 2)), "text": text}
    states[f"state{i}"] = state | {"ratio": max(1, int(97 * ratio(state, colors)) / 100)}
for name, color in colors.items():
    if name not in locked:
        color[:3] = over([rng.choice([0, 255])] * 3 + [rng.randint(0, 25)], color)

written = {name: "#" + bytes(color).hex() for name, color in colors.items()}
with open("theme.json", "w") as file:
    json.dump({"colors": written, "locked": locked, "controls": {"all": states}}, file)

command = [os.environ["PROGRAM"], "repair", "theme.json", "--out", "new.json"]
run = subprocess.run(command, stdout=subprocess.PIPE, text=True, timeout=120)
failures = sum(ratio(state, colors) < state["ratio"] for state in states.values())
verdict = run.stdout.splitlines()[-1]
expected = f"Failing combinations: 0 of {COMBINATION_COUNT} after the repair, {failures} before"
assert failures > 500 and verdict == expected and run.returncode == 0, verdict

with open("new.json") as file:
    saved = json.load(file)
repaired = {name: list(bytes.fromhex(text[1:] + "ff"))[:4] for name, text in saved["colors"].items()}
assert saved["locked"] == locked and saved["controls"] == {"all": states}
assert all(repaired[name] == colors[name] for name in locked)
assert all(repaired[name][3] == colors[name][3] for name in colors)
assert all(ratio(state, repaired) >= state["ratio"] for state in states.values())
