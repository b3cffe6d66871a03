# Reviews

## 2027-01-08, at f398632
**Tried,** on the built program:
- About 60 ways to write a color, odd ratios, cut and repeated JSON, and odd names after `--only`.
- `--out` to the theme by other paths, to a full disk, to a folder and to standard output.
- About 22,000 random small themes. A model in Python judged 7,500 of them, with ladders and
  opacities, for spoiled combinations and broken ladders. Most were repaired under several limits,
  and the answers compared.
- 40 desktop-size themes, and themes of up to 5,000 colors or 20,000 combinations.

I saw no panic, no false pass, no spoiled combination, no broken lock, limit or ladder, and no false
"no shades fix it". Naming every control gave the same report as naming none.

### Bug: a lone failure in a tiny theme gets a far larger change than it needs
```json
{"colors": {"white": "#f7fefa", "page": "#fffcff", "bar": "#5a585a", "veil": "#ffffff37", "teal": "#698f99"},
 "controls": {
  "link": {"bar": {"background": ["bar"], "text": "teal", "ratio": 4.5}},
  "title": {"big": {"background": ["bar"], "text": "white", "ratio": 3},
            "small": {"background": ["bar"], "text": "white", "ratio": 7}},
  "hint": {"page": {"background": ["page", "veil"], "text": "teal", "ratio": 3}}}}
```
Run `repair theme.json --only link --max-distance 50`.
- **Right answer:** a change no larger than `bar` to `#232223`, at 20.95. The program itself gives
  that at the default limit, and at 50 without `--only`. The ticket asks for "the smallest change
  that makes the named controls pass". README.md says that a lone failure in a small theme gets it,
  unless it has many layers that can move, and this one has two.
- **What it did:** it turned the white `page` into dark gray (`#6a696a`, 47.22) and `teal` into near
  white (`#eaeff1`, 32.58). It took 0.02 s and exited with 0, with no hint of a smaller fix.

It happens at the default limits too, with four opaque colors:
```json
{"colors": {"k0": "#9da395", "k1": "#a2a2a2", "k2": "#7c6689", "k3": "#bea3d0"},
 "controls": {
  "a": {"s": {"background": ["k0"], "text": "k3", "ratio": 3}},
  "b": {"s0": {"background": ["k1"], "text": "k2", "ratio": 3},
        "s2": {"background": ["k2"], "text": "k0", "ratio": 4.5},
        "s3": {"background": ["k1"], "text": "k3", "ratio": 4.5}}}}
```
`repair theme.json --only a` changes three colors, by 24.80, 9.87 and 8.26. With `--max-distance 18`
it changes two, by 16.91 and 17.43, which the default limit allows too. It's rare at the default
limits: a lower limit gave a smaller fix in 4 of 10,000 random themes of this kind.

### Known gaps, for the owner to decide
README.md or NOTES.md allows each of these, but a user could be hurt by it.
1. **A higher limit can lose an easy fix.** Take one state, with text `#9491877c` on `#efefef`,
   `#05050589` and `#000000a9`, a ratio of 3 and no locks. At `--max-distance 15`, the text moves by
   13.90 and passes. At 100, "the search gave up", and the exit code is 1. Nothing tells the user to
   try a lower limit.
2. **With four layers, a higher limit can triple the change.** Take text `#b65a2fc6` on `#94988f` and
   `#0b0d06c0`, under the overlay `#5654232c`, at 4.5. The distances total 42.00 at the default
   limit, and 149.85 at 100, where the near-black layer turns white.
3. **Opacities are judged in 255ths, and not as they're written.**
   - A ladder of opacities 0.5 and 0.6 with a gap of 10 is refused: "must be at least 10.00 points
     more opaque". To its author, it is.
   - With a gap of 5, a repair saved 0.451 below a locked 0.5, which is 4.9 points as written.
   - `--max-opacity 3.53` moved 0.5 to 0.537, which is 3.7 points as written.
4. **Rounding a pixel can make a pass.** `rgba(51, 51, 51, 0.81)` on white passes 7 with 7.004. A
   checker that doesn't round the blend gets 6.922, and fails it.
5. **A large, tight theme runs for a long time in silence.** test/model.py's `disturbed_theme`, with
   1,000 colors, 20,000 combinations and one group, hadn't finished after 9 minutes. README.md's only
   figure for a whole repair of that size is half a minute. An ordinary light theme of it took 5 s.
6. **A theme that's piped in can be overwritten.** `cat t.json | main repair /dev/stdin --out t.json`
   replaces t.json, since the program can't tell where a pipe's text came from.

## 2027-01-08, a second review, at e9c79bf
The code is the same as in the first review, so its bug and gaps still stand.

**Tried,** on the built program, where the first review didn't look:
- Saving a repaired color from each form of CSS, and names with control characters or quotes.
- Running it through a link, without main.foreign, with closed streams, and piped into itself.
- About 5,900 random small themes. None had a change that could simply be undone. Each of 428 rival
  fixes was made once it was put first in the file, as README.md advises.
- About 220 variants of test/opacity.py's desktop theme, some with one control named at a time, and
  some with each state repeated 20 times. The search gave up on just two combinations.
- A light and a dark desktop theme whose translucent panels stack four or five deep. All four bugs
  came from these, with `--max-opacity 25` and the default distance.

I saw no panic, no lost data, no false pass and no spoiled combination. README.md warns that the
search may give up, or miss the smallest change where many layers can move. I count bugs 1 and 2
anyway, since these are the themes that the tickets are about, and one or two opacities fix them.

Save this as layered.py. With 1 copy, its theme has 25 colors, 96 combinations and no locks.
```python
import json, sys
is_dark, ratio, copies = sys.argv[1] == "dark", float(sys.argv[2]), int(sys.argv[3])
palette = """base f3f3f3 202020, layer ffffff80 3a3a3a4c, card ffffffb3 ffffff0d,
  card2 f6f6f680 ffffff08, fill ffffffb3 ffffff0f, hover f9f9f980 ffffff15, press f9f9f94d ffffff08,
  off f9f9f94d ffffff0b, subtle 00000009 ffffff0f, t1 000000e4 ffffff, t2 0000009e ffffffc5,
  t3 00000072 ffffff87, t4 0000005c ffffff5d, accent 005fb8 60cdff, accent2 005fb8e6 60cdffe6,
  accent3 005fb8cc 60cdffcc, accent4 00000037 ffffff28, on1 ffffff 000000, on2 ffffffb3 00000080,
  on4 ffffff ffffff87, link 003e92 99ebff, err c42b1c ff99a4, ok 0f7b0f 6ccb5f, warn 9d5d00 fce100,
  smoke 0000004d 0000004d"""
uses = """t1, t2, t3, link, err, ok, warn, fill t1, hover t1, press t2, off t4, subtle t2,
  accent on1, accent2 on1, accent3 on2, accent4 on4"""
depths = {"window": 1, "page": 2, "card": 3, "nested": 4, "dimpage": 2, "dimcard": 3}
print(json.dumps({
  "colors": {name: "#" + pair[is_dark] for name, *pair in map(str.split, palette.split(","))},
  "ladders": [{"colors": ["t4", "t3", "t2", "t1"], "gap": 5}],
  "controls": {
    "-".join([f"{surface}{copy}", *fills, text]): {"s": {
      "background": ["base", "layer", "card", "card2"][:depth] + fills, "text": text,
      "overlay": ["smoke"] if "dim" in surface else [], "ratio": 3 if "4" in text else ratio}}
    for copy in range(copies) for surface, depth in depths.items()
    for *fills, text in map(str.split, uses.split(","))}}))
```

### Bug 1: naming one control changes 19 of the 25 colors, where two would do
    python3 layered.py dark 7 1 > theme.json
    tmp/main repair theme.json --max-opacity 25 --only page0-accent3-on2

- **Right answer:** a change no larger than `accent3` by +16.08 points and `on2` by +24.71. The
  program itself finds that if `--max-distance 0` is added. The ticket asks for "the smallest change
  that makes the named controls pass".
- **What it did:** it changed 19 colors, among them the error red (15.27) and the success green
  (18.59), and exited with 0, with no hint of a smaller fix. By NOTES.md's measure that's 231.41
  against 42.79. Fixing every control, without `--only`, changes just 9 colors, for 99.41.

It happens at a ratio of 4.5 too. With `dark 4.5 1` and `--only card0-accent3-on2`, 12 colors change,
though `on2` by +14.12 is enough, and a repair of the whole theme changes 4.

### Bug 2: it gives up on one state whose text only needs a little more opacity
```json
{"colors": {"base": "#f3f3f3", "layer": "#ffffff80", "card": "#ffffffb3", "card2": "#f6f6f680",
            "off": "#f9f9f94d", "ink": "#0000005c"},
 "controls": {"button": {"disabled":
   {"background": ["base", "layer", "card", "card2", "off"], "text": "ink", "ratio": 3}}}}
```
Run `repair theme.json --max-opacity 25`.
- **Right answer:** a fix, and exit code 0. Moving `ink` by +6.28 points, to `#0000006c`, gives 3.032,
  as the program finds at once with `--max-distance 0`. Faint translucent black text is what
  `--max-opacity` was added for.
- **What it did:** after 2.7 s, it changed nothing, said "the search gave up" and exited with 1. It
  does the same at `--max-opacity` 7, 10 and 100, and with `base` locked. Unlike the first review's
  gap 1, this needs no raised distance.

With `light 4.5 1`, `--only nested0-off-t4` gives up on the same state after 9 s, though without
`--only` all 96 pass after 2 s. README.md warns of that only for thousands of tight combinations.

### Bug 3: repeating the same states takes minutes, and loses fixes
    python3 layered.py light 4.5 20 > theme.json
    tmp/main repair theme.json --max-opacity 25

Here 20 controls share each layering, as buttons, check boxes and menus do in a real theme.
- **Right answer:** no failures, in seconds. The copies add no requirement. One copy is fully repaired
  in 1.9 s, and `check` passes all 1,920 combinations with that palette.
- **What it did:** it ran for 4 minutes (248 s, and 241 s again), gave up on 40 combinations, and
  exited with 1. With `light 7 20`, it hadn't finished when I stopped it after 9 minutes.

### Bug 4, a small one: a desktop theme is slower than README.md says
    python3 layered.py light 7 1 > theme.json
    tmp/main repair theme.json --max-opacity 25

- **Right answer:** "a second or two at most", by README.md. The ticket asked for "a few seconds".
- **What it did:** it took 6.9 s on an idle machine, and gave up on 3 combinations.
