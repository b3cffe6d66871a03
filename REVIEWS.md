# Reviews

## 2027-01-08, at f398632
**Tried,** on the built program:
- About 60 ways to write a color, odd ratios, cut and repeated JSON, and odd names after `--only`.
- `--out` to the theme by other paths, to a full disk, to a folder and to standard output.
- About 22,000 random small themes. A model in Python judged 7,500 of them, with ladders and
  opacities, for spoiled combinations and broken ladders. Most were repaired under several limits,
  and the answers compared.
- 40 desktop-size themes, and themes of up to 5,000 colors or 20,000 combinations.

I saw no panic, no false pass, no spoiled combination, no broken lock, limit or ladder, and no false
"no shades fix it". Naming every control gave the same report as naming none.

### Bug: a lone failure in a tiny theme gets a far larger change than it needs
```json
{"colors": {"white": "#f7fefa", "page": "#fffcff", "bar": "#5a585a", "veil": "#ffffff37", "teal": "#698f99"},
 "controls": {
  "link": {"bar": {"background": ["bar"], "text": "teal", "ratio": 4.5}},
  "title": {"big": {"background": ["bar"], "text": "white", "ratio": 3},
            "small": {"background": ["bar"], "text": "white", "ratio": 7}},
  "hint": {"page": {"background": ["page", "veil"], "text": "teal", "ratio": 3}}}}
```
Run `repair theme.json --only link --max-distance 50`.
- **Right answer:** a change no larger than `bar` to `#232223`, at 20.95. The program itself gives
  that at the default limit, and at 50 without `--only`. The ticket asks for "the smallest change
  that makes the named controls pass". README.md says that a lone failure in a small theme gets it,
  unless it has many layers that can move, and this one has two.
- **What it did:** it turned the white `page` into dark gray (`#6a696a`, 47.22) and `teal` into near
  white (`#eaeff1`, 32.58). It took 0.02 s and exited with 0, with no hint of a smaller fix.

It happens at the default limits too, with four opaque colors:
```json
{"colors": {"k0": "#9da395", "k1": "#a2a2a2", "k2": "#7c6689", "k3": "#bea3d0"},
 "controls": {
  "a": {"s": {"background": ["k0"], "text": "k3", "ratio": 3}},
  "b": {"s0": {"background": ["k1"], "text": "k2", "ratio": 3},
        "s2": {"background": ["k2"], "text": "k0", "ratio": 4.5},
        "s3": {"background": ["k1"], "text": "k3", "ratio": 4.5}}}}
```
`repair theme.json --only a` changes three colors, by 24.80, 9.87 and 8.26. With `--max-distance 18`
it changes two, by 16.91 and 17.43, which the default limit allows too. It's rare at the default
limits: a lower limit gave a smaller fix in 4 of 10,000 random themes of this kind.

### Known gaps, for the owner to decide
README.md or NOTES.md allows each of these, but a user could be hurt by it.
1. **A higher limit can lose an easy fix.** Take one state, with text `#9491877c` on `#efefef`,
   `#05050589` and `#000000a9`, a ratio of 3 and no locks. At `--max-distance 15`, the text moves by
   13.90 and passes. At 100, "the search gave up", and the exit code is 1. Nothing tells the user to
   try a lower limit.
2. **With four layers, a higher limit can triple the change.** Take text `#b65a2fc6` on `#94988f` and
   `#0b0d06c0`, under the overlay `#5654232c`, at 4.5. The distances total 42.00 at the default
   limit, and 149.85 at 100, where the near-black layer turns white.
3. **Opacities are judged in 255ths, and not as they're written.**
   - A ladder of opacities 0.5 and 0.6 with a gap of 10 is refused: "must be at least 10.00 points
     more opaque". To its author, it is.
   - With a gap of 5, a repair saved 0.451 below a locked 0.5, which is 4.9 points as written.
   - `--max-opacity 3.53` moved 0.5 to 0.537, which is 3.7 points as written.
4. **Rounding a pixel can make a pass.** `rgba(51, 51, 51, 0.81)` on white passes 7 with 7.004. A
   checker that doesn't round the blend gets 6.922, and fails it.
5. **A large, tight theme runs for a long time in silence.** test/model.py's `disturbed_theme`, with
   1,000 colors, 20,000 combinations and one group, hadn't finished after 9 minutes. README.md's only
   figure for a whole repair of that size is half a minute. An ordinary light theme of it took 5 s.
6. **A theme that's piped in can be overwritten.** `cat t.json | main repair /dev/stdin --out t.json`
   replaces t.json, since the program can't tell where a pipe's text came from.
