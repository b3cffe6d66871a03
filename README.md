# Theme Contrast Repair
Checks the contrast of a theme's text through its translucent layers, and proposes small changes to
its palette that fix the failures without spoiling other pairings. Brightness (WCAG 2) and color
distance (Oklab) are measured with the GNU C library's `pow` and `cbrt`, which run in a sandbox.

## Running it
Building needs a C compiler. Keep the folder main.foreign beside the program.

    stet build
    tmp/main check examples/desktop.json
    tmp/main repair examples/desktop.json --out tmp/repaired.json

`check` lists the failing combinations, or with `--all`, every one. In this example, one gray is too
light for a button, and darkening it alone would ruin a menu. So `repair` darkens the menu too:

    color  from       to         distance
    menu   #181c24f0  #13161df0      2.58
    gray   #767676    #6d6d6d        3.11

    result  control  state     before   after  needs
    pass    button   flat       4.542   5.174  4.500
    fixed   button   raised     3.985   4.540  4.500
    pass    menu     normal    14.543  15.550  7.000
    pass    menu     disabled   3.201   3.005  3.000

    Failing combinations: 0 of 4 after the repair, 1 before

A repair only makes colors darker or lighter. `--max-distance N` says how far each may move, where
black to white is 100, and is 25 by default. `--out FILE` saves the repaired theme.

The exit code is 0 if everything passes (for `repair`, with the new colors), 1 if something fails, 2
for a bad theme or command line, and 3 if the output couldn't be written.

## A theme
```json
{
  "colors": {"window": "#ffffff", "hover": "#0000001a", "ink": "#707070", "dim": "#00000040"},
  "locked": ["window"],
  "controls": {
    "button": {
      "hover": {"background": ["window", "hover"], "text": "ink", "ratio": 4.5},
      "behind a dialog": {"background": ["window"], "text": "ink", "overlay": ["dim"], "ratio": 3}
    }
  }
}
```
- `colors` are written as in CSS, so in `#rrggbbaa` the opacity comes last.
- `locked` is optional, and names the colors that mustn't change.
- `background` lists a state's layers below the text, from the bottom up. The first must be opaque.
- `overlay` is optional, and lists the layers above the text in the same way.
- `ratio` is the required contrast, from 1 to 21, with up to three decimal places.

## How sure it is
**Proved**
- Mixing two channel values gives the nearest whole value.
- A ratio is never rounded up, and a combination passes only if its two pixels reach the required
  ratio. This takes as given the bounds on each channel value's light, which come from `pow`.
- A repair counts a combination as fixed only if it failed, and passes with the new colors.
- Saving a theme waits for a same-file check to answer no. That this compares `--out` with the
  supplied theme is only tested.

**Checked on every repair,** with the whole channel values that it proposes
- No locked color changes, and no color's opacity does.
- No passing combination comes to fail, and no failing one gets a lower ratio, to three places.

It's proved that no repair can skip this check. If the search broke one of these rules, the program
would stop before it printed or saved anything.

**Only tested**
- The bounds on light, for every channel value from 0 to 254 against exact arithmetic, and the
  formulas for luminance and distance.
- Painting the layers in order, reading and saving themes, the reports and the exit codes.
- The search: that it keeps within `--max-distance`, and that on small themes it fixes whatever
  trying every choice of shades would. Its changes are small, but may not be the smallest possible.
  It limits its work on each failure, and says so if it gives up.

A light theme of 200 colors and 2,000 combinations is repaired in about a second, and one of 1,000
and 20,000 in half a minute. Tight or contradictory requirements can take 20 times as long.
