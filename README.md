# Theme Contrast Repair
This command checks whether a desktop theme's text has enough contrast, as it's seen through the
theme's translucent layers. Where it doesn't, the command proposes small changes to the palette that
fix the failures without spoiling the other pairings that you list.

## A first repair
This theme is in examples/desktop.json. It names four colors, and locks two of them against changes.
Each state of a control is one *combination* of background layers and text, with the contrast ratio
that it needs.

```json
{
  "colors": {
    "window": "#ffffff",
    "button": "#0000000f",
    "menu": "#181c24f0",
    "gray": "#767676"
  },
  "locked": ["window", "button"],
  "controls": {
    "button": {
      "flat": {"background": ["window"], "text": "gray", "ratio": 4.5},
      "raised": {"background": ["window", "button"], "text": "gray", "ratio": 4.5}
    },
    "menu": {
      "normal": {"background": ["window", "menu"], "text": "window", "ratio": 7},
      "disabled": {"background": ["window", "menu"], "text": "gray", "ratio": 3}
    }
  }
}
```

Build the program with `stet build`, which needs a C compiler. That writes tmp/main and a folder,
main.foreign, which has to stay beside it. Then check the theme:

    $ tmp/main check examples/desktop.json
    result  control  state   text     background  ratio  needs
    FAIL    button   raised  #767676  #f0f0f0     3.985  4.500

    Failing combinations: 1 of 4

The gray is too light for the raised button, but darkening it alone would ruin the disabled menu. So
the repair darkens the menu too:

    $ tmp/main repair examples/desktop.json --out tmp/repaired.json
    color  from       to         distance
    menu   #181c24f0  #13161df0      2.58
    gray   #767676    #6d6d6d        3.11

    result  control  state     before   after  needs
    pass    button   flat       4.542   5.174  4.500
    fixed   button   raised     3.985   4.540  4.500
    pass    menu     normal    14.543  15.550  7.000
    pass    menu     disabled   3.201   3.005  3.000

    Failing combinations: 0 of 4 after the repair, 1 before

Your own file is left as it was, and the saved one passes:

    $ tmp/main check tmp/repaired.json
    Failing combinations: 0 of 4

**A repair protects only the pairings that you list,** so an unlocked surface can merge with its
neighbor. In one dark theme, the header, the sidebar and the popover all became the window's #242424,
and with `--max-opacity 25`, a button's fill went from #ffffff14 to a nearly invisible #ffffff01. A
lock prevents this, so put any color that has to keep its look in `locked`.

## Writing a theme
- `colors` are written as in CSS, so in `#rrggbbaa` the opacity comes last.
- `locked` is optional, and names the colors that mustn't change.
- `ladders` is optional, and keeps opacities in order, as "Opacity and ladders" explains below.
- `controls` gives each control's states, and a state has these fields:
  - `background` lists the layers below the text, from the bottom up. The first must be opaque.
  - `text` names the color of the text.
  - `overlay` is optional, and lists the layers above the text, such as the shade behind a dialog.
    They go from the bottom up too.
  - `ratio` is the required contrast, from 1 to 21, with up to three decimal places.

## Options
- `check --all` lists the passing combinations too.
- `repair --out FILE` saves the repaired theme. Without it, the repair is only printed.
- `repair --max-distance N` says how much darker or lighter each color may get, where black to white
  is 100. The default is 25.
- `repair --max-opacity N` also lets an unlocked, translucent color's opacity move up or down by N
  percentage points. N is from 0 to 100, with up to two decimal places, and is 0 by default.
- `--only CONTROL` has either command work on just that control, and may be given several times. A
  name has to match exactly, with its case.

The exit code is 0 if the named controls pass (for `repair`, with the new colors), and 1 if not.
Without `--only`, that's all of them. It's 2 for a bad theme or command line or an unknown control,
and 3 if the output couldn't be written.

### Working on one control
Here the button is fixed, and the failures of two other controls are left alone:

    $ tmp/main repair examples/controls.json --only button
    color  from     to       distance
    gray   #767676  #6d6d6d      3.11

    result  control  state   before  after  needs
    pass    button   flat     4.542  5.174  4.500
    fixed   button   raised   3.985  4.540  4.500

    Failing combinations: 0 of 2 after the repair, 1 before

The report covers only the named controls, though it lists every color that changed, and `--out`
saves the whole theme. The other controls still can't be spoiled, so a fix may change their colors
too, or be ruled out by them.

### Opacity and ladders
A ladder lists colors from the faintest to the most opaque. The theme in examples/ladder.json has
`"ladders": [{"colors": ["placeholder", "dim", "fg"], "gap": 5.1}]`. Its placeholder needs more
opacity, and the ladder takes the dim text up with it:

    $ tmp/main repair examples/ladder.json --max-opacity 25
    color        from       to         distance  opacity
    placeholder  #00000066  #00000089      0.00   +13.73
    dim          #00000090  #00000097      0.00    +2.75

    result  control  state  before  after  needs
    fixed   entry    empty   2.849  4.542  4.500
    pass    label    dim     5.024  5.572  4.500

    Failing combinations: 0 of 2 after the repair, 1 before

Each color must be at least `gap` points more opaque than the one before it, in your theme and in its
repair. `gap` is from 0 to 100, with up to two decimal places. Any color may be in any number of
ladders.

Pixels and `--max-opacity` are measured in whole 255ths, so a saved opacity can look a fraction of a
point off. For example, 0.5 is read as 128/255, and 3.53 points more than that is saved as 0.537.

Each pair of neighbors in a ladder is a *rung*. A rung may reach its gap either in whole 255ths, or
exactly as its two opacities are written, as 0.5 and 0.6 do for a gap of 10. A repair may leave such
a rung as it is, but if it moves either opacity, the rung has to reach the gap in 255ths.

## What a repair finds
The search limits its work on each failure. For each one that's left, `repair` says that nothing
within your limits fixes it, that the search gave up, or that it can be fixed only in place of
another fix. Of two fixes that rule each other out, the earlier in the file wins, so put the one that
you want first.

A change's size is its distances and points, plus 1 for each changed color. If just one of the
selected combinations fails, and any of these would fix it, the repair does, by a change no larger:
- changing a single color within your limits, spoiling nothing
- the same command with `--max-distance 0`
- the same command without `--max-opacity`
- the same command at the default distance, if yours is higher.

In a theme of up to four colors, all opaque, such a lone failure gets the smallest change that there
is at the default limits. Beyond that, with more colors, a translucent one, a higher distance or
several failures, the search may miss a fix, or the smallest one.

A state that repeats an earlier one's background, text, overlay and ratio makes no difference to the
colors proposed for the whole theme, and little to the time. Every copy is still listed and counted,
and one that fails gets its original's reason.

## How long it takes
A check takes a fraction of a second, even on the largest of these themes. A repair prints nothing
until it's done, so **a tight theme of 20,000 combinations can run for many minutes in silence.**

These repairs were timed on one slow core, and a quicker machine may take half as long. To make one
of the themes, run `python3 test/themes.py NAME > tmp/theme.json`. The last four are tight: they
passed with just 3% to spare before their colors were disturbed.

| Name | What it is | Colors | Combinations | By default | With `--max-opacity 25` |
|-|-|-|-|-|-|
| dark-desktop | test/opacity.py's dark theme | 25 | 96 | under 0.1 s | 0.5 s |
| strict-panels | deep layers, mostly failing | 25 | 96 | 4 s | 15 s |
| large | test/large.py's first theme | 200 | 2,000 | 14 s | 55 s |
| large-layered | test/large.py's second theme | 200 | 2,000 | 11 s | 38 s |
| tangled | slow/tangled.py's theme | 200 | 2,000 | 97 s | not timed |
| huge | `large` on a larger scale | 1,000 | 20,000 | stopped after 15 minutes | not timed |

A lone failure in a theme of 25 colors usually takes a second or less, or a few at higher limits. If
most of a large theme's requirements can't be met, even 2,000 combinations can take ten minutes, and
the search gives up on many of them.

`--only` doesn't always make a repair quicker. The failures that it leaves out mustn't get worse, so
where thousands of tight combinations share their colors, one fix can force changes to half of the
palette, and take half a minute. There the search may give up on a failure that a repair of the whole
theme fixes.

## What's proved, and what's only tested
### Proved
- No part of your theme is dropped. Once its JSON and CSS colors are parsed, every color, lock, state
  and ladder is kept, with its layers, ratio or gap.
- A saved theme has your locks, ladders and controls, and each unchanged color as you wrote it. This
  is proved up to the point where it's turned into JSON text. That a changed color's text has the
  new value is checked on every save.
- A combination is judged by two pixels: its layers blended from the bottom up, with the text and
  without it. Each blend is rounded to the nearest whole channel values, so a checker that doesn't
  round may find a lower ratio.
- The ratio of those pixels is never rounded up. Their brightness is known to within a tiny margin,
  and a combination passes exactly when it reaches its ratio even at the worst of that margin.
  Measuring the brightness is only tested.
- A combination counts as fixed exactly when it failed before, and passes with the new colors.
- The saved theme and the report come from the same repair. It's a repair of your theme, and was
  checked against your `--max-distance` and `--max-opacity`.
- `--only` selects the controls that you name and no others, and refuses a name that isn't a
  control's. Naming every control selects the same as naming none. `repair` saves and reports nothing
  until the names are accepted.
- If the selected controls already pass, a repair changes no color.
- Only `repair` writes a file, and it first checks that the file isn't your theme. That this check
  sees through links is only tested. It can't see a link that's made after it, or which file a
  piped-in theme came from.

### Checked on every repair
These rules are checked with the whole channel values that the repair proposes.
- No locked color changes.
- No opacity moves by more than `--max-opacity`. An opaque or fully transparent color's doesn't move,
  and no other color becomes opaque or fully transparent.
- Each rung of a ladder reaches its gap in 255ths, or keeps both of its opacities.
- No color moves by more than `--max-distance`. A translucent one is measured as if it were opaque.
- No passing combination comes to fail, and no failing one gets a lower ratio, to three places. That
  covers every control, whether it's named or not.

It's proved that no repair can skip this check, that the check accepts every palette that keeps
these rules, and that nothing but colors changes. If the search broke a rule, the program would stop
before it printed or saved anything. It isn't proved that a repair finds a fix, or the smallest one.

### Only tested
- Brightness (WCAG 2) and color distance (Oklab) are measured with the GNU C library's `pow` and
  `cbrt`, which run in a sandbox. Their formulas are tested, and the margin on brightness is compared
  with exact arithmetic for every channel value.
- Tests cover reading and writing JSON and CSS colors, the refusal of a bad theme or ladder, the
  reports' text and the exit codes. A model in Python judges each printed and saved value, on themes
  of 2,000 combinations with overlays and translucent text, and on a light and a dark desktop theme
  with ladders.
- Tests check that `--only` passes on its names as they were typed, that the reports and exit codes
  cover just those controls, and that naming them all gives the same report, file and exit code as
  naming none.
- Tests check that a changed color's opacity is saved as it was written if it didn't move, and not
  just to the nearest 255th, and that a new one has three places.
- Tests check that a ladder's rung is accepted exactly when it reaches its gap in 255ths or as it's
  written, and that a saved repair is accepted in turn.
- The search is only tested, and so is its reason for each failure that's left. On small themes, its
  fixes and reasons are those that trying every palette gives, and a lone failure gets the smallest
  change. That's tried with three free colors at a distance of 1, two at 5, and one at 25 and 100.
  With ladders, it's tried on three opacities at 2 points, two at 7.5 and one at 100, and on small
  moves of both kinds. The same is tried with only some controls named. Two facts that the search
  rests on are proved: lightening a layer never darkens a channel of a pixel, and its bounds on a
  single blend hold for every color and opacity in their ranges.
- The promises for a lone failure and for repeated states are tried on random themes, with the
  search's work cut short. A lone failure's fix is compared with every single color, the narrower
  limits, and every palette of four opaque colors.

`stet prove` checks the proofs, and `stet test --scripts` runs the tests, apart from slow/tangled.py.
The Python ones need python3.
