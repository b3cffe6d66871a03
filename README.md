# Theme Contrast Repair
Checks the contrast of a theme's text through its translucent layers, and proposes small changes to
its palette that fix the failures without spoiling other pairings. Brightness (WCAG 2) and color
distance (Oklab) are measured with the GNU C library's `pow` and `cbrt`, which run in a sandbox.

## Running it
Building needs a C compiler. Keep the folder main.foreign beside the program.

    stet build
    tmp/main check examples/desktop.json
    tmp/main repair examples/desktop.json --out tmp/repaired.json

`check` lists the failing combinations, or with `--all`, every one. In this example, one gray is too
light for a button, and darkening it alone would ruin a menu. So `repair` darkens the menu too:

    color  from       to         distance
    menu   #181c24f0  #13161df0      2.58
    gray   #767676    #6d6d6d        3.11

    result  control  state     before   after  needs
    pass    button   flat       4.542   5.174  4.500
    fixed   button   raised     3.985   4.540  4.500
    pass    menu     normal    14.543  15.550  7.000
    pass    menu     disabled   3.201   3.005  3.000

    Failing combinations: 0 of 4 after the repair, 1 before

A repair makes colors darker or lighter. `--max-distance N` says how far each may move, where
black to white is 100, and is 25 by default. `--out FILE` saves the repaired theme.

`--max-opacity N` also lets an unlocked, translucent color's opacity move up or down by N percentage
points. N is from 0 to 100, with up to two decimal places, and is 0 by default. Here the placeholder
needs more opacity, and a ladder takes the dim text up with it:

    tmp/main repair examples/ladder.json --max-opacity 25

    color        from       to         distance  opacity
    placeholder  #00000066  #00000089      0.00   +13.73
    dim          #00000090  #00000097      0.00    +2.75

Pixels and `--max-opacity` are measured in whole 255ths, so a saved opacity can look a fraction of a
point off. For example, 0.5 is read as 128/255, and 3.53 points more than that is saved as 0.537.

A change's size is its distances and points, plus 1 for each changed color. If just one of the
selected combinations fails, and any of these would fix it, the repair does, by a change no larger:
- changing a single color within your limits, spoiling nothing
- the same command with `--max-distance 0`
- the same command without `--max-opacity`
- the same command at the default distance, if yours is higher.

In a theme of up to four colors, all opaque, such a lone failure gets the smallest change that there
is at the default limits. Beyond that, with more colors, a translucent one, a higher distance or
several failures, the search may miss a fix, or the smallest one.

For each failure that's left, `repair` says that nothing within your limits fixes it, that the search
gave up, or that it can be fixed only in place of another fix. To choose that one, put it first in
the file.

A state that repeats an earlier one's background, text, overlay and ratio makes no difference to the
colors proposed for the whole theme, and little to the time. Every copy is still listed and counted,
and one that fails gets its original's reason.

`--only CONTROL` has either command work on just that control, and may be given several times. A name
has to match exactly, with its case. Here the button is fixed, and two other failures are left alone:

    tmp/main repair examples/controls.json --only button

The report then covers only the named controls, though it lists every color that changed, and `--out`
saves the whole theme. The other controls still can't be spoiled, so a fix may change their colors
too, or be ruled out by them.

The exit code is 0 if the named controls pass (for `repair`, with the new colors), and 1 if not.
Without `--only`, that's all of them. It's 2 for a bad theme or command line or an unknown control,
and 3 if the output couldn't be written.

## A theme
```json
{
  "colors": {"window": "#ffffff", "hover": "#0000001a", "ink": "#707070", "dim": "#00000040"},
  "locked": ["window"],
  "controls": {
    "button": {
      "hover": {"background": ["window", "hover"], "text": "ink", "ratio": 4.5},
      "behind a dialog": {"background": ["window"], "text": "ink", "overlay": ["dim"], "ratio": 3}
    }
  }
}
```
- `colors` are written as in CSS, so in `#rrggbbaa` the opacity comes last.
- `locked` is optional, and names the colors that mustn't change.
- `ladders` is optional, as in `[{"colors": ["placeholder", "dim", "fg"], "gap": 5}]`. Each color
  must be at least `gap` points more opaque than the one before it, in your theme and in its repair.
  `gap` is from 0 to 100, with up to two decimal places. Any color may be in any number of ladders.
  Each pair of neighbors is a rung. A rung may reach its gap either in whole 255ths, or exactly as
  its two opacities are written, as 0.5 and 0.6 do for a gap of 10. A repair may leave such a rung as
  it is, but if it moves either opacity, the rung has to reach the gap in 255ths.
- `background` lists a state's layers below the text, from the bottom up. The first must be opaque.
- `overlay` is optional, and lists the layers above the text in the same way.
- `ratio` is the required contrast, from 1 to 21, with up to three decimal places.

## How sure it is
**Proved**
- No part of your theme is dropped. Once its JSON and CSS colors are parsed, every color, lock, state
  and ladder is kept, with its layers, ratio or gap.
- A saved theme has your locks, ladders and controls, and each unchanged color as you wrote it. This
  is proved up to the point where it's turned into JSON text. That a changed color's text has the
  new value is checked on every save.
- A combination is judged by two pixels: its layers blended from the bottom up, with the text and
  without it. Each blend is rounded to the nearest whole channel values, so a checker that doesn't
  round may find a lower ratio.
- The ratio of those pixels is never rounded up. Their brightness is known to within a tiny margin,
  and a combination passes exactly when it reaches its ratio even at the worst of that margin.
  Measuring the brightness is only tested.
- A combination counts as fixed exactly when it failed before, and passes with the new colors.
- The saved theme and the report come from the same repair. It's a repair of your theme, and was
  checked against your `--max-distance` and `--max-opacity`.
- `--only` selects the controls that you name and no others, and refuses a name that isn't a
  control's. Naming every control selects the same as naming none. `repair` saves and reports nothing
  until the names are accepted.
- If the selected controls already pass, a repair changes no color.
- Only `repair` writes a file, and it first checks that the file isn't your theme. That this check
  sees through links is only tested. It can't see a link that's made after it, or which file a
  piped-in theme came from.

**Checked on every repair,** with the whole channel values that it proposes
- No locked color changes.
- No opacity moves by more than `--max-opacity`. An opaque or fully transparent color's doesn't move,
  and no other color becomes opaque or fully transparent.
- Each rung of a ladder reaches its gap in 255ths, or keeps both of its opacities.
- No color moves by more than `--max-distance`. A translucent one is measured as if it were opaque.
- No passing combination comes to fail, and no failing one gets a lower ratio, to three places. That
  covers every control, whether it's named or not.

It's proved that no repair can skip this check, that the check accepts every palette that keeps
these rules, and that nothing but colors changes. If the search broke a rule, the program would stop
before it printed or saved anything. It isn't proved that a repair finds a fix, or the smallest one.

**Only tested**
- The formulas for brightness and distance, and the margin on brightness, which is compared with
  exact arithmetic for every channel value.
- Reading and writing JSON and CSS colors, the refusal of a bad theme or ladder, the reports' text and
  the exit codes. A model in Python judges each printed and saved value, on themes of 2,000
  combinations with overlays and translucent text, and on a light and a dark desktop theme with
  ladders.
- That `--only` passes on its names as they were typed, that the reports and exit codes cover just
  those controls, and that naming them all gives the same report, file and exit code as naming none.
- That a changed color's opacity is saved as it was written if it didn't move, and not just to the
  nearest 255th, and that a new one has three places.
- The search, and so its reason for each failure that's left. On small themes, its fixes and reasons
  are those that trying every mix gives, and a lone failure gets the smallest change. That's tried
  with three free colors at a distance of 1, two at 5, and one at 25 and 100. With ladders, it's
  tried on three opacities at 2 points, two at 7.5 and one at 100, and on small moves of both kinds.
  The same is tried with only some controls named.
  It limits its work on each failure, and says so if it gives up. Two facts that it rests on are
  proved: lightening a layer never darkens a channel of a pixel, and its bounds on a single blend
  hold for every color and opacity in their ranges.
- What's promised above for a lone failure, and for repeated states. That's tried on random themes,
  with the search's work cut short, against every single color, the narrower limits, and every
  palette of four opaque colors.
- That a ladder's rung is accepted exactly when it reaches its gap in 255ths or as it's written, and
  that a saved repair is accepted in turn.

`stet prove` checks the proofs, and `stet test --scripts` runs the tests, apart from slow/tangled.py.
The Python ones need python3.

A light theme of 200 colors and 2,000 combinations is repaired in about a second, and one of 1,000
and 20,000 in half a minute. The smaller size takes a minute if many overlays tie its colors
together. If most of its requirements can't be met, it can take three minutes, or ten with those
overlays, and the search gives up on many of them.

With `--max-opacity 25`, a desktop theme of 25 colors and 90 combinations usually takes a second or
two, or about seven if its layers are deep and most of it fails. A lone failure in it takes about a
second at most, or a few at higher limits. Large themes that can be repaired take about three times
as long as without the option.

`--only` doesn't always make a repair quicker. The failures that it leaves out mustn't get worse, so
where thousands of tight combinations share their colors, one fix can force changes to half of the
palette, and take half a minute. There the search may give up on a failure that a repair of the whole
theme fixes.
