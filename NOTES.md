# Notes

## Open questions about the spec
None. The owner has settled the earlier ones, and their answers are under "Other rules".

## Rules that must always hold
1. A locked color never changes, and is saved as it was written.
2. A repair never makes a passing combination fail, or lowers a failing one's printed ratio. That
   goes for the controls that `--only` leaves out too.
3. A ratio just below its threshold is never rounded up into a pass, or printed as if it were one.
4. What a repair calls fixed does pass with the whole channel values that it prints and saves.
5. A repair changes only colors, and none by more than the allowed distance.
6. The theme that I supplied is never overwritten.
7. A repair never says that nothing within my limits fixes a failure, if something does and spoils
   nothing in my theme. Breaking a ladder counts as spoiling something.
8. No opacity moves by more than I allowed, and a locked, opaque or fully transparent color's never
   moves. Any other stays from 1/255 to 254/255.
9. Every ladder holds in the colors that a repair prints and saves. Each rung either reaches its gap
   in 255ths, or keeps both of its opacities.
10. Naming every control gives the same report, saved theme and exit code as naming none.
11. If the named controls already pass, a repair changes no color.
12. A ladder that holds as I wrote it is never refused, and neither is a theme that a repair saved.
13. Without `--only`, repeating an earlier state never changes the colors proposed.
14. A lone failure that one color can fix, within my limits and spoiling nothing, is fixed by a change
    no larger than that.

## Other rules
- Layers are blended as an 8-bit sRGB compositor does it: bottom first, with each result rounded to
  the nearest whole channel value. Only the two pixels that result are judged, by WCAG 2's ratio. So
  `rgba(51, 51, 51, 0.81)` on white passes 7 with 7.004, though with no rounding it has 6.922.
- A color's shades are its mixes with any number of 255ths of black or of white, so it keeps its hue
  and a gray stays gray.
- A repair fixes what it can of the named controls, and lists the rest of their failures. If two
  fixes rule each other out, the one that comes first in the file wins. But one that the search gives
  up on loses its place, and is tried once more after the rest.
- With `--only`, a repair may also change a color that no named control uses, to keep another control
  or a ladder from being spoiled. Another control's failure may be fixed by chance, which the report
  doesn't mention, and is never the rival of a named control's fix.
- The order of the names after `--only` doesn't matter, and neither does naming one twice. The option
  takes the next argument as a name, even if it starts with a dash.
- A bad theme is refused before the names are looked at, wherever its mistake is. Then every name
  that isn't a control's is given in one message, and nothing is printed or saved.
- A failing ratio is "no worse" if it's no lower to three places, so a fall from 3.9859 to 3.9851
  doesn't count.
- The work on each failure has a limit, apart from what README.md promises a lone one, and a whole
  repair's has none. If `--only` leaves out some failures, the search also tries colors near the
  current ones before it gives up on a named one.
- The search takes a state and its copies as one, with `--only` too. So a failure is still a lone one
  if the only other selected failures are its copies.
- A color is read as four 8-bit sRGB channels, so an opacity of 0.5 is 128/255, and a CSS color
  outside sRGB is clipped to it. An opacity of 0.999 is then opaque, and 0.001 fully transparent.
- Ratios are rounded down to three places, and distances up to two.
- A ratio within about one part in 10^11 of its threshold fails if `pow` can't settle which side it's
  on. Exact ones, such as 21 for black on white, pass.
- A translucent color's distance is measured as if it were opaque.
- Opacity moves in whole 255ths, and a move of k of them is 100k/255 points, rounded up to two places.
  So a `--max-opacity` below 0.40 moves nothing, though the report has its column and its wording.
- In 255ths, a ladder's gap isn't rounded, so a gap of 5.1 takes 14 of them.
- As written, an opacity in hex is exactly its 255ths, and a color that gives no opacity has 1. So 0.9
  is 10 points below `black`. One outside 0 to 1 is clipped, as in CSS, and `none`, or a number too
  small for a float (about 1e-324), is 0.
- Among repairs, the search prefers the least total of distances and points, counting 1 more for each
  changed color, once.
- The same theme and options give the same repair on every run.
- `--out` saves the theme even if some combinations still fail, and replaces any other file of that
  name.
- A color that isn't repaired is saved as it was written. A repaired one is saved in hex, unless a
  color function gave it an opacity: then it's `rgb()` or `rgba()`. There an opacity that didn't move
  is as it was written, and a new one has exactly three places, as in 0.541 or 0.600, even if the old
  one was a percentage. The reports show every color in hex, as it was measured.
- `--out` keeps the ladders, even an empty list of them, and adds no such field to a theme without it.
- An unknown field or color name, a repeated name, and a theme or control with no states are refused.
- Both commands refuse a ladder with fewer than two colors, an unknown or repeated color, or a bad
  gap. They also refuse one that the supplied colors break, and name the first two that do.
- A number is judged by its value, so 5.100 has one decimal place. A ratio or a gap may be in quotes.
