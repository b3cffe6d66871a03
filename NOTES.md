# Notes

## Rules that must always hold
1. A locked color never changes, in shade or in opacity. Like any color that isn't repaired, it's
   saved as it was written.
2. A repair never makes a passing combination fail, or lowers a failing one's printed ratio. That
   goes for the controls that `--only` leaves out too.
3. A ratio just below its threshold is never rounded up into a pass, or printed as if it were one.
4. What a repair calls fixed does pass with the whole channel values that it prints and saves.
5. A repair changes only colors, and none by more than the distance and the opacity that I allowed.
   An opaque or fully transparent color's opacity never moves, and any other stays from 1/255 to
   254/255.
6. The theme that I supplied is never overwritten.
7. A repair never says that nothing within my limits fixes a failure, if something does and spoils
   nothing in my theme. Breaking a ladder counts as spoiling something.
8. A ladder that holds as I wrote it is never refused, and it still holds in the colors that a repair
   prints and saves: each rung either reaches its gap in 255ths, or keeps both of its opacities. A
   theme that a repair saved is never refused either.
9. Naming every control gives the same report, saved theme and exit code as naming none.
10. If the named controls already pass, a repair changes no color.
11. The search takes a state and its copies as one. So without `--only`, repeating an earlier state
    never changes the colors proposed. With it or without, a failure is still a lone one if the only
    other selected failures are its copies.
12. A lone failure that one color can fix, within my limits and spoiling nothing, is fixed by a change
    no larger than that.

## Other rules
### Reading a theme
- A color is read as four 8-bit sRGB channels, so a CSS color outside sRGB is clipped to it. An
  opacity of 0.999 is then opaque, and 0.001 fully transparent.
- A number is judged by its value, so 5.100 has one decimal place. A ratio or a gap may be in quotes.
- An unknown field or color name, a repeated name, and a theme or control with no states are refused.
- Both commands refuse a ladder with fewer than two colors, an unknown or repeated color, or a bad
  gap. They also refuse one that the supplied colors break, and name the first two that do.
- In 255ths, a ladder's gap isn't rounded, so a gap of 5.1 takes 14 of them. As written, an opacity
  in hex is exactly its 255ths, and a color that gives no opacity has 1, so 0.9 is 10 points below
  `black`. One outside 0 to 1 is clipped, as in CSS, and `none`, or a number too small for a float
  (about 1e-324), is 0.

### Measuring
- Layers are blended in sRGB's own channel values, as an 8-bit compositor does it. So
  `rgba(51, 51, 51, 0.81)` on white passes 7 with 7.004, though with no rounding it has 6.922.
- Ratios are rounded down to three places, and distances up to two.
- A ratio within about one part in 10^11 of its threshold fails if `pow` can't settle which side it's
  on. Exact ones, such as 21 for black on white, pass.
- A move of k 255ths of opacity is 100k/255 points, rounded up to two places. So a `--max-opacity`
  below 0.40 moves nothing, though above 0 the report has its column and its wording.

### Repairing
- A color's shades are its mixes with any number of 255ths of black or of white, so it keeps its hue
  and a gray stays gray.
- A repair fixes what it can, and prefers the smallest change that does so. A failure that the search
  gives up on loses its place in the file's order, and is tried once more after the rest.
- The work on a whole repair has no limit, and nor has the work for what README.md promises a lone
  failure.
- The same theme and options give the same repair on every run.

### Naming controls
- The order of the names after `--only` doesn't matter, and neither does naming one twice. The option
  takes the next argument as a name, even if it starts with a dash.
- A bad theme is refused before the names are looked at, wherever its mistake is. Then every name
  that isn't a control's is given in one message, and nothing is printed or saved.
- A ladder may carry a fix to a color that no named control uses.
- Another control's failure may be fixed by chance, which the report doesn't mention, and is never
  the rival of a named control's fix.
- If `--only` leaves out some failures, the search also tries colors near the current ones before it
  gives up on a named one.

### Saving
- `--out` saves the theme even if some combinations still fail, and replaces any other file of that
  name. It keeps an empty list of ladders, and adds no such field to a theme without it.
- A repaired color is saved in hex, unless a color function gave it an opacity: then it's `rgb()` or
  `rgba()`. There a new opacity is a number such as 0.541 or 0.600, even if the old one was a
  percentage. The reports show every color in hex, as it was measured.
