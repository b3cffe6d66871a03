# Notes

## Open questions about the spec
- **How are layers blended?** As an 8-bit sRGB compositor does it: bottom first, with each result
  rounded to the nearest whole channel value. The ratio is that of the two pixels that result. A
  desktop that blends in linear light, or rounds another way, shows other pixels.
- **Should a combination pass only if its unrounded blend does too?** Today only its pixels count. So
  `rgba(51, 51, 51, 0.81)` on white passes 7 with 7.004, though with no rounding of its opacity or
  its blend, it has 6.922. Requiring both would be safer, but would fail some pixels that are fine.
- **Which contrast ratio?** WCAG 2's, from 1 to 21.
- **What is "nearby"?** A color mixed with any number of 255ths of black or of white, so that it
  keeps its hue and a gray stays gray, up to a distance of 25 in Oklab, where black to white is 100.
  The user can choose another distance.
- **May a repair change opacity?** No. So text that is too faint in any color stays failing.
- **What if not everything can be fixed?** The repair fixes what it can and lists the rest. If two
  fixes rule each other out, the one that comes first in the file wins. But one that the search gives
  up on loses its place, and is tried once more after the rest.
- **May a fix lower a ratio that fails anyway?** No, since that spoils a pairing too. So a gray that
  fails on both a locked light and a locked dark background is left as it is. Ratios are compared as
  they're printed, to three places, so a fall from 3.9859 to 3.9851 doesn't count.
- **Should a repair as a whole have a limit on its work?** Today only each failure has one, so a large
  theme that can't be satisfied may take many minutes, and print nothing meanwhile. A limit on the
  whole would end that sooner, and fix less.

## Rules that must always hold
1. A locked color never changes, and is saved as it was written.
2. A repair never makes a passing combination fail, or lowers a failing one's printed ratio.
3. A ratio just below its threshold is never rounded up into a pass, or printed as if it were one.
4. What a repair calls fixed does pass with the whole channel values that it prints and saves.
5. A repair changes only colors, never their opacity, and none by more than the allowed distance.
6. The theme that I supplied is never overwritten.
7. A repair never says that no shades fix a failure if some do and spoil nothing in my theme.

## Other rules
- A color is read as four 8-bit sRGB channels, so an opacity of 0.5 is 128/255, and a CSS color
  outside sRGB is clipped to it.
- Ratios are rounded down to three places, and distances up to two.
- A ratio within about one part in 10^11 of its threshold fails if `pow` can't settle which side it's
  on. Exact ones, such as 21 for black on white, pass.
- A translucent color's distance is measured as if it were opaque.
- Among repairs, the search prefers the least total distance, counting 1 more for each changed color.
- The same theme and options give the same repair on every run.
- `--out` saves the theme even if some combinations still fail, and replaces any other file of that
  name.
- A color that isn't repaired is saved as it was written. A repaired one is saved in hex, unless a
  color function gave it an opacity: then it's `rgb()` or `rgba()` with that same opacity. The reports
  show every color in hex, as it was measured.
- An unknown field or color name, a repeated name, and a theme or control with no states are refused.
