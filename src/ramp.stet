// The colors that a repair may put in a swatch's place.
import colors { Color }
import ./blend
import ./contrast { Curve }
import ./distance { Distance }
import ./opacity { Points }
import ./theme { Swatch }

pub data Shade { color: Color, distance: Distance }

// A color's shades, from the darkest to the lightest. The search relies on no channel ever falling
// along a ramp. The distances are only roughly in order: a mix is rounded, which shifts its hue, so
// it can be nearer to the original than the mix before it.
//
// A ramp of opacities goes from the faintest to the most opaque, and its distances are in points.
pub data Ramp { shades: List<Shade>, original: Position } where original < shades.size

// An index into a ramp's shades.
pub type Position = Size

pub fn Ramp.new(swatch: Swatch, max_distance: Distance, curve: Curve) -> Ramp {
  // A locked color has nowhere to go.
  claim if swatch.is_locked {
    every shade in result.shades { shade.color == swatch.color }
  }

  unchanged = Shade { color: swatch.color, distance: 0 }
  if swatch.is_locked { return Ramp { shades: [unchanged], original: 0 } }

  darker = shades_toward(colors.rgb(0, 0, 0), swatch.color, max_distance, curve)
  lighter = shades_toward(colors.rgb(255, 255, 255), swatch.color, max_distance, curve)
  Ramp { shades: darker.reversed() + [unchanged] + lighter, original: darker.size }
}

pub fn Ramp.of_opacities(swatch: Swatch, max_opacity: Points) -> Ramp {
  start = swatch.color.alpha()
  limit: Points = if swatch.is_locked { 0 } else { max_opacity }
  alphas =
    List.filled_by(256, alpha => u8(alpha)).filter(end => opacity.may_move(start, end, limit))
  shades = alphas.map(end => Shade {
    color: swatch.color.with_alpha(end),
    distance: Distance.units(opacity.points_between(start, end).units),
  })

  Ramp { shades, original: start - alphas[0] }
}

pub fn Ramp.position_where(self, matches: fn(Color) -> Bool) -> Position {
  @shades.find_where(shade => matches(shade.color)) else panic("the color is on the ramp")
}

// Mixes more and more of `end` into the color. Each mix is rounded to whole channel values before
// anything is measured.
fn shades_toward(end: Color, color: Color, max_distance: Distance, curve: Curve) -> List<Shade> {
  var mixes = List.filled_by(256, share => {
    blend.over(end.with_alpha(u8(share)), color).with_alpha(color.alpha())
  })

  mixes.dedup()
  var shades = List<Shade>()
  for at, how_far in distance.from(color, mixes, curve) {
    if mixes[at] != color and how_far <= max_distance {
      shades.push(Shade { color: mixes[at], distance: how_far })
    }
  }

  shades
}
