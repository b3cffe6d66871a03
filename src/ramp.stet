// The colors that a repair may put in a swatch's place.
import colors { Color }
import ./blend
import ./contrast { Curve }
import ./distance { Distance }
import ./theme { Swatch }

pub data Shade { color: Color, distance: Distance }

// A color's shades, from the darkest to the lightest. The search relies on two things: no channel
// ever falls along a ramp, and the distance grows with each step away from the original.
pub data Ramp { shades: List<Shade>, original: Position } where original < shades.size

// An index into a ramp's shades.
pub type Position = Size

pub fn Ramp.new(swatch: Swatch, max_distance: Distance, curve: Curve) -> Ramp {
  // A locked color has nowhere to go.
  claim if swatch.is_locked {
    every shade in result.shades { shade.color == swatch.color }
  }

  unchanged = Shade { color: swatch.color, distance: 0 }
  if swatch.is_locked { return Ramp { shades: [unchanged], original: 0 } }

  darker = shades_toward(colors.rgb(0, 0, 0), swatch.color, max_distance, curve)
  lighter = shades_toward(colors.rgb(255, 255, 255), swatch.color, max_distance, curve)
  Ramp { shades: darker.reversed() + [unchanged] + lighter, original: darker.size }
}

// Mixes more and more of `end` into the color. Each mix is rounded to whole channel values before
// anything is measured.
fn shades_toward(end: Color, color: Color, max_distance: Distance, curve: Curve) -> List<Shade> {
  mixes = List.filled_by(256, share => {
    blend.over(end.with_alpha(u8(share)), color).with_alpha(color.alpha())
  })

  var shades = List<Shade>(), farthest: Distance = 0
  for share, how_far in distance.from(color, mixes, curve) {
    if farthest < how_far <= max_distance {
      shades.push(Shade { color: mixes[share], distance: how_far })
      farthest = how_far
    }
  }

  shades
}
