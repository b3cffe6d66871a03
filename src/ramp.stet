// The colors that a repair may put in a swatch's place.
import colors { Color }
import ./blend
import ./contrast { Curve }
import ./cost { Cost, cost_of_distance, cost_of_points }
import ./distance { Distance }
import ./opacity { Points }
import ./theme { Swatch }

// One shade or one opacity of a color, and what it costs to move there from the original.
pub data Choice { color: Color, cost: Cost }

// The shades or the opacities that a color may have, in order.
pub data Ramp { choices: List<Choice>, original: Position } where original < choices.size

// An index into a ramp's choices.
pub type Position = Size

// An index into a solver's ramps.
pub type RampId = Size

// Goes from the darkest to the lightest. The search relies on no channel ever falling along the
// ramp. The costs are only roughly in order: a mix is rounded, which shifts its hue, so it can be
// nearer to the original than the mix before it.
pub fn Ramp.of_shades(swatch: Swatch, max_distance: Distance, curve: Curve) -> Ramp {
  // A locked color has nowhere to go.
  claim if swatch.is_locked {
    every choice in result.choices { choice.color == swatch.color }
  }

  unchanged = Choice { color: swatch.color, cost: 0 }
  if swatch.is_locked { return Ramp { choices: [unchanged], original: 0 } }

  darker = shades_toward(colors.rgb(0, 0, 0), swatch.color, max_distance, curve)
  lighter = shades_toward(colors.rgb(255, 255, 255), swatch.color, max_distance, curve)
  Ramp { choices: darker.reversed() + [unchanged] + lighter, original: darker.size }
}

// Goes from the faintest to the most opaque, one 255th at a time.
pub fn Ramp.of_opacities(swatch: Swatch, max_opacity: Points) -> Ramp {
  start = swatch.color.alpha()
  limit: Points = if swatch.is_locked { 0 } else { max_opacity }
  alphas =
    List.filled_by(256, alpha => u8(alpha)).filter(end => opacity.may_move(start, end, limit))
  choices = alphas.map(end => Choice {
    color: swatch.color.with_alpha(end),
    cost: cost_of_points(opacity.points_between(start, end)),
  })

  Ramp { choices, original: start - alphas[0] }
}

pub fn Ramp.position_where(self, matches: fn(Color) -> Bool) -> Position {
  @choices.find_where(choice => matches(choice.color)) else panic("the color is on the ramp")
}

// Mixes more and more of `end` into the color. Each mix is rounded to whole channel values before
// anything is measured.
fn shades_toward(end: Color, color: Color, max_distance: Distance, curve: Curve) -> List<Choice> {
  var mixes = List.filled_by(256, share => {
    blend.over(end.with_alpha(u8(share)), color).with_alpha(color.alpha())
  })

  mixes.dedup()
  var shades = List<Choice>()
  for at, how_far in distance.from(color, mixes, curve) {
    if mixes[at] != color and how_far <= max_distance {
      shades.push(Choice { color: mixes[at], cost: cost_of_distance(how_far) })
    }
  }

  shades
}
