// Keeps a theme's ladders during a search, by tying its ramps of opacities together.
import ./opacity { Points }
import ./ramp { Position, Ramp, RampId }
import ./span { Span }

// A rung of a ladder: the position on `stronger` is at least `lead` more than that on `fainter`.
// If the rung holds only as it was written, its original positions are `exempt`, and one short.
pub type Link { fainter: RampId, stronger: RampId, lead: Int, exempt: (Position, Position)? }
  where if exempt is some((low, high)) { high - low == lead - 1 }

pub fn Link.new(fainter: RampId, stronger: RampId, gap: Points, ramps: [Ramp]) -> Link {
  head_start =
    Int(ramps[stronger].choices[0].color.alpha()) - ramps[fainter].choices[0].color.alpha()
  lead = opacity.alpha_to_cover(gap) - head_start
  (low, high) = (ramps[fainter].original, ramps[stronger].original)
  Link { fainter, stronger, lead, exempt: if high - low < lead { (low, high) } else { none } }
}

// The search relies on this and the next never falling as their argument rises.
fn Link.lowest_stronger(self, fainter: Position) -> Int {
  if @exempt is some((low, high)) and fainter == low { high } else { fainter + @lead }
}

fn Link.highest_fainter(self, stronger: Position) -> Int {
  if @exempt is some((low, high)) and stronger == high { low } else { stronger - @lead }
}

// Trims the spans until no link rules out any of their ends, and calls `on_trim` with the ramp of
// each that it trims. Returns false if one is emptied.
pub fn narrow(links: [Link], edit spans: [Span], on_trim: fn(RampId)) -> Bool {
  loop {
    var has_trimmed = false
    for link in links {
      low = link.lowest_stronger(spans[link.fainter].low)
      if low > spans[link.stronger].high { return false }
      if low > spans[link.stronger].low {
        spans[link.stronger].low = low
        on_trim(link.stronger)
        has_trimmed = true
      }
    }

    for link in reverse links {
      high = link.highest_fainter(spans[link.stronger].high)
      if high < spans[link.fainter].low { return false }
      if high < spans[link.fainter].high {
        spans[link.fainter].high = high
        on_trim(link.fainter)
        has_trimmed = true
      }
    }

    if not has_trimmed { return true }
  }
}
