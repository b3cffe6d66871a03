// A stretch of a ramp, from `low` up to and including `high`.
import ./ramp { Position, Ramp }

pub data Span { low: Position, high: Position }

pub fn Span.whole(ramp: Ramp) -> Span { Span { low: 0, high: ramp.choices.size - 1 } }

pub fn Span.at(position: Position) -> Span { Span { low: position, high: position } }

// Returns the part of the ramp that's no more than this many steps from the position.
pub fn Span.around(ramp: Ramp, position: Position, steps: Size) -> Span {
  Span { low: max(position - steps, 0), high: min(position + steps, ramp.choices.size - 1) }
}

pub fn Span.middle(self) -> Position { (@low + @high) / 2 }

// Returns the position to try first, which is the nearest to the preferred one. But if the swatch
// has to go farther out than that, it's the cheapest, since a branch is dropped on its candidate's
// cost.
pub fn Span.first_choice(self, ramp: Ramp, preferred: Position) -> Position {
  if @low <= preferred <= @high { return preferred }
  if @low <= max(preferred, ramp.original) and min(preferred, ramp.original) <= @high {
    return preferred.clamp(@low, @high)
  }

  cheapest = ramp.choices[@low..=@high].find_min_by(choice => choice.cost)
  @low + (cheapest else panic("a span isn't empty"))
}

// Cuts the longest part that isn't possible from each end. Returns none if nothing is left.
pub fn Span.trimmed(self, is_possible: fn(Span) -> Bool) -> Span? {
  if not is_possible(self) { return none }

  low = @low + first_step(@high - @low, step => is_possible(Span { low: @low, high: @low + step }))
  high =
    @high - first_step(@high - low, step => is_possible(Span { low: @high - step, high: @high }))
  Span { low, high }
}

// Returns the first step before `last` that is far enough, or else `last`.
fn first_step(last: Int, is_far_enough: fn(Int) -> Bool) -> Int {
  if last == 0 or is_far_enough(0) { return 0 }  // This is by far the commonest answer.

  var low = 1, high = last
  while low < high {
    middle = (low + high) / 2
    if is_far_enough(middle) { high = middle } else { low = middle + 1 }
  }

  low
}
