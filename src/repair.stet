// A theme before and after a repair. Nothing is proved about the search that proposes the new
// colors, so they're rechecked here, and the claims say that no Repair can skip that check.
import colors { Color }
import ./contrast { Curve, Ratio }
import ./distance { Distance, Move }
import ./theme { Combination, Swatch, Theme }

pub type Repair {
  pub readonly before: Theme,
  pub readonly after: Theme,
  pub readonly moves: List<Move>,  // For each swatch.
  pub readonly max_distance: Distance,
  pub readonly curve: Curve,
}
  // Nothing changes but colors, and those keep their opacity.
  claim @after.combinations == @before.combinations and @after.rungs == @before.rungs
  claim @after.swatches.size == @before.swatches.size
  claim every id, swatch in @before.swatches {
    @after.swatches[id].name == swatch.name
      and @after.swatches[id].is_locked == swatch.is_locked
      and @after.swatches[id].color.alpha() == swatch.color.alpha()
  }

  // **Locked colors never change.**
  claim every id, swatch in @before.swatches {
    if swatch.is_locked { @after.swatches[id].color == swatch.color }
  }

  // **No color moves too far,** as measured from its old value to its new one.
  claim @moves.size == @before.swatches.size
  claim every id, move in @moves {
    move.start == @before.swatches[id].color
      and move.end == @after.swatches[id].color
      and move.distance <= @max_distance
  }

  // **A passing combination never comes to fail.**
  claim every combination in @before.combinations {
    if @before.passes(combination, @curve) { @after.passes(combination, @curve) }
  }

  // Nor is a failing one sacrificed: if it still fails, it's no harder to read than it was.
  claim every combination in @before.combinations {
    @after.passes(combination, @curve)
      or @after.ratio(combination, @curve) >= @before.ratio(combination, @curve)
  }

// Returns the lowest ratio that a repair of the theme may leave this combination with.
pub fn ratio_to_keep(theme: Theme, combination: Combination, curve: Curve) -> Ratio {
  min(theme.ratio(combination, curve), combination.required)
}

fn may_recolor(swatch: Swatch, color: Color) -> Bool {
  if swatch.is_locked { color == swatch.color } else { color.alpha() == swatch.color.alpha() }
}

fn recolored(theme: Theme, moves: [Move]) -> Theme {
  require moves.size == theme.swatches.size

  swatches = List.filled_by(moves.size, id => Swatch { ..theme.swatches[id], color: moves[id].end })
  Theme { ..theme, swatches }
}

// Makes one move for each swatch, or returns none if that would break a rule.
pub fn Repair.checked(
  before: Theme,
  moves: [Move],
  max_distance: Distance,
  curve: Curve,
) -> Repair? {
  require moves.size == before.swatches.size
  require every id, move in moves { move.start == before.swatches[id].color }
  claim if result is some(repair) {
    repair.before == before and repair.max_distance == max_distance and repair.curve == curve
  }

  // The repaired theme has the proposed colors.
  claim if result is some(repair) {
    every id, move in moves { repair.after.swatches[id].color == move.end }
  }

  // **A harmless palette is accepted,** and no other is.
  spec are_moves_allowed = every id, move in moves {
    move.distance <= max_distance
      and move.end.alpha() == move.start.alpha()
      and (move.end == move.start or not before.swatches[id].is_locked)
  }

  claim if recolored(before, moves) returns proposed {
    (result is not none)
      == (are_moves_allowed and every combination in before.combinations {
        proposed.passes(combination, curve)
          or proposed.ratio(combination, curve) >= before.ratio(combination, curve)
      })
  }

  for id, move in moves {
    if move.distance > max_distance or not may_recolor(before.swatches[id], move.end) {
      return none
    }
  }

  after = recolored(before, moves)
  for combination in before.combinations {
    if after.ratio(combination, curve) < ratio_to_keep(before, combination, curve) { return none }
  }

  Repair { before, after, moves, max_distance, curve }
}

pub type Status = still_passes | fixed | failing

pub fn Repair.status(self, combination: Combination) -> Status {
  // **Fixed means that the new colors pass,** and that the old ones didn't.
  claim (result is :failing) == not @after.passes(combination, @curve)
  claim (result is :fixed)
    == (@after.passes(combination, @curve) and not @before.passes(combination, @curve))

  if not @after.passes(combination, @curve) { return :failing }
  if @before.passes(combination, @curve) { :still_passes } else { :fixed }
}
