// A theme before and after a repair. Nothing is proved about the search that proposes the new
// colors, so they're rechecked here, and the claims say that no Repair can skip that check.
import colors { Color }
import ./contrast { Curve, Ratio }
import ./distance { Distance, Move }
import ./opacity { Points }
import ./theme { Combination, Rung, Swatch, Theme, are_apart }

pub type Repair {
  pub readonly before: Theme,
  pub readonly after: Theme,
  pub readonly moves: List<Move>,  // For each swatch.
  pub readonly max_distance: Distance,
  pub readonly max_opacity: Points,
  pub readonly curve: Curve,
}
  // Nothing changes but colors.
  claim @after.combinations == @before.combinations and @after.rungs == @before.rungs
  claim @after.swatches.size == @before.swatches.size
  claim every id, swatch in @before.swatches {
    @after.swatches[id].name == swatch.name and @after.swatches[id].is_locked == swatch.is_locked
  }

  // **Locked colors never change.**
  claim every id, swatch in @before.swatches {
    if swatch.is_locked { @after.swatches[id].color == swatch.color }
  }

  // **No color moves too far,** as measured from its old value to its new one.
  claim @moves.size == @before.swatches.size
  claim every id, move in @moves {
    move.start == @before.swatches[id].color
      and move.end == @after.swatches[id].color
      and move.distance <= @max_distance
  }

  // **No opacity moves too far,** and only a translucent one moves at all, to another such.
  claim every id, swatch in @before.swatches {
    is_opacity_allowed(swatch.color.alpha(), @after.swatches[id].color.alpha(), @max_opacity)
  }

  // **Every ladder holds.**
  claim every rung in @before.rungs { is_rung_kept(rung, @moves) }

  // **A passing combination never comes to fail.**
  claim every combination in @before.combinations {
    if @before.passes(combination, @curve) { @after.passes(combination, @curve) }
  }

  // Nor is a failing one sacrificed: if it still fails, it's no harder to read than it was.
  claim every combination in @before.combinations {
    @after.passes(combination, @curve)
      or @after.ratio(combination, @curve) >= @before.ratio(combination, @curve)
  }

spec fn is_opacity_allowed(start: Int, end: Int, limit: Points) -> Bool {
  10_000 * (end - start).abs() <= 255 * limit.units
    and if start == 0 or start == 255 { end == start } else { 1 <= end <= 254 }
}

// The rung reaches its gap in 255ths, or neither of its opacities has moved.
spec fn is_rung_kept(rung: Rung, moves: [Move]) -> Bool {
  if max(rung.fainter, rung.stronger) >= moves.size { return false }

  (fainter, stronger) = (moves[rung.fainter], moves[rung.stronger])
  are_apart(fainter.end, stronger.end, rung.gap)
    or (fainter.end.alpha() == fainter.start.alpha()
      and stronger.end.alpha() == stronger.start.alpha())
}

// Returns the lowest ratio that a repair of the theme may leave this combination with.
pub fn ratio_to_keep(theme: Theme, combination: Combination, curve: Curve) -> Ratio {
  min(theme.ratio(combination, curve), combination.required)
}

fn may_recolor(swatch: Swatch, color: Color, max_opacity: Points) -> Bool {
  if swatch.is_locked { return color == swatch.color }
  opacity.may_move(swatch.color.alpha(), color.alpha(), max_opacity)
}

fn moves_opacity(move: Move) -> Bool { move.end.alpha() != move.start.alpha() }

fn recolored(theme: Theme, moves: [Move]) -> Theme {
  require moves.size == theme.swatches.size

  swatches = List.filled_by(moves.size, id => Swatch { ..theme.swatches[id], color: moves[id].end })
  Theme { ..theme, swatches }
}

// Makes one move for each swatch, or returns none if that would break a rule.
pub fn Repair.checked(
  before: Theme,
  moves: [Move],
  max_distance: Distance,
  max_opacity: Points,
  curve: Curve,
) -> Repair? {
  require moves.size == before.swatches.size
  require every id, move in moves { move.start == before.swatches[id].color }
  claim if result is some(repair) {
    repair.before == before
      and repair.max_distance == max_distance
      and repair.max_opacity == max_opacity
      and repair.curve == curve
  }

  // The repaired theme has the proposed colors.
  claim if result is some(repair) {
    every id, move in moves { repair.after.swatches[id].color == move.end }
  }

  // **A harmless palette is accepted,** and no other is.
  spec are_moves_allowed = every id, move in moves {
    move.distance <= max_distance
      and is_opacity_allowed(move.start.alpha(), move.end.alpha(), max_opacity)
      and (move.end == move.start or not before.swatches[id].is_locked)
  }

  spec are_ladders_kept = every rung in before.rungs { is_rung_kept(rung, moves) }
  claim if recolored(before, moves) returns proposed {
    (result is not none)
      == (are_moves_allowed and are_ladders_kept and every combination in before.combinations {
        proposed.passes(combination, curve)
          or proposed.ratio(combination, curve) >= before.ratio(combination, curve)
      })
  }

  for id, move in moves {
    if move.distance > max_distance or not may_recolor(before.swatches[id], move.end, max_opacity) {
      return none
    }
  }

  after = recolored(before, moves)
  for rung in before.rungs {
    has_moved = moves_opacity(moves[rung.fainter]) or moves_opacity(moves[rung.stronger])
    if has_moved and not rung.holds_in_255ths(after.swatches) { return none }
  }

  for combination in before.combinations {
    if after.ratio(combination, curve) < ratio_to_keep(before, combination, curve) { return none }
  }

  Repair { before, after, moves, max_distance, max_opacity, curve }
}

pub type Status = still_passes | fixed | failing

pub fn Repair.status(self, combination: Combination) -> Status {
  // **Fixed means that the new colors pass,** and that the old ones didn't.
  claim (result is :failing) == not @after.passes(combination, @curve)
  claim (result is :fixed)
    == (@after.passes(combination, @curve) and not @before.passes(combination, @curve))

  if not @after.passes(combination, @curve) { return :failing }
  if @before.passes(combination, @curve) { :still_passes } else { :fixed }
}
