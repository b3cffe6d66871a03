// A theme before and after a repair. Nothing is proved about the search that proposes the new
// colors, so they're rechecked here, and the claims say that no Repair can skip that check.
import colors { Color }
import ./contrast { Curve, Ratio }
import ./theme { Combination, Swatch, Theme }

pub type Repair { pub readonly before: Theme, pub readonly after: Theme, pub readonly curve: Curve }
  // Nothing changes but colors, and those keep their opacity.
  claim @after.combinations == @before.combinations
  claim @after.swatches.size == @before.swatches.size
  claim every id, swatch in @before.swatches {
    @after.swatches[id].name == swatch.name
      and @after.swatches[id].is_locked == swatch.is_locked
      and @after.swatches[id].color.alpha() == swatch.color.alpha()
  }

  // **Locked colors never change.**
  claim every id, swatch in @before.swatches {
    if swatch.is_locked { @after.swatches[id].color == swatch.color }
  }

  // **A passing combination never comes to fail.**
  claim every combination in @before.combinations {
    if @before.passes(combination, @curve) { @after.passes(combination, @curve) }
  }

  // Nor is a failing one sacrificed: if it still fails, it's no harder to read than it was.
  claim every combination in @before.combinations {
    @after.passes(combination, @curve)
      or @after.ratio(combination, @curve) >= @before.ratio(combination, @curve)
  }

// Returns the lowest ratio that a repair of the theme may leave this combination with.
pub fn ratio_to_keep(theme: Theme, combination: Combination, curve: Curve) -> Ratio {
  min(theme.ratio(combination, curve), combination.required)
}

fn may_recolor(swatch: Swatch, color: Color) -> Bool {
  if swatch.is_locked { color == swatch.color } else { color.alpha() == swatch.color.alpha() }
}

// Gives each swatch its color from the palette, or returns none if that would break a rule.
pub fn Repair.checked(before: Theme, palette: [Color], curve: Curve) -> Repair? {
  require palette.size == before.swatches.size
  claim if result is some(repair) { repair.before == before and repair.curve == curve }

  for id, swatch in before.swatches {
    if not may_recolor(swatch, palette[id]) { return none }
  }

  swatches =
    List.filled_by(palette.size, id => Swatch { ..before.swatches[id], color: palette[id] })
  after = Theme { swatches, combinations: before.combinations }
  for combination in before.combinations {
    if after.ratio(combination, curve) < ratio_to_keep(before, combination, curve) { return none }
  }

  Repair { before, after, curve }
}

pub type Status = still_passes | fixed | failing

pub fn Repair.status(self, combination: Combination) -> Status {
  // **Fixed means that the new colors pass,** and that the old ones didn't.
  claim (result is :failing) == not @after.passes(combination, @curve)
  claim if result is :fixed { not @before.passes(combination, @curve) }

  if not @after.passes(combination, @curve) { return :failing }
  if @before.passes(combination, @curve) { :still_passes } else { :fixed }
}
