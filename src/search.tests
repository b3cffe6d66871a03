// Tests `propose`, one rule after another. The promises for a lone failure are in
// lone_failure.tests.
import random
import ./drawn_themes { Reach, faint_theme, plant_a_repair, rival_theme, small_theme, tight_theme }
import ./model { Variant, actual_gap, best_variants, colors_within, harmless_variants, true_reason }
import ./report
import ./samples { free, locked, rival_grays, text_on }
import ./theme { Rung }

fn palette(proposal: Proposal) -> Text {
  proposal.repair.after.swatches.map(swatch => "{swatch.color}").join(" ")
}

// **Which failures are fixed, and how far colors move.**

test "a theme that passes is left alone" {
  theme = Theme { swatches: [free("#767676"), free("white")], combinations: [text_on(0, 1, 4.5)] }
  expect palette(propose(theme, 25, Curve())) == "#767676 #ffffff"
}

test "one failure isn't fixed by making another worse" {
  theme = Theme {
    swatches: [free("#767676"), locked("white"), locked("black")],
    combinations: [text_on(0, 1, 5), text_on(0, 2, 5)],
  }

  expect palette(propose(theme, 25, Curve())) == "#767676 #ffffff #000000"
}

test "one lighter background is preferred to three darker texts" {
  theme = Theme {
    swatches: [free("#f0f0f0"), free("#707070"), free("#707070"), free("#707070")],
    combinations: [text_on(1, 0, 4.5), text_on(2, 0, 4.5), text_on(3, 0, 4.5)],
  }

  expect palette(propose(theme, 25, Curve())) == "#f4f4f4 #707070 #707070 #707070"
}

test "the search fixes whatever trying every palette would" (seed: u64) {
  curve = Curve()
  for reach in Reach.all {
    theme = reach.theme(seed)
    proposal = propose(theme, reach.max_distance, curve, max_opacity: reach.max_opacity)
    harmless = harmless_variants(theme, reach.max_distance, curve, reach.max_opacity)
    best = best_variants(harmless, theme.combinations, curve)
    expect best.any(variant => variant.theme == proposal.repair.after)
    expect not proposal.reasons.values().has(:gave_up)
  }
}

test "a repair that has no ratio or distance to spare is found" (seed: u64) {
  curve = Curve()
  var rng = random.new(seed), theme = small_theme(edit rng)
  max_distance = plant_a_repair(edit theme, edit rng, curve)
  expect propose(theme, max_distance, curve).repair.after.failure_count(curve) == 0
}

test "each distance is the real one, and within the limit" (seed: u64, limit: u8) {
  (theme, curve) = (tight_theme(seed), Curve())
  proposal = propose(theme, Distance(limit), curve)
  for id, swatch in proposal.repair.after.swatches {
    expect [proposal.repair.moves[id].distance]
      == distance.from(theme.swatches[id].color, [swatch.color], curve)
    expect proposal.repair.moves[id].distance <= Distance(limit)
  }
}

// **Ladders.**

test "a ladder carries a fix up through colors that are in no state" {
  var theme = Theme {
    swatches: [free("#00000066"), free("#00000070"), free("#00000080"), locked("white")],
    combinations: [text_on(0, 3, 4.5)],
    rungs: [Rung { fainter: 1, stronger: 2, gap: 0.4 }, Rung { fainter: 0, stronger: 1, gap: 0 }],
  }

  expect palette(propose(theme, 25, Curve(), max_opacity: 25))
    == "#00000089 #00000089 #0000008b #ffffff"
  theme.swatches[2].is_locked = true
  expect propose(theme, 25, Curve(), max_opacity: 25).reasons[theme.combinations[0]] == :impossible
}

test "a ladder carries a fix down, but makes no color fully transparent" {
  var theme = Theme {
    swatches: [locked("#303030"), locked("#ffa090"), free("#ffffff3d"), free("#ffffff10")],
    combinations: [Combination { ..text_on(1, 0, 4.5), below_text: [2] }],
    rungs: [Rung { fainter: 3, stronger: 2, gap: 12.15 }],
  }

  expect palette(propose(theme, 0, Curve(), max_opacity: 25))
    == "#303030 #ffa090 #ffffff20 #ffffff01"
  theme.rungs[0].gap = 12.16
  expect propose(theme, 0, Curve(), max_opacity: 25).reasons[theme.combinations[0]] == :impossible
}

// **Rival fixes.**

test "of two fixes that rule each other out, the first wins" {
  hint_first = rival_grays([:hint, :menu, :badge])
  menu_first = rival_grays([:menu, :hint, :badge])
  expect palette(propose(hint_first, 5, Curve())) == "#949494 #ffffff #555555 #000000"
  expect palette(propose(menu_first, 5, Curve())) == "#999999 #ffffff #5a5a5a #000000"

  // With room for the two grays to trade places, both are fixed.
  expect propose(menu_first, 25, Curve()).repair.after.failure_count(Curve()) == 0
}

test "of rival fixes, the search makes the ones that trying every palette would" (seed: u64) {
  (theme, curve) = (rival_theme(seed), Curve())
  repaired = propose(theme, 5, curve).repair.after
  best = best_variants(harmless_variants(theme, 5, curve, 0), theme.combinations, curve)
  expect best.any(variant => variant.theme == repaired)
}

// **The reason for each failure that's left.**

fn wording(reason: Reason, repair: Repair) -> Text {
  match reason {
    :has_rivals => "it can be fixed, but only in place of another fix"
    :gave_up => "the search gave up, so a fix may exist"
    :impossible if repair.max_opacity > 0 =>
      "no shades within {repair.max_distance} and opacities within {repair.max_opacity} fix it "
        + "and spoil nothing else"
    :impossible => "no shades within {repair.max_distance} fix it and spoil nothing else"
  }
}

// Expects a reason for just those of the selected combinations that still fail. Each has to be the
// model's, and to be in the report.
fn expect_true_reasons(
  proposal: Proposal,
  selected: [Combination],
  harmless: [Variant],
  may_give_up: Bool = false,
) {
  (repair, printed) = (proposal.repair, report.of_repair(proposal))
  unfixed = selected.filter(combination => not repair.after.passes(combination, repair.curve))
  expect proposal.reasons.keys() == unfixed
  for combination, reason in proposal.reasons {
    expect reason == true_reason(harmless, combination, repair.curve)
      or (may_give_up and reason is :gave_up)
    expect printed.contains("{combination.state}  {wording(reason, repair)}\n")
  }
}

fn expect_explained_repair(
  take theme: Theme,
  max_distance: Distance,
  little_effort: Effort,
  max_opacity: Points = 0,
) {
  for id, edit combination in theme.combinations { combination.state = "state{id}" }

  curve = Curve()
  harmless = harmless_variants(theme, max_distance, curve, max_opacity)
  proposal = propose(theme, max_distance, curve, max_opacity: max_opacity)
  expect_true_reasons(proposal, theme.combinations, harmless)

  // A search that's cut short may give up, and then a later failure is fixed ahead of its turn.
  hurried = propose(theme, max_distance, curve, little_effort, max_opacity)
  expect_true_reasons(hurried, theme.combinations, harmless, may_give_up: true)
}

test "the reason that's given for each failure is what trying every palette shows" (seed: u64) {
  little_effort = Effort { to_find: 1 + Int(seed % 30) }
  expect_explained_repair(rival_theme(seed), 5, little_effort)
  for reach in Reach.all {
    expect_explained_repair(reach.theme(seed), reach.max_distance, little_effort, reach.max_opacity)
  }
}

// No list of every palette could go this far, so this plants one, with no ratio or gap to spare.
test "a fix among distant shades and opacities is never called impossible" (seed: u64) {
  curve = Curve()
  var rng = random.new(seed), theme = faint_theme(edit rng), planted = copy theme
  for edit swatch in planted.swatches[..3] {
    choices = colors_within(swatch.color, 25, 25, curve)
    swatch.color = choices[rng.below(choices.size)].color
  }

  for edit combination in theme.combinations {
    combination.required = planted.ratio(combination, curve)
  }

  for (fainter, stronger) in [(0, 1), (1, 2), (2, 0)] {
    rung = Rung { fainter, stronger, gap: 0 }
    gap = min(actual_gap(theme, rung), actual_gap(planted, rung))
    if gap >= 0 { theme.rungs.push(Rung { ..rung, gap }) }
  }

  effort = Effort { to_find: 5000, to_improve: 0 }
  expect not propose(theme, 25, curve, effort, 25).reasons.values().has(:impossible)
}

// **Named controls.**

// Makes each combination a control of its own, and names a random few of them in a random order.
fn name_some_controls(edit theme: Theme, edit rng: random.Rng) -> List<Text> {
  for id, edit combination in theme.combinations { combination.control = "control{id}" }

  var names = theme.combinations.map(combination => combination.control)
  rng.shuffle(edit names)
  names.truncate(1 + rng.below(names.size))
  names
}

fn expect_best_named_repair(
  take theme: Theme,
  seed: u64,
  max_distance: Distance,
  max_opacity: Points,
) {
  var rng = random.new(seed)
  (names, curve) = (name_some_controls(edit theme, edit rng), Curve())
  scope = Scope(theme, names)
  proposal = propose(theme, max_distance, curve, Effort {}, max_opacity, scope)

  named = theme.combinations.filter(combination => names.has(combination.control))
  harmless = harmless_variants(theme, max_distance, curve, max_opacity)
  best = best_variants(harmless, named, curve)
  chosen = best.first_where(variant => variant.theme == proposal.repair.after)
  expect chosen is not none
  if named.count(combination => not theme.passes(combination, curve)) <= 1 {
    expect chosen?.cost == best.map(variant => variant.cost).min()
  }

  expect_true_reasons(proposal, named, harmless)

  // A search that's cut short goes on to try nearby colors, which can't show that there's no fix.
  little_effort = Effort { to_find: 1 + rng.below(30) }
  hurried = propose(theme, max_distance, curve, little_effort, max_opacity, scope)
  expect_true_reasons(hurried, named, harmless, may_give_up: true)
}

test "named controls get the fixes and reasons that trying every palette gives" (seed: u64) {
  expect_best_named_repair(rival_theme(seed), seed, 5, 0)
  for reach in Reach.all {
    expect_best_named_repair(reach.theme(seed), seed, reach.max_distance, reach.max_opacity)
  }
}

test "a fix doesn't lose to an earlier one whose control isn't named" {
  theme = rival_grays([:hint, :menu, :badge])
  expect palette(propose(theme, 5, Curve(), scope: Scope(theme, ["menu"])))
    == "#999999 #ffffff #5a5a5a #000000"
  expect palette(propose(theme, 5, Curve(), scope: Scope(theme, ["menu", "hint", "badge"])))
    == "#949494 #ffffff #555555 #000000"
}

// **Repeated states.**

// With little effort, even a small theme shows whether the copies use any of it up.
test "a repeated state changes no color, and gets its original's reason" (seed: u64) {
  (theme, curve) = (tight_theme(seed, 40, is_faint: seed % 2 == 0), Curve())
  var rng = random.new(seed), originals = List<CombinationId>()
  for id in 0..theme.combinations.size {
    originals.push(id)
    for _ in 0..rng.below(6) { originals.push(rng.below(id + 1)) }
  }

  combinations = List.filled_by(originals.size, id => {
    Combination { ..theme.combinations[originals[id]], control: "control{id}" }
  })

  effort = Effort { to_find: 1 + rng.below(200), to_improve: rng.below(200) }
  once = propose(theme, 25, curve, effort, 10)
  repeated = propose(Theme { ..theme, combinations }, 25, curve, effort, 10)
  expect palette(repeated) == palette(once)
  for id, original in originals {
    expect repeated.reasons.get(combinations[id]) == once.reasons.get(theme.combinations[original])
  }
}
