// Finds cheap positions on the ramps that keep every link and meet every floor.
//
// Lightening a layer never darkens a pixel, and more opacity only draws the pixel toward the layer.
// So if each swatch is held to a span of its ramps, the ends of those spans bound the best ratio
// that a combination can reach. That rules out whole spans at a time, and carries a change in one
// color on to the colors that it's paired with.
part of solver

// A part of the search that's still to be tried. Its spans have been narrowed by the first
// `watched_count` of the watched combinations, and after that, `split`'s span was halved.
type Branch { spans: List<Span>, watched_count: Size = 0, split: RampId? = none }

// Looks within the spans for positions that meet every floor, starting nearest to the preferred
// ones, and adopts the cheapest that it finds.
//
// Only the watched combinations narrow the spans. Another is added once a candidate breaks it, so a
// search stays in the part of the theme that it affects.
fn Solver.solve(
  edit self,
  take start: List<Span>,
  preferred: [Position],
  take watched: Set<CombinationId>,
  effort: Effort,
  cheaper_than: Cost? = none,
) -> Outcome {
  var pending: List<Branch> = [Branch { spans: start }]
  var best: List<Position>? = none, cost_to_beat = cheaper_than, work = 0
  while work < if cost_to_beat is none { effort.to_find } else { effort.to_improve } {
    var branch = pending.pop() else break
    if not @narrow(edit branch, watched, edit work) { continue }

    // This keeps every link. The preferred positions do, as do the spans' low ends and their high
    // ends, and each opacity's first choice is the middle one of its three.
    candidate: List<Position> = List.filled_by(preferred.size, ramp => {
      branch.spans[ramp].first_choice(@ramps[ramp], preferred[ramp])
    })

    cost = @cost(candidate)
    if cost_to_beat is some(limit) and cost >= limit { continue }

    if watched.keys().first_where(id => not @meets_floor(id, candidate)) is some(unmet) {
      pending.append(@halves(branch, unmet, candidate))
      continue
    }

    broken = @broken_by(candidate)
    if broken.is_empty() {
      best = candidate
      cost_to_beat = cost
    } else {
      watched.extend(broken)
      pending.push(branch)
    }
  }

  @positions = best else return if pending.is_empty() { :impossible } else { :gave_up }
  :solved
}

// Returns the combinations that would fall below their floors if the swatches moved there.
fn Solver.broken_by(self, candidate: [Position]) -> List<CombinationId> {
  var broken = Set<CombinationId>()
  for ramp, position in candidate {
    if position == @positions[ramp] { continue }
    broken.extend(@uses[ramp].filter(id => not @meets_floor(id, candidate)))
  }

  broken.keys()
}

// Splits the span of one of the combination's ramps. The half with the candidate comes last, so
// that it's tried first.
//
// Among shades alone it takes the most used ramp, since settling that one settles the most. With
// opacities there are too many to settle one by one, and some hardly matter, such as the shade of
// a faint tint. So there it takes the one that leaves the pixels most in doubt.
fn Solver.halves(
  self,
  branch: Branch,
  unmet: CombinationId,
  candidate: [Position],
) -> List<Branch> {
  spans = branch.spans
  unsettled = @members[unmet].filter(id => spans[id].low < spans[id].high)
  has_opacities = unsettled.any(id => @is_opacity(id))
  ramp = unsettled.max_by(id => if has_opacities {
    @spread(unmet, id, spans)
  } else {
    @uses[id].size
  }) else panic("narrowing is exact once a combination's ramps are settled")

  middle = spans[ramp].middle()
  var lower = Branch { ..branch, split: ramp }, upper = Branch { ..branch, split: ramp }
  lower.spans[ramp].high = middle
  upper.spans[ramp].low = middle + 1
  if candidate[ramp] <= middle { [upper, lower] } else { [lower, upper] }
}

// Returns a measure of how much the combination's pixels vary along one ramp's span, with the
// others at the middles of theirs.
fn Solver.spread(self, id: CombinationId, varied: RampId, spans: [Span]) -> Int {
  (text, background) = @paint_bounds(id, ramp => {
    if ramp == varied { spans[ramp] } else { Span.at(spans[ramp].middle()) }
  })

  @curve.ratio(text.low, text.high).units * @curve.ratio(background.low, background.high).units
}

// Trims the spans until no link or watched combination rules out any of their ends. Returns false
// if one of those can't be met.
fn Solver.narrow(self, edit branch: Branch, watched: Set<CombinationId>, edit work: Int) -> Bool {
  var to_visit = Set.of(watched.keys()[branch.watched_count..])
  branch.watched_count = watched.size
  if branch.split.take() is some(ramp) { to_visit.extend(@uses[ramp]) }

  edit spans = branch.spans
  loop {
    if not link.narrow(@links, edit spans, ramp => to_visit.extend(@uses[ramp])) { return false }
    if to_visit.is_empty() { return true }

    for id in replace(edit to_visit, Set()) {
      if not watched.has(id) { continue }

      work += 1
      for ramp in @members[id] {
        trimmed = spans[ramp].trimmed(part => {
          @could_meet_floor(id, each => if each == ramp { part } else { spans[each] })
        }) else return false

        if trimmed != spans[ramp] { to_visit.extend(@uses[ramp]) }
        spans[ramp] = trimmed
      }
    }
  }
}

// If this is false, no colors within the spans meet the floor.
fn Solver.could_meet_floor(self, id: CombinationId, span_of: fn(RampId) -> Span) -> Bool {
  (text, background) = @paint_bounds(id, span_of)
  @curve.brightness(text.high).times_brighter(@curve.brightness(background.low)) >= @floors[id]
    or @curve.brightness(background.high).times_brighter(@curve.brightness(text.low)) >= @floors[id]
}

fn Solver.paint_bounds(self, id: CombinationId, span_of: fn(RampId) -> Span) -> (Bounds, Bounds) {
  @combinations[id].paint_bounds(swatch => Bounds {
    low: @color(swatch, ramp => span_of(ramp).low),
    high: @color(swatch, ramp => span_of(ramp).high),
  })
}
