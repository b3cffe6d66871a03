// The controls that a command works on.
import ./contrast { Curve }
import ./theme { Combination, Theme }

// It holds the controls that are left out, so naming them all gives the same value as naming none.
pub type Scope { left_out: Set<Text> }

pub data UnknownControls { names: List<Text> }

pub fn Scope.whole() -> Scope { Scope { left_out: Set() } }

// Covers the named controls, or every control if there are no names.
pub fn Scope.new(theme: Theme, names: [Text]) -> Scope {
  claim succeeds == every name in names {
    any combination in theme.combinations { combination.control == name }
  }

  claim if succeeds {
    every combination in theme.combinations {
      result.covers(combination) == (names.is_empty() or names.has(combination.control))
    }
  }

  // **Naming every control is the same as naming none.**
  spec names_all = every combination in theme.combinations { names.has(combination.control) }
  claim if succeeds and (names.is_empty() or names_all) { identical(result, Scope.whole()) }

  if names.is_empty() { return Scope.whole() }

  controls = Set.of(theme.combinations.map(combination => combination.control))
  named = Set.of(names)
  unknown = named.difference(controls)
  if not unknown.is_empty() { fail UnknownControls { names: unknown.keys().sorted() } }

  Scope { left_out: controls.difference(named) }
}

pub fn Scope.covers(self, combination: Combination) -> Bool {
  not @left_out.has(combination.control)
}

pub fn Scope.selected(self, theme: Theme) -> List<read Combination> {
  claim result == theme.combinations.filter(combination => @covers(combination))

  borrow_matching(theme.combinations, combination => @covers(combination))
}

// The failures are what a repair works on, what the reports count and what sets the exit code.
fn Scope.is_failure(self, combination: Combination, theme: Theme, curve: Curve) -> Bool {
  @covers(combination) and not theme.passes(combination, curve)
}

pub fn Scope.has_failures(self, theme: Theme, curve: Curve) -> Bool {
  theme.combinations.any(combination => @is_failure(combination, theme, curve))
}

pub fn Scope.failures(self, theme: Theme, curve: Curve) -> List<read Combination> {
  claim result == theme.combinations.filter(combination => {
    @covers(combination) and not theme.passes(combination, curve)
  })

  claim result.is_empty() == every combination in theme.combinations {
    if @covers(combination) { theme.passes(combination, curve) }
  }

  borrow_matching(theme.combinations, combination => @is_failure(combination, theme, curve))
}

// `filter` would copy them, which slows the check of a large theme.
fn borrow_matching(
  combinations: [Combination],
  matches: fn(Combination) -> Bool,
) -> List<read Combination> {
  var matching = List<read Combination>()
  for combination in combinations {
    if matches(combination) { matching.push(combination) }
  }

  matching
}
