// A number that falls, or stays the same, as a column gets more than its minimum width.

// From `extra` cells on, the number is `value`.
pub data Step { extra: Size, value: Int }

// Most cells never wrap, and so have no steps to store.
pub type Staircase { first: Int, pub readonly steps: List<Step> = [] }

pub spec fn Staircase.is_flat_after(self, extra: Int) -> Bool {
  every step in @steps { step.extra <= extra }
}

// Finds where `value_at` falls.
pub fn Staircase.new(max_extra: Size, value_at: fn(Size) -> Int) -> Staircase {
  claim result.is_flat_after(max_extra)

  first = value_at(0)
  var steps = List<Step>()
  for extra in 1..=max_extra {
    value = value_at(extra)
    if value < (steps.last()?.value else first) { steps.push(Step { extra, value }) }
  }

  Staircase { first, steps }
}

spec fn any_falls_at(parts: [Staircase], extra: Int) -> Bool {
  any part in parts {
    any step in part.steps { step.extra == extra }
  }
}

pub fn Staircase.sum_of_powers(parts: [Staircase], exponent: Size) -> Staircase {
  claim every step in result.steps { any_falls_at(parts, step.extra) }

  var falls = Map<Size, Int>()
  for part in parts {
    invariant every extra, _ in falls { any_falls_at(parts, extra) }

    var before = part.first
    for step in part.steps {
      invariant every extra, _ in falls { any_falls_at(parts, extra) }

      falls.get_or_insert(step.extra, 0) += before.pow(exponent) - step.value.pow(exponent)
      before = step.value
    }
  }

  first = parts.sum(part => part.first.pow(exponent))
  var steps = List<Step>(), value = first
  for fall in falls.entry_list().sorted_by(entry => entry.key) {
    value -= fall.value
    steps.push(Step { extra: fall.key, value })
  }

  Staircase { first, steps }
}

// Returns the least extra width that gives the same value as `extra` does, with that value.
pub fn Staircase.step_at(self, extra: Size) -> Step {
  claim result.extra <= extra
  claim result.extra == 0 or @steps.has(result)

  passed = @steps.partition_point(step => step.extra <= extra)
  if passed == 0 { Step { extra: 0, value: @first } } else { @steps[passed - 1] }
}
