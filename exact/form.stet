// The one form that a point has, which is what lets `==` compare values.

part of point

// The headings rise, and stay below the limit. No step has length 0.
spec fn are_in_order(steps: [Step], limit: Int) -> Bool {
  every i, step in steps {
    0 <= step.heading < limit
      and step.length.value() != 0
      and every j in 0..i { steps[j].heading < step.heading }
  }
}

spec fn headings_of(steps: [Step]) -> [Int] { steps.map(step => step.heading) }

spec fn lengths_of(steps: [Step]) -> [Int] { steps.map(step => step.length.value()) }

// Whether each of this point's steps is one of the other's, however the fractions are written.
spec fn Point.has_only_steps_of(self, other: Point) -> Bool {
  every mine in @steps {
    any theirs in other.steps {
      mine.heading * other.headings == theirs.heading * @headings
        and mine.length.value() * other.denominator.value()
          == theirs.length.value() * @denominator.value()
    }
  }
}

// Points that are sums of the same steps are `==`. Sums of different steps are different places as
// long as no heading is redundant, which is only tested.
pub proof fn has_one_form(a: Point, b: Point) {
  claim (a == b) == (a.has_only_steps_of(b) and b.has_only_steps_of(a))

  if a.has_only_steps_of(b) and b.has_only_steps_of(a) {
    mine = a.steps.map(step => step.heading * b.headings)
    theirs = b.steps.map(step => step.heading * a.headings)
    same_members_sorted(mine, theirs, (x, y) => x < y)
    factors.lowest_terms_are_unique(
      a.headings,
      headings_of(a.steps),
      b.headings,
      headings_of(b.steps),
    )
    prove every i, step in a.steps {
      step.length.value() * b.denominator.value()
        == b.steps[i].length.value() * a.denominator.value()
    }

    factors.lowest_terms_are_unique(
      a.denominator.value(),
      lengths_of(a.steps),
      b.denominator.value(),
      lengths_of(b.steps),
    )
    equals_by_value(a.denominator, b.denominator)
    prove every i, step in a.steps { step == b.steps[i] } by {
      equals_by_value(step.length, b.steps[i].length)
    }
  }
}
