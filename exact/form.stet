// The one form that a point has, which is what lets `==` compare values.

part of point

// The headings rise, and stay below the limit. No step has length 0.
spec fn are_in_order(steps: [Step], limit: Int) -> Bool {
  every i, step in steps {
    0 <= step.heading < limit
      and step.length.value() != 0
      and every j in 0..i { steps[j].heading < step.heading }
  }
}

spec fn headings_of(steps: [Step]) -> [Int] { steps.map(step => step.heading) }

spec fn lengths_of(steps: [Step]) -> [Int] { steps.map(step => step.length.value()) }

// Whether each of this point's steps is one of the other's, however the fractions are written.
spec fn Point.has_only_steps_of(self, other: Point) -> Bool {
  every mine in @steps {
    any theirs in other.steps {
      mine.heading * other.headings == theirs.heading * @headings
        and mine.length.value() * other.denominator.value()
          == theirs.length.value() * @denominator.value()
    }
  }
}

// Points that are sums of the same steps are `==`. Sums of different steps are different places as
// long as no heading is redundant, which is only tested.
pub proof fn has_one_form(a: Point, b: Point) {
  claim (a == b) == (a.has_only_steps_of(b) and b.has_only_steps_of(a))

  if a.has_only_steps_of(b) and b.has_only_steps_of(a) {
    mine = a.steps.map(step => step.heading * b.headings)
    theirs = b.steps.map(step => step.heading * a.headings)
    same_members_sorted(mine, theirs, (x, y) => x < y)
    factors.lowest_terms_are_unique(
      a.headings,
      headings_of(a.steps),
      b.headings,
      headings_of(b.steps),
    )

    factors.lowest_terms_are_unique(
      a.denominator.value(),
      lengths_of(a.steps),
      b.denominator.value(),
      lengths_of(b.steps),
    )
    equals_by_value(a.denominator, b.denominator)
    prove every i, step in a.steps { step == b.steps[i] } by {
      equals_by_value(step.length, b.steps[i].length)
    }
  }
}

// The rest of this file is the proof of `in_lowest_terms`.

spec fn are_gcds(
  stride: Int,
  common: Whole,
  headings: Int,
  denominator: Whole,
  steps: [Step],
) -> Bool {
  factors.is_gcd_of_all(stride, headings, headings_of(steps))
    and factors.is_gcd_of_all(common.value(), denominator.value(), lengths_of(steps))
}

spec fn are_divided(steps: [Step], given: [Step], stride: Int, common: Whole) -> Bool {
  steps.size == given.size and every i, step in steps {
    step.heading * stride == given[i].heading
      and step.length.value() * common.value() == given[i].length.value()
  }
}

proof fn gcds_of_one_more(
  before: (Positive, Whole),
  after: (Positive, Whole),
  headings: Int,
  denominator: Whole,
  steps: [Step],
  done: Int,
) {
  require 0 <= done < steps.size and steps[done].heading >= 0
  require are_gcds(before.0, before.1, headings, denominator, steps[..done])
  require after.0 == if before.0 == 1 { 1 } else { before.0.gcd(steps[done].heading) }
  require (before.1 == :small(1) and after.1 == :small(1))
    or factors.is_gcd(after.1.value(), before.1.value(), steps[done].length.value())

  claim are_gcds(after.0, after.1, headings, denominator, steps[..done + 1])

  factors.int_gcd(before.0, steps[done].heading)
  factors.gcd_of_one_more(before.0, after.0, headings, headings_of(steps), done)
  factors.gcd_of_one_more(
    before.1.value(),
    after.1.value(),
    denominator.value(),
    lengths_of(steps),
    done,
  )
}

proof fn dividing_gives_lowest_terms(
  stride: Int,
  common: Whole,
  headings: Int,
  denominator: Whole,
  steps: [Step],
) {
  require are_gcds(stride, common, headings, denominator, steps)

  claim factors.leaves_coprime(stride, headings, headings_of(steps))
  claim factors.leaves_coprime(common.value(), denominator.value(), lengths_of(steps))
  claim every step in steps {
    step.heading / stride * stride == step.heading
      and factors.divides(common.value(), step.length.value())
  }

  // The headings and the lengths are reduced alike.
  factors.gcd_leaves_coprime(stride, headings, headings_of(steps))
  factors.gcd_leaves_coprime(common.value(), denominator.value(), lengths_of(steps))
}
