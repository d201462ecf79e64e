import ./rule { Rule }

test "the chair passes a custom rule's checks, with no mirrored child" {
  rule = Rule.new(chair())
  expect rule.cuts[0].size == 4 and rule.cuts[0].all(child => not child.placement.is_mirrored)
}
