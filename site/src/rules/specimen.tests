import ./turns { condition_after, turns_of }

test "the specimen runs from jungle to frost" {
  conditions = turns_of(specimen_after(specimen_pints)).map(turn => condition_after(turn.pints))
  expect conditions == [:steaming, :steaming, :flourishing, :modest, :modest, :frozen]
}
