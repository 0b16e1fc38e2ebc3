import ./growth { grow }
import ./samples { line_through }
import ./stroke { Spacing }

// The prover can't follow `pow`, so this tries every amount that the second bather can be left.
test "each pint that's used by one bather makes their bloom larger, and the next one's smaller" {
  spacing = each(Spacing.all)
  next_turn = 30.0 + 6.0 * F64(spacing.steps_per_turn)
  sowings = List.filled_by(
    237,
    pause => grow(line_through([(30.0, 300.0, pause), (next_turn, 300.0, 240)], spacing: spacing)),
  )
  for i in 1..sowings.size {
    expect sowings[i][0].bloom_radius() > sowings[i - 1][0].bloom_radius()
    expect sowings[i][1].bloom_radius() < sowings[i - 1][1].bloom_radius()
  }

  expect sowings[236][0].vigor == 1.0 and sowings[236][1].vigor == 0.0
}
