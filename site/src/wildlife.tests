import ./round { round_on }

test "something lives at every scale of a hole" {
  creatures = populate(round_on(each(1, 2)).course)
  for stage in 0..8 { expect creatures.any(creature => creature.stage == stage) }
}
