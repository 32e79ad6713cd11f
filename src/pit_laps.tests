import ./helpers { flaws_of, four_laps }

test "the laps into, inside and out of the pits are pit laps" {
  expect flaws_of(four_laps([(12_000, :pit_in), (18_000, :pit_out)])) == [none, :pits, none, none]
  expect flaws_of(four_laps([(9000, :pit_in), (21_000, :pit_out)])) == [:pits, :pits, :pits, none]
  expect flaws_of(four_laps([(10_000, :pit_in), (11_000, :pit_out)])) == [:pits, :pits, none, none]
}

test "a pit line that was missed hides no pit lap" {
  expect flaws_of(four_laps([(11_000, :pit_out)])) == [:pits, :pits, none, none]
  expect flaws_of(four_laps([(29_000, :pit_in)])) == [none, none, :pits, :pits]
}
