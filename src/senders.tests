import ./tests/reading { few_words, seen }

test "an innocent word doesn't carry over to the next line" {
  expect seen(few_words(), "cl\nass") == "cl\n***"
}

test "innocent words can't spell out a blocked one" {
  lists = few_words()
  expect seen(lists, "dum\nbass\nbass") == "dum\n****\nbass"
  expect seen(lists, "dum bass\ndumb bass") == "*** bass\n**** ****"
}
