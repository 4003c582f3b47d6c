test "a later preference overrides an earlier one, just where they overlap" {
  var choices = Choices.empty()
  choices.prefer(0, [Range.between(1, 3), Range.between(5, 6)], spread: 0)
  choices.prefer(1, [Range.between(3, 5)], spread: 0)
  choices.prefer(2, [Range.between(0, 2)], spread: 4)
  expect [0, 1, 2, 3, 4, 5, 6, 7].map(level => choices.choice_at(level, 0) else -1)
    == [-1, 0, 0, 1, 1, 1, 0, -1]
  expect [2, 3].map(level => choices.choice_at(level, 4) else -1) == [2, -1]
}
