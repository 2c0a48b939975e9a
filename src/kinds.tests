import ./samples

test "a kind is named after its first primer, whichever side its copies are on" {
  kinds = Kinds(samples.pairs([("AC", "GT"), ("GT", "GT"), ("ACG", "AC")]))
  expect kinds.of_primer == [0, 1, 1, 1, 4, 0]
  expect kinds.copies(2) == [1, 2, 3]
  expect kinds.copies(4) == [4]
}
