expect read("ACGTacgt") == [0, 1, 2, 3, 0, 1, 2, 3]
expect read("NACG") fails UnknownLetter { position: 1 }
expect read("ACGU") fails UnknownLetter { position: 4 }
expect read("AC GTX") fails UnknownLetter { position: 3 }
expect read("ACéG") fails UnknownLetter { position: 3 }

expect reverse_complement(read("AACG")) == read("CGTT")

test "the other strand's other strand is the first" (strand: List<Base>) {
  expect reverse_complement(reverse_complement(strand)) == strand
}

test "what's written reads back" (strand: List<Base>) { expect read(text(strand)) == strand }
