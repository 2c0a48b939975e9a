import ./samples { strand }

test "a target's name is its header's first word, and its lines are joined" {
  expect read("\u{feff}>one a gene\r\nACG \r\n\r\nttt\r\n>two\nGG") == [
    Target { name: "one", bases: strand("ACGTTT") },
    Target { name: "two", bases: strand("GG") },
  ]
}

fn mistake_in(text: Str) -> Text {
  _ = read(text) catch e { return "{e}" }
  "nothing"
}

test mistake_in {
  ">a\nAC\n>b\nACGT\nACNT" => "line 5: the target b has the unknown letter 'N' at position 7"
  ">a\nAC GT"              => "line 2: the target a has the unknown letter ' ' at position 3"
  ">a\nAC\u{410}"          => "line 2: the target a has the unknown letter U+0410 at position 3"
  "ACGT"                   => "line 1: expected a header such as >name"
  "> \nACGT"               => "line 1: the target has no name"
  ">a\nAC\n>a\nGT"         => "line 3: two targets are called a"
}
