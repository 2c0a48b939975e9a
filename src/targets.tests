import random
import ./samples { random_strand, strand }

test "a target's name is its header's first word, and its lines are joined" {
  expect read("\u{feff}>one a gene\r\nACG \r\n\r\nttt\r\n>two\nGG") == [
    Target { name: "one", bases: strand("ACGTTT") },
    Target { name: "two", bases: strand("GG") },
  ]
}

fn mistake_in(text: Str) -> Text {
  _ = read(text) catch e { return "{e}" }
  "nothing"
}

test mistake_in {
  ">a\nAC\n>b\nACGT\nACNT" => "line 5: the target b has the unknown letter 'N' at position 7"
  ">a\nAC GT"              => "line 2: the target a has the unknown letter ' ' at position 3"
  ">a\nAC\u{410}"          => "line 2: the target a has the unknown letter U+0410 at position 3"
  "ACGT"                   => "line 1: expected a header such as >name"
  "> \nACGT"               => "line 1: the target has no name"
  ">a\nAC\n>a\nGT"         => "line 3: two targets are called a"
  ">a\nAC\n>b\rGT\nAC"     => "line 3: a CR isn't followed by an LF"
  ">\rACGT"                => "line 1: a CR isn't followed by an LF"
  "\r>a\nACGT"             => "line 1: a CR isn't followed by an LF"
  ">a\nAC\rGT"             => "line 2: the target a has the unknown letter U+000D at position 3"
  ">a\r\r\nAC\n>b\r"       => "nothing"
}

test "an unknown letter's line and position are right however the file is wrapped" (seed: u32) {
  var rng = random.new(seed)
  (letter, shown) = each(("N", "'N'"), ("-", "'-'"), ("é", "U+00E9"), ("\u{1f9ec}", "U+1F9EC"))
  ending = each("\n", "\r\n", " \n\n")
  (width, position) = (rng.between(1, 70), rng.between(1, 200))
  var text = ">first{ending}acgt{ending}>second{ending}", line = 0
  for at, base in random_strand(edit rng, 200) {
    if at + 1 == position { line = text.count("\n") + 1 }
    text.add(if at + 1 == position { letter } else if at == 199 { "X" } else { dna.text([base]) })
    if (at + 1) % width == 0 { text.add(ending) }
  }

  expect mistake_in(text)
    == "line {line}: the target second has the unknown letter {shown} at position {position}"
}

test "however its lines end, a file is read whole or refused at its first bare CR" (seed: u32) {
  var rng = random.new(seed)

  // each with the mistake for a CR after it
  var written = List<Target>(), lines = List<(Text, Text)>()
  for name in ["a", "b", "c"] {
    lines.push((">{name}{["", " a gene"][rng.below(2)]}", "a CR isn't followed by an LF"))
    var bases = List<Base>()
    for _ in 0..rng.below(3) {
      piece = random_strand(edit rng, 4)
      bases += piece
      unknown = "the target {name} has the unknown letter U+000D at position {bases.size + 1}"
      lines.push((dna.text(piece), unknown))
    }

    written.push(Target { name, bases })
  }

  var text = "", mistakes = List<Text>()
  for at, (line, mistake) in lines {
    ending = ["\n", "\n", "\r\n", "\r\r\n", "\r \n", "\r"][rng.below(6)]
    text.add(line + ending)
    if ending == "\r" and at + 1 < lines.size { mistakes.push("line {at + 1}: {mistake}") }
  }

  if mistakes.first() is some(first) {
    expect mistake_in(text) == first
  } else {
    expect read(text) == written
  }
}
