// What the readers of the user's files share.
import ./dna { Base }

// A fault in one of the user's files. `line` is none if it's about the whole file.
pub data Mistake { line: Int?, message: Text }

Mistake is Shown {
  fn text(self) -> Text {
    if @line is some(line) { "line {line}: {@message}" } else { @message }
  }
}

// The position of a sequence's first unknown letter, counting from 1.
pub spec fn first_unknown(written: [u8]) -> Int? {
  (try written.find_where(letter => not dna.is_known(letter))) + 1
}

// The user is told this line and this position.
pub spec fn Mistake.points_to(self, line: Int, position: Int) -> Bool {
  @line == line and @message.ends_with(" at position ".bytes + signed_decimal(position))
}

// Reads a piece of the sequence that's called `name`, which has `offset` bases before this piece.
pub fn sequence(written: Str, name: Str, line: Int, offset: Int = 0) -> List<Base> {
  claim if first_unknown(written) is some(position) {
    fails Mistake(mistake) and mistake.points_to(line, offset + position)
  } else {
    succeeds and dna.spells(written, result)
  }

  dna.read(written) catch unknown {
    // The letters before it are ASCII, so it begins a character.
    letter = written[unknown.position - 1..].char_list()[0]
    shown = if letter is ' '..='~' { "'{letter}'" } else { "U+{Int(letter).hex(4).upper_ascii()}" }
    position = offset + unknown.position
    fail Mistake { line, message: "{name} has the unknown letter {shown} at position {position}" }
  }
}
