// The sequences that the primers are meant to bind, from a FASTA file.
import ./dna { Base }
import ./input { Mistake }

pub data Target { name: Text, bases: List<Base> }

spec fn is_header(line: Str) -> Bool { line.trim().starts_with(">") }

// The letters under each header, joined across their lines.
spec fn sequences(lines: [Str]) -> [[u8]] {
  line = lines.last() else return []
  earlier = sequences(lines[..lines.size - 1])
  if is_header(line) { return earlier + [[]] }
  letters = earlier.last() else return []
  earlier.with_item_at(earlier.size - 1, letters + line.trim())
}

spec fn are_read_from(targets: [Target], lines: [Str]) -> Bool {
  targets.size == sequences(lines).size
    and every at, target in targets { dna.spells(sequences(lines)[at], target.bases) }
}

// No line of a sequence has an unknown letter.
spec fn are_clean(lines: [Str]) -> Bool {
  every line in lines { is_header(line) or input.first_unknown(line.trim()) is none }
}

pub fn read(text: Str) -> List<Target> { read_lines(text.trim_prefix("\u{feff}").lines()) }

fn read_lines(lines: [Str]) -> List<Target> {
  claim if succeeds { are_clean(lines) and are_read_from(result, lines) }

  // No unknown letter comes before the line that's reported. If that line is part of a sequence, it
  // has one, and its position counts from the start of the whole sequence.
  claim if fails Mistake(mistake) {
    mistake.line is some(line)
      and 1 <= line <= lines.size
      and are_clean(lines[..line - 1])
      and if not is_header(lines[line - 1]) and sequences(lines[..line]).last() is some(letters) {
        input.first_unknown(letters) is some(position) and mistake.points_to(line, position)
      }
  }

  var targets = List<Target>(), names = Set<Text>()
  for index, untrimmed in lines {
    invariant are_clean(lines[..index]) and are_read_from(targets, lines[..index])

    line = index + 1
    written = untrimmed.trim()
    if written.is_empty() { continue }

    if written.strip_prefix(">") is some(header) {
      // Whatever follows a bare CR would be lost as part of the header.
      if untrimmed.trim_end().has('\r') {
        fail Mistake { line, message: "a CR isn't followed by an LF" }
      }

      name = header.words().first() else fail Mistake { line, message: "the target has no name" }
      if names.has(name) {
        fail Mistake { line, message: "two targets are called {name}" }
      }

      names.add(name)
      targets.push(Target { name, bases: [] })
    } else {
      edit target = targets.last()
        else fail Mistake { line, message: "expected a header such as >name" }
      bases = input.sequence(written, "the target {target.name}", line, offset: target.bases.size)
      target.bases.append(bases)
    }
  }

  targets
}
