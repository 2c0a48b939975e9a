// The sequences that the primers are meant to bind, from a FASTA file.
import ./dna { Base }
import ./input { Mistake }

pub data Target { name: Text, bases: List<Base> }

pub fn read(text: Str) -> List<Target> {
  var targets = List<Target>(), names = Set<Text>()
  for index, untrimmed in text.trim_prefix("\u{feff}").lines() {
    line = index + 1
    written = untrimmed.trim()
    if written.is_empty() { continue }

    if written.strip_prefix(">") is some(header) {
      name = header.words().first() else fail Mistake { line, message: "the target has no name" }
      if names.has(name) {
        fail Mistake { line, message: "two targets are called {name}" }
      }

      names.add(name)
      targets.push(Target { name, bases: [] })
    } else {
      edit target = targets.last()
        else fail Mistake { line, message: "expected a header such as >name" }
      bases = input.sequence(written, "the target {target.name}", line, offset: target.bases.size)
      target.bases.append(bases)
    }
  }

  targets
}
