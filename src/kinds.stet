// Which primers have the same sequence. Those are of one kind, and in a tube they act as one.
import ./dna { Base }
import ./panel { Pair, numbered_primer }

// A kind has the number of its first primer in the panel.
pub type Kinds {
  pub readonly sequences: List<List<Base>>,  // of each primer
  pub readonly of_primer: List<Size>,
  primers: List<List<Size>>,  // of each kind, in order
}
  claim @of_primer.size == @sequences.size and @primers.size == @sequences.size
  claim are_kinds(@of_primer, @sequences)
  claim are_lists_of(@primers, @of_primer)

// Two primers are of one kind exactly when they have the same sequence.
spec fn are_kinds(kinds: [Size], sequences: [List<Base>]) -> Bool {
  kinds.size <= sequences.size and every one, kind in kinds {
    kind <= one and every other in 0..kinds.size {
      (kinds[other] == kind) == (sequences[other] == sequences[one])
    }
  }
}

spec fn are_lists_of(lists: [List<Size>], kinds: [Size]) -> Bool {
  every kind, listed in lists {
    every primer: Size {
      listed.has(primer) == (primer < kinds.size and kinds[primer] == kind)
    }
  }
}

pub spec fn are_sequences_of(sequences: [List<Base>], pairs: [Pair]) -> Bool {
  sequences.size == 2 * pairs.size
    and every at, bases in sequences { bases == pairs[at / 2].primers[at % 2].bases }
}

pub fn Kinds.new(pairs: [Pair]) -> Kinds {
  claim are_sequences_of(result.sequences, pairs)

  sequences = List.filled_by(2 * pairs.size, primer => numbered_primer(pairs, primer).bases)
  var first_with = Map<List<Base>, Size>(), of_primer = List<Size>()
  var primers = List.filled(sequences.size, List<Size>())
  for primer, bases in sequences {
    invariant of_primer.size == primer and primers.size == sequences.size
    invariant every done, kind in of_primer { first_with.get(sequences[done]) == kind }
    invariant every key, kind in first_with { kind < primer and sequences[kind] == key }

    kind = first_with.get_or_insert(bases, primer)
    of_primer.push(kind)
    primers[kind].push(primer)
  }

  Kinds { sequences, of_primer, primers }
}

// The primers with the same sequence as this one, including itself.
pub fn Kinds.copies(self, primer: Int) -> [Size] {
  claim every each: Size {
    result.has(each) == (each < @sequences.size and @sequences[each] == @sequences[primer])
  }

  @primers[@of_primer[primer]]
}
