// The user's pairs of primers, each with the stretch that it copies and the sites that it binds.
import ./alignment
import ./csv_file { Row }
import ./dna { Base }
import ./energies { Energies }
import ./input { Mistake }
import ./locate
import ./misplaced { Misplaced }
import ./numbering { pair_of, side_of }
import ./stretch { Stretch }
import ./targets { Target }

// From less than one molecule in a milliliter, up to 1 mol/L.
const min_nanomolar = 1e-12
const max_nanomolar = 1e9

// Energies that are this close, in kcal/mol, differ only by rounding.
const energy_tie = 1e-9

// `site` is the piece of the target that the primer is meant to bind. Concentrations are in mol/L.
pub data Primer { name: Text, bases: List<Base>, concentration: F64, site: List<Base> }

pub data Pair {
  name: Text,
  stretch: Stretch,
  target_concentration: F64,
  primers: [Primer; 2],  // forward, and then reverse
}

pub fn numbered_primer(pairs: [Pair], primer: Int) -> read Primer {
  pairs[pair_of(primer)].primers[side_of(primer)]
}

// The pair is the one that this row describes.
spec fn is_read_from(pair: Pair, row: Row, targets: [Target]) -> Bool {
  Stretch { target, start, end } = pair.stretch
  [forward, backward] = pair.primers
  if target >= targets.size or start < 1 or end > targets[target].bases.size { return false }

  copied = targets[target].bases[start - 1..end]
  pair.name == row.cell("pair")
    and targets[target].name == row.cell("target")
    and dna.spells(row.cell("forward"), forward.bases)
    and dna.spells(row.cell("reverse"), backward.bases)
    and (has_sites(forward, backward, copied) or has_sites(backward, forward, copied))
    and locate.allows(forward.bases, targets[target].bases, start, end)
    and locate.allows(backward.bases, targets[target].bases, start, end)
    and if row.cell("start").is_empty() and row.cell("end").is_empty() {
      (bounds(forward.bases, backward.bases, copied)
          or bounds(backward.bases, forward.bases, copied))
        and matches_once(forward.bases, targets[target].bases)
        and matches_once(backward.bases, targets[target].bases)
        and every primer in pair.primers { dna.is_duplex(primer.bases, primer.site) }
    } else {
      row.cell("start").to_int() == start and row.cell("end").to_int() == end
    }
}

spec fn matches_once(primer: [Base], target: [Base]) -> Bool {
  any place: locate.Place { locate.is_only_at(primer, target, place) }
}

// The stretch begins with one primer, and ends with the bases that pair with the other.
spec fn bounds(first: [Base], last: [Base], copied: [Base]) -> Bool {
  first.is_prefix_of(copied)
    and last.size <= copied.size
    and dna.is_duplex(last, copied[copied.size - last.size..])
}

// One site is at each end of the stretch, on opposite strands. Each is as long as its primer, or
// else is the whole stretch.
spec fn has_sites(first: Primer, last: Primer, copied: [Base]) -> Bool {
  dna.is_duplex(copied[..min(first.bases.size, copied.size)], first.site)
    and last.site == copied[max(copied.size - last.bases.size, 0)..]
}

// `given_tubes` has the user's own number for each pair's tube, if their tubes are to be kept.
pub data Panel { pairs: List<Pair>, given_tubes: List<Int>? }

// To `keep` the tubes, each row has to give its own, from 1 to `tubes`. Otherwise that column is
// ignored.
pub fn read(text: Str, targets: [Target], energies: Energies, tubes: Int, keep: Bool) -> Panel {
  var columns: List<Str> = [
    "pair", "target", "forward", "reverse", "forward_nm", "reverse_nm", "target_nm",
  ]
  if keep { columns.push("tube") }
  rows =
    csv_file.rows(text, columns, optional: ["start", "end"], row => looks_like_a_pair(row, targets))
  read_pairs(rows, targets, energies, tubes, keep)
}

fn looks_like_a_pair(row: Row, targets: [Target]) -> Bool {
  row.cell("target_nm").to_float() is not none
    and targets.any(each => each.name == row.cell("target"))
}

fn read_pairs(rows: [Row], targets: [Target], energies: Energies, tubes: Int, keep: Bool) -> Panel {
  claim if succeeds {
    result.pairs.size == rows.size
      and every at, pair in result.pairs { is_read_from(pair, rows[at], targets) }
  }

  claim if succeeds { (result.given_tubes is not none) == keep }
  claim if succeeds and result.given_tubes is some(given) {
    given.size == rows.size and every at, tube in given {
      rows[at].cell("tube").to_int() == tube and 1 <= tube <= tubes
    }
  }

  var pairs = List<Pair>(), given = List<Int>(), names = Set<Text>()
  for row in rows {
    name = row.cell("pair")
    if name.is_empty() { fail row.mistake("the pair has no name") }
    if names.has(name) { fail row.mistake("two pairs are called {name}") }
    names.add(name)
    pairs.push(read_pair(row, targets, energies))
    if keep { given.push(read_tube(row, tubes)) }
  }

  if pairs.is_empty() { fail Mistake { line: none, message: "there are no pairs" } }
  Panel { pairs, given_tubes: if keep { given } else { none } }
}

fn read_tube(row: Row, last: Int) -> Int {
  claim if row.cell("tube").to_int() is some(tube) and 1 <= tube <= last {
    succeeds and result == tube
  } else {
    fails Mistake(mistake) and mistake.line == row.line
  }

  if row.cell("tube").to_int() is some(tube) and 1 <= tube <= last { return tube }
  fail row.mistake("tube has to be a whole number from 1 to {last}, not \"{row.cell("tube")}\"")
}

fn read_pair(row: Row, targets: [Target], energies: Energies) -> Pair {
  claim if succeeds { is_read_from(result, row, targets) }

  name = row.cell("pair")
  var primers = [read_primer(row, "forward", "{name}/F"), read_primer(row, "reverse", "{name}/R")]
  target_name = row.cell("target")
  target = targets.find_where(each => each.name == target_name)
    else fail row.mistake("there's no target called \"{target_name}\"")
  bases = targets[target].bases

  Span { start, end, is_forward_first } = {
    given_span(row, primers, bases, energies) else found_span(primers, bases)
  } catch Misplaced(fault) {
    fail row.mistake(fault.message(primers[0].bases, primers[1].bases, bases))
  }

  copied = bases[start - 1..end]
  primers[0].site = site(primers[0], copied, is_at_start: is_forward_first)
  primers[1].site = site(primers[1], copied, is_at_start: not is_forward_first)
  Pair {
    name,
    stretch: Stretch { target, start, end },
    target_concentration: concentration(row, "target_nm"),
    primers,
  }
}

fn read_primer(row: Row, column: Str, name: Str) -> Primer {
  claim if succeeds { dna.spells(row.cell(column), result.bases) }
  claim if input.first_unknown(row.cell(column)) is some(position) {
    fails Mistake(mistake) and mistake.points_to(row.line, position)
  }

  bases = input.sequence(row.cell(column), name, row.line)
  if bases.is_empty() { fail row.mistake("{name} has no sequence") }
  Primer { name, bases, concentration: concentration(row, "{column}_nm"), site: [] }
}

fn concentration(row: Row, column: Str) -> F64 {
  row.number(column, min_nanomolar, max_nanomolar) / 1e9
}

// Where a pair lies on its target. One primer binds at each end, and a gene may be on either
// strand.
type Span { start: Size, end: Size, is_forward_first: Bool }

// These primers needn't match the target, so they go whichever way round binds more strongly.
fn given_span(row: Row, primers: [Primer; 2], target: [Base], energies: Energies) -> Span? {
  claim if succeeds {
    if result is some(span) {
      row.cell("start").to_int() == span.start
        and row.cell("end").to_int() == span.end
        and 1 <= span.start <= span.end <= target.size
    } else {
      row.cell("start").is_empty() and row.cell("end").is_empty()
    }
  }

  // Ends on the target are accepted exactly when neither primer contradicts them.
  claim if row.cell("start").to_int() is some(start)
      and row.cell("end").to_int() is some(end)
      and 1 <= start <= end <= target.size {
    succeeds == every primer in primers { locate.allows(primer.bases, target, start, end) }
  }

  if row.cell("start").is_empty() and row.cell("end").is_empty() { return none }

  if row.cell("start").to_int() is some(start)
      and row.cell("end").to_int() is some(end)
      and 1 <= start <= end <= target.size {
    for primer in primers {
      if locate.misfit(primer.bases, target, start, end) is some(place) {
        fail Misplaced.misfit(primer.name, place, start, end)
      }
    }

    copied = target[start - 1..end]
    is_forward_first = total_energy(primers[0], primers[1], copied, energies)
      <= total_energy(primers[1], primers[0], copied, energies) + energy_tie
    return Span { start, end, is_forward_first }
  }

  fail row.mistake("start and end have to be whole numbers from 1 to {target.size}, in order")
}

fn found_span(primers: [Primer; 2], target: [Base]) -> Span {
  claim if succeeds {
    1 <= result.start <= result.end <= target.size
      and matches_once(primers[0].bases, target)
      and matches_once(primers[1].bases, target)
      and if result.is_forward_first {
        bounds(primers[0].bases, primers[1].bases, target[result.start - 1..result.end])
      } else {
        bounds(primers[1].bases, primers[0].bases, target[result.start - 1..result.end])
      }
  }

  (forward, backward) = (
    locate.place(primers[0].name, primers[0].bases, target),
    locate.place(primers[1].name, primers[1].bases, target),
  ) catch reason {
    fail Misplaced.unplaced(reason)
  }

  (start, end) = locate.between(forward, backward) else fail Misplaced.not_facing
  Span { start, end, is_forward_first: forward.points_right }
}

fn total_energy(first: Primer, last: Primer, copied: [Base], energies: Energies) -> F64 {
  alignment.strongest(first.bases, site(first, copied, is_at_start: true), energies)
    + alignment.strongest(last.bases, site(last, copied, is_at_start: false), energies)
}

// As many bases as the primer has, from the strand that it would bind at that end of the stretch.
fn site(primer: Primer, copied: [Base], is_at_start: Bool) -> List<Base> {
  if is_at_start {
    dna.reverse_complement(copied.first_items(primer.bases.size))
  } else {
    copy copied.last_items(primer.bases.size)
  }
}
