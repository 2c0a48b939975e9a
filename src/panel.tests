import random
import ./energies { Celsius }
import ./match_model { contradiction, match_count, other_strand }
import ./samples { energies_at, pairs_header, pairs_header_with_ends, random_strand }

const fasta = ">other\nACGT\n>gene\nTTACCAGTCGATGCAAAAAAGGCTATCCGTAGTT"

fn pairs_in(text: Str, target_list: [Target], energy_table: Energies) -> List<Pair> {
  read(text, target_list, energy_table, tubes: 1, keep: false).pairs
}

fn read_rows(rows: Str) -> List<Pair> {
  pairs_in("{pairs_header_with_ends}\n{rows}", targets.read(fasta), energies_at(37.0))
}

fn read_one(primers: Str, target: Str, temperature: Celsius) -> Pair {
  pairs_in(
    "{pairs_header}\na,t,{primers},1,1,1",
    targets.read(">t\n{target}"),
    energies_at(temperature),
  )[0]
}

fn Pair.sites(self) -> Text { @primers.map(primer => dna.text(primer.site)).join(" ") }

test "a pair's stretch and sites are found from its primers" {
  pair = read_rows("a,gene,accagtcgat,CTACGGATAG,200,100,0.5,,")[0]
  expect pair.stretch == Stretch { target: 1, start: 3, end: 32 }
  expect pair.sites() == "ATCGACTGGT CTATCCGTAG"
  expect pair.primers.map(primer => primer.concentration) == [2e-7, 1e-7]
  expect pair.target_concentration == 5e-10
}

test "the forward primer may be on the other strand" {
  pair = read_rows("a,gene,CTACGGATAG,ACCAGTCGAT,1,1,1,{each(",", "3,32")}")[0]
  expect pair.stretch == Stretch { target: 1, start: 3, end: 32 }
  expect pair.sites() == "CTATCCGTAG ATCGACTGGT"
}

test "a primer keeps the end where it was found, even if it would bind the other as strongly" {
  // At this temperature, no alignment is stronger than a single G·C pair.
  expect read_one("ATTGAT,AATCTT", "AATCTTGGATCAAT", 100.0).sites() == "ATCAAT AAGATT"
}

test "with a start and an end, a primer may have a tail or a mismatch" {
  pair = read_rows("a,gene,GGGGACCAGTCGAT,CTACGGGTAG,1,1,1,3,32")[0]
  expect pair.sites() == "TTGCATCGACTGGT CTATCCGTAG"
}

test "if both ways round bind equally, the forward primer goes at the start" {
  // Both totals have the same terms, but they're added in different orders.
  target = targets.read(">t\nGTACTTTCATATAAGTCCATATGATAGTAC")
  pair = pairs_in(
    "{pairs_header_with_ends}\na,t,GTACTATCATAT,GTACTATCATA,1,1,1,1,30",
    target,
    energies_at(36.0),
  )[0]
  expect pair.sites() == "ATATGAAAGTAC TATGATAGTAC"
}

fn mistake_in(rows: Str) -> Text {
  _ = read_rows(rows) catch e { return "{e}" }
  "nothing"
}

test "each mistake is reported with its line" {
  bad_ends = "start and end have to be whole numbers from 1 to 34, in order"
  (row, message) = each(
    ("a,gene,ACCAGT,CTACGG,1,1,1,,", "two pairs are called a"),
    (",gene,ACCAGT,CTACGG,1,1,1,,", "the pair has no name"),
    ("b,gone,ACCAGT,CTACGG,1,1,1,,", "there's no target called \"gone\""),
    ("b,gene,ACCAGT,CTAYGG,1,1,1,,", "b/R has the unknown letter 'Y' at position 4"),
    ("b,gene,,CTACGG,1,1,1,3,32", "b/F has no sequence"),
    (
      "b,gene,ACCAGT,CTACGG,1,0,1,,",
      "reverse_nm has to be a number from 1e-12 to 1000000000, not \"0\"",
    ),
    ("b,gene,ACCAGT,CCGTAG,1,1,1,,", match_model.not_facing),
    (
      "b,gene,ACCAGT,AAAAA,1,1,1,,",
      "{match_model.not_facing}. b/R is in its target at both 15 and 16",
    ),
    (
      "b,gene,ACCAGT,TTTTT,1,1,1,,",
      "b/R is in its target at both 15 and 16. Correct the pair, or give its start and end",
    ),
    ("b,gene,ACCAGT,CTACGG,1,1,1,3,", bad_ends),
    ("b,gene,ACCAGT,CTACGG,1,1,1,0,32", bad_ends),
    ("b,gene,ACCAGT,CTACGG,1,1,1,3,35", bad_ends),
    ("b,gene,ACCAGT,CTACGG,1,1,1,32,3", bad_ends),
  )
  expect mistake_in("a,gene,ACCAGT,CTACGG,1,1,1,,\n{row}") == "line 3: {message}"
}

expect mistake_in("") == "there are no pairs"

const sound = "gene,ACCAGT,CTACGG,1,1,1"

fn read_tubes(rows: Str, tubes: Int, keep: Bool = true) -> List<Int>? {
  read(
    "{pairs_header},Tube\n{rows}",
    targets.read(fasta),
    energies_at(37.0),
    tubes,
    keep,
  ).given_tubes
}

test "a tube is a whole number from 1 to the last" {
  expect read_tubes("a,{sound},12\nb,{sound}, 1 \nc,{sound},03\nd,{sound},+3", 12) == [12, 1, 3, 3]
}

test "any other tube is a mistake, unless the column is ignored" {
  cell = each("", "0", "-1", "13", "1.5", "3.0", "1e1", "1 2", "left", "99999999999999999999")
  rows = "a,{sound},1\nb,{sound},{cell}"
  expect read_tubes(rows, 12) fails Mistake(mistake)
    and "{mistake}" == "line 3: tube has to be a whole number from 1 to 12, not \"{cell}\""
  expect read_tubes(rows, 12, keep: false) is none
}

test "a row's tube is checked after the rest of that row, and before the next row" {
  (rows, opening) = each(
    ("a,gene,ACCAGT,CTAYGG,1,1,1,0", "line 2: a/R has the unknown letter"),
    ("a,gene,ACCAGT,CTACGG,1,1,0,0", "line 2: target_nm has to be"),
    ("a,{sound},1\na,{sound},0", "line 3: two pairs are called a"),
    ("a,{sound},0\n,{sound},1", "line 2: tube has to be"),
  )
  expect read_tubes(rows, 2) fails Mistake(mistake) and "{mistake}".starts_with(opening)
}

// Two primers cut from the ends of a stretch of a drawn target, which may be its very ends.
test "a stretch is found to the base, and each primer's site is its complement" (
  seed: u32,
  temperature: Celsius,
  is_forward_first: Bool,
) {
  var rng = random.new(seed)
  (before, first, last) = (rng.below(3), rng.between(4, 20), rng.between(4, 20))
  (size, after) = (max(first, last) + rng.below(30), rng.below(3))
  target = dna.text(random_strand(edit rng, before + size + after))
  copied = target[before..before + size]
  var primers: List<Text> = [copied[..first], other_strand(copied[size - last..])]
  if not is_forward_first { primers.reverse() }

  if primers.first_where(primer => match_count(primer, target) > 1) is some(unclear) {
    is_in_one_place = unclear == other_strand(unclear) and match_count(unclear, target) == 2
    reason = if is_in_one_place { "matches both strands at" } else { "is in its target at both" }
    expect read_one(primers.join(","), target, temperature) fails Mistake(mistake)
      and mistake.message.contains(reason)
    return
  }

  pair = read_one(primers.join(","), target, temperature)
  expect pair.stretch == Stretch { target: 0, start: before + 1, end: before + size }
  expect pair.sites() == primers.map(primer => other_strand(primer)).join(" ")
}

// The primers are so short that they match anywhere from never to many times, often with a tie.
test "given ends are refused exactly when a primer contradicts them" (seed: u32) {
  var rng = random.new(seed)
  target = dna.text(random_strand(edit rng, rng.between(1, 14)))
  forward = dna.text(random_strand(edit rng, rng.between(1, 3)))
  backward = dna.text(random_strand(edit rng, rng.between(1, 3)))
  (target_list, energy_table) = (targets.read(">t\n{target}"), energies_at(37.0))
  for start in 1..=target.size {
    for end in start..=target.size {
      text = "{pairs_header_with_ends}\na,t,{forward},{backward},1,1,1,{start},{end}"
      reason = contradiction("a/F", forward, target, start, end)
        else contradiction("a/R", backward, target, start, end)
      if reason is some(detail) {
        message = match_model.refusal(detail, forward, backward, target)
        expect pairs_in(text, target_list, energy_table) fails Mistake(mistake)
          and mistake == Mistake { line: 2, message }
      } else {
        expect pairs_in(text, target_list, energy_table)[0].stretch
          == Stretch { target: 0, start, end }
      }
    }
  }
}

test "a refusal only advises ends that would work, and says if the primers don't face" (seed: u32) {
  var rng = random.new(seed)
  target = dna.text(random_strand(edit rng, rng.between(1, 14)))
  forward = dna.text(random_strand(edit rng, rng.between(1, 3)))
  backward = dna.text(random_strand(edit rng, rng.between(1, 3)))
  (target_list, energy_table) = (targets.read(">t\n{target}"), energies_at(37.0))
  var choices: List<Text> = [","]
  for start in 1..=target.size {
    for end in start..=target.size { choices.push("{start},{end}") }
  }

  refusals = choices.filter_map(ends => {
    text = "{pairs_header_with_ends}\na,t,{forward},{backward},1,1,1,{ends}"
    _ = pairs_in(text, target_list, energy_table) catch mistake { return some(mistake.message) }
    none
  })

  for message in refusals {
    if message.contains("give its start and end") { expect refusals.size < choices.size }
    expect message.starts_with(match_model.not_facing)
      == match_model.never_face(forward, backward, target)
  }
}
