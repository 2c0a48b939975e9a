// Tests of the whole command, by subject. dimer_reports.tests and kept_reports.tests have more.
import server/scenarios { CommandResult, run_command, start_command, write_file }
import ./command { inputs, refused, run_at_60, with_files }
import ./match_model
import ./model
import ./samples { pairs_header, pairs_header_with_ends }

const pairs_file: [u8] = embed "../example/pairs.csv"
const targets_file: [u8] = embed "../example/targets.fasta"
const expected_report: [u8] = embed "../example/report.txt"

const example = "{inputs} --temperature 62 --tubes 2"

const gene_g = "CAGAGCAGACAACTAAGTGCTATCAACTAGGCGAAAGCCGCCTGAGGTGCTACTACAGTGTCGGGCTTCGAGGTTCCGAC"
  + "AAATAACTACGTTTCCCTTAAAACGCACCGTGGGGATTTTCCAGAAAACAAAACATGACCCATTCCAACCTAATGAGAGT"
  + "TGCCATGTCATTTTTGAGCAACCGTCTTTCAAAAGTTCGTAGTTTCATCTTCCTGAAATTATTGCGAATGGTCTTACCAG"
  + "CCATCCGTCTGGGACAATACGGCGGTAGACTGGTTCGGGGCGCTGTTCGTTAACAAAGTTAGGATTATCCTTACGCACGA"

// On gene_g, these two bound 11-150, and b's primers bound 149-300.
const a_forward = "AACTAAGTGCTATCAACTAGGC"
const a_reverse = "GGTTGGAATGGGTCATGTTTTG"
const pair_b = "b,g,CCTAATGAGAGTTGCCATGTCA,AACTTTGTTAACGAACAGCGCC,200,200,0.01,,"

const tail = "ACACTGACGACATGGTTCTACA"

fn with_example(scene: fn()) {
  with_files(pairs_file.utf8_lossy(), targets_file.utf8_lossy(), scene)
}

// The example's pairs, with more at the end of the header and of each of the six rows.
fn pairs_with(heading: Str, cells: [Str]) -> Text {
  var text = ""
  for at, line in pairs_file.utf8_lossy().lines() {
    text.add("{line},{if at == 0 { heading } else { cells[at - 1] }}\n")
  }

  text
}

fn pair_a(forward: Str, backward: Str, ends: Str) -> Text {
  "a,g,{forward},{backward},200,200,0.01,{ends}"
}

fn write_panel(target: Str, rows: [Text]) {
  write_file("targets.fasta", ">g\n{target}\n")
  write_file("pairs.csv", "{pairs_header_with_ends}\n{rows.join("\n")}\n")
}

// --- Reports ---

test "the example" with scenarios {
  with_example(() => {
    expect run_command(example) == CommandResult { stdout: expected_report.utf8_lossy() }
  })
}

test "the example's dimers, as README.md shows them" with scenarios {
  with_example(() => {
    expect run_command("{example} --dimers -2").stdout.cut_text("bound.\n\n").1 == """
      Dimers: 2 (2 without --dimers).

      tube 1: virus1/F extends on itself, ΔG -7.4, within a pair
      5' TACCTTACTATCGCGCGA
                   ||||||||
      3'           AGCGCGCTATCATTCCAT

      tube 1: geneB/F extends on itself, ΔG -2.9, within a pair
      5' TTCGGTTCCGTTCTGCAG
                     ||||||
      3'             GACGTCTTGCCTTGGCTT

      """
  })
}

test "the report shows competition for a site, and a primer that can't bind" with scenarios {
  with_example(() => {
    write_file("targets.fasta", ">a\nAAAAAAAAAATTTTTTTTTT\n")
    write_file("pairs.csv", "{pairs_header_with_ends}\nx,a,AAAAAAAAAA,CCCC,200,200,1,1,20\n")
    expect run_command("{inputs} --temperature 20 --tubes 1").stdout == """
      tube  primer  stretch     ΔG  bound  stuck  main competitor     ΔG  takes
         1  x/F     a:1-20   -10.3  90.9%   0.0%  the site of x/R   -2.0   0.0%
         1  x/R     a:1-20       -   0.0%   0.0%  x/F, on its site  -2.0   0.0%

      The weakest primer is x/R, with 0.0% bound.

      """
  })
}

test "a primer with no competitor, and one that's far too long" with scenarios {
  with_example(() => {
    write_file("targets.fasta", ">a\nAAAA{"G".repeat(400)}\n")
    write_file("pairs.csv", "{pairs_header_with_ends}\nx,a,AAAA,CCCC,200,200,1,1,404\n")
    expect run_command(example).stdout.lines()[1].ends_with("0.0%  none")

    write_file(
      "pairs.csv",
      "{pairs_header_with_ends}\nx,a,AAAA,{"C".repeat(400)},200,200,1,1,404\n",
    )
    expect run_command("{inputs} --temperature 20 --tubes 1") == refused(
      2,
      "x/R and the site of x/R bind too tightly to calculate. Are they short strands?",
    )
  })
}

test "a plentiful target that soaks up a shared primer is its main competitor" with scenarios {
  with_example(() => {
    gene = "GACCATCTGCGAAATGCTAAAAAAAAAAACGTGGGTAGACTCCATA"
    write_file("targets.fasta", ">rare\n{gene}\n>common\nTTCGGTTCCGTTCTGCAG{gene[18..]}\n")
    write_file(
      "pairs.csv",
      """
        {pairs_header}
        a,rare,GACCATCTGCGAAATGCT,TATGGAGTCTACCCACGT,200,200,0.01
        b,common,TTCGGTTCCGTTCTGCAG,TATGGAGTCTACCCACGT,200,200,4000
        """,
    )
    row = run_command("{inputs} --temperature 62 --tubes 1").stdout.lines()[2]
    expect row.words().list().join(" ")
      == "1 a/R rare:1-46 -12.5 10.0% 0.0% the site of b/R -12.5 99.8%"
  })
}

test "a shared primer, at unequal concentrations, is left half bound" with scenarios {
  pairs = """
    {pairs_header}
    a,rare,GACCATCTGCGAAATGCT,TATGGAGTCTACCCACGT,200,200,0.01
    b,common,TTCGGTTCCGTTCTGCAG,TATGGAGTCTACCCACGT,900,100,600
    """
  fasta = """
    >rare
    GTATTCCTAACGGAGCATAAGACCATCTGCGAAATGCTTTGTCGAACCTTGGTCCAAGATCGGGACTCGGTCTCCAGGTAAGACGGGCTC
    ATTCATAAACGTTACTAAGGGGTATAATCTTCTATTTGTGGGTGGGAACACTACGTGGGTAGACTCCATAATTACAGCAGTCTTGTGCGC
    >common
    CTAGGGGCGCCCCAATTCGGTTCCGTTCTGCAGGGTCAATCTTGTCGCGGCTGATGAATTTGAAGCAGTGGCCGGGAGTGTCTATTTGTG
    GGTGGGAACACTACGTGGGTAGACTCCATAATTACAGCAGTCTTGTGCGC
    """
  with_files(pairs, fasta, () => {
    expect run_at_60("--tubes 1") == CommandResult {
      stdout: """
        tube  primer  stretch           ΔG  bound  stuck  main competitor     ΔG  takes
           1  a/F     rare:21-160    -13.9  99.6%   0.0%  b/F               -1.3   0.0%
           1  a/R     rare:21-160    -13.2  49.7%   0.0%  the site of b/R  -13.2  99.3%
           1  b/F     common:16-120  -14.8  99.9%   0.0%  itself            -3.1   0.0%
           1  b/R     common:16-120  -13.2  99.3%   0.0%  the site of a/R  -13.2   0.0%

        The weakest primer is a/R, with 49.7% bound.

        """,
    }
  })
}

test "a table of just the required rows is enough" with scenarios {
  with_example(() => {
    write_file("energies.csv", samples.energies_text().lines()[..12].join("\n"))
    write_file(
      "pairs.csv",
      """
        {pairs_header}
        virus1,virus,TACCTTACTATCGCGCGA,CGAGCATTTCGCAGATGG,50,400,0.01
        geneA,geneA,GACCATCTGCGAAATGCT,TATGGAGTCTACCCACGT,200,200,0.01
        """,
    )
    expect run_command("{inputs} --temperature 62 --tubes 1") == CommandResult {
      stdout: """
        tube  primer    stretch          ΔG  bound  stuck  main competitor     ΔG  takes
           1  virus1/F  virus:11-170  -12.8  91.5%   0.2%  itself            -7.1   0.2%
           1  virus1/R  virus:11-170  -13.6  99.4%  42.6%  geneA/F          -11.3  42.6%
           1  geneA/F   geneA:21-160  -13.0  89.9%  85.2%  virus1/R         -11.3  85.2%
           1  geneA/R   geneA:21-160  -12.3  95.3%   0.0%  itself            -1.2   0.0%

        The weakest primer is geneA/F, with 89.9% bound.

        """,
    }
  })
}

test "two primers of 60 bases aren't too tight at 37 °C" with scenarios {
  forward = "AACTAAGTGCTATCAACTAGGCGAAAGCCGCCTGAGGTGCTACTACAGTGTCGGGCTTCG"
  backward = "AGACGGATGGCTGGTAAGACCATTCGCAATAATTTCAGGAAGATGAAACTACGAACTTTT"
  with_example(() => {
    write_panel(gene_g, [pair_a(forward, backward, ",")])
    expect run_command("{inputs} --temperature 37 --tubes 1") == CommandResult {
      stdout: """
        tube  primer  stretch      ΔG   bound  stuck  main competitor    ΔG  takes
           1  a/F     g:11-250  -83.3  100.0%  14.3%  itself           -8.5  14.3%
           1  a/R     g:11-250  -75.7  100.0%   0.1%  a/F              -5.0   0.1%

        The weakest primer is a/F, with 100.0% bound.

        """,
    }
  })
}

test "a reader that goes away ends the tool with 141" with scenarios {
  with_example(() => {
    process = start_command(example)
    process.close_output()
    expect process.wait_for_exit(1m) == 141
  })
}

// --- Options ---

test "a wrong option or a missing file" with scenarios {
  with_example(() => {
    for options in ["335 --tubes 2", "-1 --tubes 2", "nan --tubes 2", "60 --tubes 0", "60"] {
      expect run_command("{inputs} --temperature {options}").exit_code == 2
    }

    expect run_command(example.replace("pairs.csv", "x")) == refused(2, "x: no such file or folder")
  })
}

test "the limit for dimers has to be a number below 0" with scenarios {
  with_example(() => {
    for limit in ["0", "-0", "4", "nan", "-inf", "-1e999", "x", ""] {
      result = run_command("{example} --dimers={limit}")
      expect (result.exit_code, result.stdout) == (2, "") and result.stderr.contains("--dimers")
    }

    expect run_command("{example} --dimers -0.01").exit_code == 0
  })
}

test "the slack has to be from 0 to 100" with scenarios {
  with_example(() => {
    for points in ["-0.1", "100.1", "nan", "inf", "x", ""] {
      result = run_command("{example} --dimers -4 --slack={points}")
      expect (result.exit_code, result.stdout) == (2, "") and result.stderr.contains("--slack")
    }

    expect run_command("{example} --dimers -4 --slack {each(0, 100)}").exit_code == 0
  })
}

test "a refusal is the same with --dimers" with scenarios {
  with_example(() => {
    expect run_at_60("--tubes 1 --dimers -4") == run_at_60("--tubes 1")
    write_file("pairs.csv", concat([pairs_file, "new,virus,ACGT,GGNA,1,1,1\n"]))
    expect run_command("{example} --dimers -4") == run_command(example)
  })
}

// --- Overlaps ---

test "too few tubes are refused" with scenarios {
  with_example(() => {
    expect run_command("{inputs} --temperature 62 --tubes 1") == refused(
      1,
      "this needs at least 2 tubes, since these pairs all cover position 131 of virus: virus1, virus2",
    )
  })
}

test "one base in common takes a third tube, and the refusal says so" with scenarios {
  with_example(() => {
    unmatched = "geneA,ACGTACGT,ACGTACGT,1,1,1"  // so any ends are trusted
    two = "{pairs_header_with_ends}\na,{unmatched},1,90\nb,{unmatched},20,50\n"
    write_file("pairs.csv", two + "c,{unmatched},51,99\n")
    expect run_command(example).exit_code == 0

    write_file("pairs.csv", two + "c,{unmatched},50,99\n")
    expect run_command(example) == refused(
      1,
      "this needs at least 3 tubes, since these pairs all cover position 50 of geneA: a, b, c",
    )
    expect run_command("{inputs} --temperature 62 --tubes 3").exit_code == 0
  })
}

test "two pairs that overlap are named if they're kept in one tube" with scenarios {
  with_example(() => {
    write_file("pairs.csv", pairs_with("tube", ["2", "1", "1", "2", "2", "1"]))
    expect run_command("{example} --keep") == refused(
      1,
      "virus2 and virus3 can't share tube 1, since their stretches overlap: virus:131-290 and virus:251-410",
    )
  })
}

// --- Where the primers lie ---

test "a start or an end that a primer contradicts is refused" with scenarios {
  short_end = "a/R matches its target at 129-150, pointing left, but the stretch ends at 148"
  early_start = "a/F matches its target at 11-32, pointing right, but the stretch starts at 10"
  with_example(() => {
    write_panel(gene_g, [pair_a(a_forward, a_reverse, "11,148"), pair_b])
    expect run_at_60("--tubes 1") == refused(2, "pairs.csv: line 2: {short_end}")

    write_panel(gene_g, [pair_a(a_forward, a_reverse, "10,150")])
    expect run_at_60("--tubes 1") == refused(2, "pairs.csv: line 2: {early_start}")

    // The forward primer is checked first.
    write_panel(gene_g, [pair_b, pair_a(a_forward, a_reverse, "10,148")])
    expect run_at_60("--tubes 1") == refused(2, "pairs.csv: line 3: {early_start}")

    // A primer with a tail is trusted, but its partner is still checked.
    write_panel(gene_g, [pair_a(tail + a_forward, a_reverse, "11,148")])
    expect run_at_60("--tubes 1") == refused(2, "pairs.csv: line 2: {short_end}")

    // With the right ends, the overlap shows.
    write_panel(gene_g, [pair_a(a_forward, a_reverse, "11,150"), pair_b])
    expect run_at_60("--tubes 1").exit_code == 1
  })
}

test "of a primer's several matches, one has to fit, or else the nearest is named" with scenarios {
  target = gene_g[..100] + a_forward + gene_g[122..]
  with_example(() => {
    write_panel(target, [pair_a(a_forward, "GTATTGTCCCAGACGGATGGCT", "103,260")])
    expect run_at_60("--tubes 1") == refused(
      2,
      "pairs.csv: line 2: a/F matches its target at 101-122, pointing right, but the stretch starts at 103",
    )

    write_panel(target, [
      pair_a("ACGAACTTTTGAAAGACGGTTG", a_forward, "101,200"),
      "b,g,{tail}AGTTTCATCTTCCTGAAATTAT,GGATAATCCTAACTTTGTTAAC,200,200,0.01,201,310",
    ])
    expect run_at_60("--tubes 1") == CommandResult {
      stdout: """
        tube  primer  stretch       ΔG   bound  stuck  main competitor    ΔG  takes
           1  a/F     g:101-200  -15.7  100.0%   0.0%  b/F              -0.9   0.0%
           1  a/R     g:101-200  -14.5   99.8%   0.0%  b/F              -0.7   0.0%
           1  b/F     g:201-310  -12.3   95.8%   0.0%  itself           -0.9   0.0%
           1  b/R     g:201-310  -11.8   91.5%   0.0%  itself           -0.9   0.0%

        The weakest primer is b/R, with 91.5% bound.

        """,
    }
  })
}

test "primers that don't face each other are told so, with or without their ends" with scenarios {
  reason = "pairs.csv: line 2: {match_model.not_facing}"
  row = "virus1,virus,TACCTTACTATCGCGCGA,CCATCTGCGAAATGCTCG,200,200,0.01"
  with_example(() => {
    write_file("pairs.csv", "{pairs_header_with_ends}\n{row},,\n")
    expect run_command(example) == refused(2, reason)

    write_file("pairs.csv", "{pairs_header_with_ends}\n{row},11,170\n")
    expect run_command(example) == refused(
      2,
      "{reason}. virus1/R matches its target at 153-170, pointing right, but the stretch starts at 11",
    )
  })
}

// --- Letters, lines and columns ---

test "an unknown letter is rejected with its position" with scenarios {
  with_example(() => {
    write_file("pairs.csv", concat([pairs_file, "new,virus,ACGT,GGNA,1,1,1\n"]))
    expect run_command(example)
      == refused(2, "pairs.csv: line 8: new/R has the unknown letter 'N' at position 3")

    write_file("targets.fasta", targets_file.utf8_lossy().replace("AAATTCCTCC", "AAATTNCTCC"))
    expect run_command(example) == refused(
      2,
      "targets.fasta: line 3: the target virus has the unknown letter 'N' at position 75",
    )

    write_file("targets.fasta", concat([">virus\nACGT\nA", [0xb5]]))
    expect run_command(example) == refused(
      2,
      "targets.fasta: line 3: the target virus has the unknown letter U+FFFD at position 6",
    )
  })
}

test "a FASTA file with bare CR line ends is refused for that" with scenarios {
  with_example(() => {
    write_panel(gene_g, [pair_a(a_forward, a_reverse, ",")])
    write_file("targets.fasta", ">g gene\r{gene_g[..160]}\r{gene_g[160..]}\r")
    expect run_at_60("--tubes 1")
      == refused(2, "targets.fasta: line 1: a CR isn't followed by an LF")
  })
}

test "lines of only spaces and tabs are skipped in both CSV files" with scenarios {
  with_example(() => {
    write_file("targets.fasta", ">g\n{gene_g}\n")
    write_file("energies.csv", samples.energies_text() + " \n")
    first = pair_a(a_forward, a_reverse, ",")
    write_file("pairs.csv", "  \n{pairs_header_with_ends}\n{first}\n \t\n{pair_b}\n   \n")
    expect run_at_60("--tubes 2") == CommandResult {
      stdout: """
        tube  primer  stretch       ΔG   bound  stuck  main competitor    ΔG  takes
           1  a/F     g:11-150   -14.5   99.8%   0.0%  a/R              -0.3   0.0%
           1  a/R     g:11-150   -15.9  100.0%   0.0%  a/F              -0.3   0.0%

           2  b/F     g:149-300  -15.8  100.0%   0.0%  b/R              -0.4   0.0%
           2  b/R     g:149-300  -17.0  100.0%   0.0%  itself           -2.8   0.0%

        The weakest primer is a/F, with 99.8% bound.

        """,
    }
  })
}

test "a sheet may have tabs, an empty row, and its columns in any order and case" with scenarios {
  var text = "\u{feff}"
  for at, line in pairs_file.utf8_lossy().lines() {
    cells = line.split(',').map(cell => copy cell).reversed()
    if at == 3 { text.add("\t\t\t\t\t\t\r\n") }
    written = if at == 0 {
      cells.map(name => name.upper_ascii())
    } else {
      cells[..5].map(cell => cell.lower_ascii()) + cells[5..]
    }

    text.add("{written.join("\t")}\r\n")
  }

  with_example(() => {
    write_file("pairs.csv", text)
    expect run_command(example) == CommandResult { stdout: expected_report.utf8_lossy() }
  })
}

test "notes and headings of two lines may hold another separator" with scenarios {
  note = "\"F: lot 1; HPLC\nR: lot 2; HPLC\""
  with_commas = ["\"a, b, c, d; e\nf, g, h, i; j\"", `"1,2,3,4,5,6,7,8,9"`]
  text = each(
    pairs_with("note", [note; 6]),
    pairs_with("note", [note, note, note, note, with_commas[0], with_commas[1]]),
    pairs_with("Tm", ["58_5"; 6])
      .replace(",", ";")
      .replace("Tm", "\"Tm, C\n(salt, 50 mM)\"")
      .replace("58_5", "58,5"),
  )
  with_example(() => {
    write_file("pairs.csv", text)
    expect run_command(example) == CommandResult { stdout: expected_report.utf8_lossy() }
  })
}

test "a column's name may be repeated, unless this run reads it" with scenarios {
  with_example(() => {
    write_file("pairs.csv", pairs_with("Tm,Tm,tube,Tube", ["58,59,1,2"; 6]))
    expect run_command(example) == CommandResult { stdout: expected_report.utf8_lossy() }
    expect run_command("{example} --keep")
      == refused(2, "pairs.csv: line 1: two columns are called tube")

    write_file("pairs.csv", pairs_with("start,end,start", [",,1"; 6]))
    expect run_command(example) == refused(2, "pairs.csv: line 1: two columns are called start")
  })
}

type File = pairs | targets | energies

// Changes one byte of a file, or cuts it short there.
test "damaged input is either solved or refused" (file: File, position: u16, new_byte: u8?)
    with scenarios {
  var (name, contents) = match file {
    :pairs => ("pairs.csv", copy pairs_file)
    :targets => ("targets.fasta", copy targets_file)
    :energies => ("energies.csv", samples.energies_text().into_bytes())
  }

  at = Int(position) % contents.size
  if new_byte is some(byte) { contents[at] = byte } else { contents.truncate(at) }
  with_example(() => {
    write_file(name, contents)
    result = run_command(example)
    expect (result.exit_code, result.stdout.is_empty(), result.stderr.is_empty()) is (
      0,
      false,
      true,
    ) | (2, true, false)
  })
}

// --- Stray quotes ---

const swallowed = "a stray quote may have swallowed a row"

test "ditto marks that would swallow a pair are refused" with scenarios {
  with_example(() => {
    write_file("pairs.csv", pairs_with("note", ["lot 1", `"`, `"`, `"`, `"`, "lot 2"]))
    expect run_command(example) == refused(2, "pairs.csv: line 3: {swallowed}")

    // Here no cell is over the limit, since each holds just part of the row.
    three = `",","`
    write_file("pairs.csv", pairs_with("a,b,c", ["1,2,3", three, three, "1,2,3", ",,", ",,"]))
    expect run_command(example) == refused(2, "pairs.csv: line 3: {swallowed}")

    write_file("pairs.csv", pairs_with(`"note`, [`"`, "", "", "", "", ""]))
    expect run_command(example) == refused(2, "pairs.csv: line 1: {swallowed}")
  })
}

test "so are those that would swallow an energy" with scenarios {
  var text = "step;source;dH;dS\n"
  for line in samples.energies_text().lines()[1..] {
    [step, enthalpy, entropy, _] = line.split(',').list() else panic("a row has four cells")
    source = if step is "AT/TG" | "CG/GT" { `"` } else { "paper" }
    text.add("{step};{source};{enthalpy};{entropy}\n")
  }

  with_example(() => {
    write_file("energies.csv", text)
    expect run_command(example) == refused(2, "energies.csv: line 15: {swallowed}")
  })
}

// --- Energies that are too strong ---

test "energies in kJ, or with dS in kcal, are refused" with scenarios {
  (text, place) = each(
    (samples.energies_scaled(4.184, 4.184), "line 5: CA/GT"),
    (samples.energies_scaled(1.0, 0.001), "line 2: AA/TT"),
  )
  with_example(() => {
    write_file("energies.csv", text)
    expect run_command("{inputs} --temperature 70 --tubes 2") == refused(
      2,
      "energies.csv: {place} has a ΔG below -5 kcal/mol at 37 °C, which is too strong to be real. "
        + "dH has to be in kcal/mol, and dS in cal/(mol·K)",
    )
  })
}

// The example's table, with an initiation that gives a strand's duplex with its complement this
// binding constant at 60 °C.
fn energies_giving(constant: F64, strand: Str) -> Text {
  with_free_initiation = samples.energies_text().replace("initiation,0.2,-5.6", "initiation,0,0")
  table = model.Table(with_free_initiation, 60.0)
  wanted = -0.001987204 * table.kelvin * constant.ln()
  initiation = wanted - table.strongest(strand, match_model.other_strand(strand))
  with_free_initiation.replace("initiation,0,0", "initiation,{initiation},0")
}

// The limit is written out as NOTES.md gives it, so that it can't move with the code's.
test "a duplex is too tight just above 1e217 L/mol, and not just below" with scenarios {
  palindrome = "GCGGCCGCGGCGCGCCGCGGCCGC"
  (forward, backward, tightest, names) = each(
    (a_forward, a_reverse, a_reverse, "a/R and the site of a/R"),
    (tail + tail, match_model.other_strand(tail + tail), tail + tail, "a/F and a/R"),
    (palindrome, a_reverse, palindrome, "a/F and a/F"),
  )
  with_example(() => {
    write_panel(gene_g, [pair_a(forward, backward, "11,150")])
    write_file("energies.csv", energies_giving(0.999999999e217, tightest))
    result = run_at_60("--tubes 1")
    expect (result.exit_code, result.stderr) == (0, "")
    expect result.stdout.contains("-330.8")  // the ΔG of that constant

    write_file("energies.csv", energies_giving(1.000000001e217, tightest))
    expect run_at_60("--tubes 1")
      == refused(2, "{names} bind too tightly to calculate. Are they short strands?")
  })
}
