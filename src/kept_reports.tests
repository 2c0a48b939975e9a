// Runs the real main with --keep, on a panel whose reports are known.
import server/scenarios { CommandResult, write_file }
import ./command { refused, run_at_60, with_files }
import ./samples { pairs_header }

const rows: List<Text> = [
  "a,w,TGTTCGTTGACTACTCACTC,ACGCTATAAGCCTGCACAAT,200,200,0.01",
  "b,x,GTAGACCAGTGCAGGCTTAT,CTATAGTCACACCATCTGAG,200,200,0.01",
  "c,y,GCGGCCAGTCTCCTTATCTC,TGCCCACCCCCCAAGGACTG,200,200,0.01",
  "d,z,GCCATATGTTACTGACACAA,CCTTAAGGGTACTATGGGGT,200,200,0.01",
]

const fasta = """
  >w
  TGTTCGTTGACTACTCACTCCGTCAGAAAGCGAAAGTAAAGCAGGCAGGCATTGTGCAGGCTTATAGCGT
  >x
  GTAGACCAGTGCAGGCTTATGGACACCAAACGTGCAAGCTTCCCGACTCTCTCAGATGGTGTGACTATAG
  >y
  GCGGCCAGTCTCCTTATCTCTCAAAATAAAATAGCAAGACCGGCGGCTACCAGTCCTTGGGGGGTGGGCA
  >z
  GCCATATGTTACTGACACAAACGGGGAGGCTCGTCAACACATTGAATTGTACCCCATAGTACCCTTAAGG
  """

// The first of the rows, with these cells in a last column called tube.
fn in_tubes(cells: [Str]) -> Text {
  "{pairs_header},tube\n" + List.filled_by(cells.size, at => "{rows[at]},{cells[at]}\n").join("")
}

test "pairs stay in their tubes, though a swap would help" with scenarios {
  with_files(in_tubes(["1", "1", "2", "2"]), fasta, () => {
    expect run_at_60("--tubes 2 --keep") == CommandResult {
      stdout: """
        tube  primer  stretch     ΔG   bound  stuck  main competitor    ΔG  takes
           1  a/F     w:1-70   -13.8   99.6%   0.0%  b/R              -1.7   0.0%
           1  a/R     w:1-70   -15.2   99.9%   4.2%  b/F              -8.2   4.2%
           1  b/F     x:1-70   -14.9   99.9%   4.2%  a/R              -8.2   4.2%
           1  b/R     x:1-70   -12.5   97.0%   0.0%  a/F              -1.7   0.0%

           2  c/F     y:1-70   -16.2  100.0%   0.0%  itself           -2.3   0.0%
           2  c/R     y:1-70   -19.2  100.0%   0.0%  d/R              -3.1   0.0%
           2  d/F     z:1-70   -13.1   98.8%   0.0%  c/F              -1.0   0.0%
           2  d/R     z:1-70   -14.1   99.7%   0.0%  itself           -3.4   0.0%

        The weakest primer is b/R, with 97.0% bound.

        """,
    }
  })
}

test "tubes are shown under their own numbers, in order" with scenarios {
  with_files(
    "Tube,{pairs_header}\n12,{rows[0]}\n3,{rows[1]}\n12,{rows[2]}\n3,{rows[3]}\n",
    fasta,
    () => {
      expect run_at_60("--tubes 12 --keep") == CommandResult {
        stdout: """
          tube  primer  stretch     ΔG   bound  stuck  main competitor    ΔG  takes
             3  b/F     x:1-70   -14.9   99.9%   0.0%  itself           -1.7   0.0%
             3  b/R     x:1-70   -12.5   97.0%   0.0%  d/R              -0.7   0.0%
             3  d/F     z:1-70   -13.1   98.8%   0.0%  b/F              -1.0   0.0%
             3  d/R     z:1-70   -14.1   99.7%   0.0%  itself           -3.4   0.0%

            12  a/F     w:1-70   -13.8   99.6%   0.0%  c/F              -0.6   0.0%
            12  a/R     w:1-70   -15.2   99.9%   0.0%  itself           -1.7   0.0%
            12  c/F     y:1-70   -16.2  100.0%   0.0%  itself           -2.3   0.0%
            12  c/R     y:1-70   -19.2  100.0%   0.0%  c/F              -1.6   0.0%

          The weakest primer is b/R, with 97.0% bound.

          """,
      }
    },
  )
}

test "a tube's number may be as large as --tubes can be" with scenarios {
  most = "{Int.max_value()}"
  with_files(in_tubes([most, "1"]), fasta, () => {
    lines = run_at_60("--tubes {most} --keep").stdout.lines()
    expect lines[1].trim().starts_with("1  b/F") and lines[4].starts_with("{most}  a/F")
  })
}

test "dimers are listed under those numbers, and no slack parts them" with scenarios {
  with_files(in_tubes(["3", "3", "1", "1"]), fasta, () => {
    expect run_at_60("--tubes 3 --keep --dimers -3 {each("--slack 100", "--slack 0", "")}")
      == CommandResult {
        stdout: """
          tube  primer  stretch     ΔG   bound  stuck  main competitor    ΔG  takes
             1  c/F     y:1-70   -16.2  100.0%   0.0%  itself           -2.3   0.0%
             1  c/R     y:1-70   -19.2  100.0%   0.0%  d/R              -3.1   0.0%
             1  d/F     z:1-70   -13.1   98.8%   0.0%  c/F              -1.0   0.0%
             1  d/R     z:1-70   -14.1   99.7%   0.0%  itself           -3.4   0.0%

             3  a/F     w:1-70   -13.8   99.6%   0.0%  b/R              -1.7   0.0%
             3  a/R     w:1-70   -15.2   99.9%   4.2%  b/F              -8.2   4.2%
             3  b/F     x:1-70   -14.9   99.9%   4.2%  a/R              -8.2   4.2%
             3  b/R     x:1-70   -12.5   97.0%   0.0%  a/F              -1.7   0.0%

          The weakest primer is b/R, with 97.0% bound.

          Dimers: 2 (2 without --dimers).

          tube 1: d/R extends on c/R, ΔG -3.1
          5' CCTTAAGGGTACTATGGGGT
                            |||||
          3'      GTCAGGAACCCCCCACCCGT

          tube 3: b/F extends on a/R, ΔG -8.2
          5' GTAGACCAGTGCAGGCTTAT
                     ||||||||||||
          3'      TAACACGTCCGAATATCGCA

          """,
      }
  })
}

test "the options are still checked" with scenarios {
  (options, named) = each(
    ("--keep", "--tubes"),
    ("--tubes 2 --keep=yes", "--keep"),
    ("--tubes 2 --keep --slack 1", "--slack needs --dimers"),
    ("--tubes 2 --keep --dimers -3 --slack 101", "--slack"),
  )
  with_files(in_tubes(["1", "2"]), fasta, () => {
    result = run_at_60(options)
    expect (result.exit_code, result.stdout) == (2, "") and result.stderr.contains(named)
  })
}

test "a wrong tube is refused with its line" with scenarios {
  (cells, line, cell) = each(
    (["1", "", "2", "2"], 3, ""),
    (["1", "2", "3", "0"], 4, "3"),
    (["1", "2", "2", "1.5"], 5, "1.5"),
  )
  with_files(in_tubes(cells), fasta, () => {
    expect run_at_60("--tubes 2 --keep") == refused(
      2,
      "pairs.csv: line {line}: tube has to be a whole number from 1 to 2, not \"{cell}\"",
    )
  })
}

test "a file without the column is refused" with scenarios {
  with_files("{pairs_header}\n{rows.join("\n")}\n", fasta, () => {
    expect run_at_60("--tubes 2 --keep") == refused(2, "pairs.csv: there's no column called tube")
  })
}

test "without --keep, the column is ignored" with scenarios {
  with_files(in_tubes(["1", "1", "left", ""]), fasta, () => {
    expect run_at_60("--tubes 2") == CommandResult {
      stdout: """
        tube  primer  stretch     ΔG   bound  stuck  main competitor    ΔG  takes
           1  a/F     w:1-70   -13.8   99.6%   0.0%  c/F              -0.6   0.0%
           1  a/R     w:1-70   -15.2   99.9%   0.0%  itself           -1.7   0.0%
           1  c/F     y:1-70   -16.2  100.0%   0.0%  itself           -2.3   0.0%
           1  c/R     y:1-70   -19.2  100.0%   0.0%  c/F              -1.6   0.0%

           2  b/F     x:1-70   -14.9   99.9%   0.0%  itself           -1.7   0.0%
           2  b/R     x:1-70   -12.5   97.0%   0.0%  d/R              -0.7   0.0%
           2  d/F     z:1-70   -13.1   98.8%   0.0%  b/F              -1.0   0.0%
           2  d/R     z:1-70   -14.1   99.7%   0.0%  itself           -3.4   0.0%

        The weakest primer is b/R, with 97.0% bound.

        """,
    }
  })
}

test "overlapping pairs can't be kept in one tube" with scenarios {
  options = "--keep {each("", "--dimers -3")}"
  inner = "inner,w,GCAGGCAGGC,ACGCTATAAG,200,200,0.01"
  with_files(in_tubes(["7", "7"]) + "{inner},7\n", fasta, () => {
    expect run_at_60("--tubes 7 {options}") == refused(
      1,
      "a and inner can't share tube 7, since their stretches overlap: w:1-70 and w:41-70",
    )

    write_file("pairs.csv", in_tubes(["7", "7"]) + "{inner},6\n")
    expect run_at_60("--tubes 7 {options}").exit_code == 0

    // If no division could part them, the refusal says how many tubes it would take.
    write_file("pairs.csv", in_tubes(["1", "1"]) + "{inner},1\n")
    expect run_at_60("--tubes 1 {options}") == refused(
      1,
      "this needs at least 2 tubes, since these pairs all cover position 41 of w: a, inner",
    )

    // A mistake in the file comes first, even a later one.
    write_file("pairs.csv", in_tubes(["1"]) + "{inner},1\n{rows[1]},3\n")
    expect run_at_60("--tubes 2 {options}").exit_code == 2
  })
}
