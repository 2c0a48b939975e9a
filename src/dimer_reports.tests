// Runs the real main with --dimers, on panels whose reports are known.
import server/scenarios { CommandResult, run_command }
import ./main
import ./samples

fn with_panel(rows: Str, fasta: Str, scene: fn()) {
  pairs = "pair,target,forward,reverse,forward_nM,reverse_nM,target_nM\n{rows}"
  energies = samples.energies_text()
  files = [("p.csv", pairs.bytes), ("t.fasta", fasta.bytes), ("e.csv", energies.bytes)]
  scenarios.run(main.main, autostart: false, files: files, scene)
}

fn run_at_60(options: Str) -> CommandResult {
  run_command("p.csv --targets t.fasta --energies e.csv --temperature 60 {options}")
}

test "a dimer is listed and drawn, and a duplex with loose 3' ends isn't" with scenarios {
  rows = """
    a,ga,ATCTAAGAGTGGCTAAACGCA,CAGAATACGTTAGTAGTCCGC,200,200,0.01
    b,gb,AGCACTACTAACGTAATCCCT,GCTTTGTGCGTTTAGCGTAGA,200,200,0.01
    """
  fasta = """
    >ga
    GGGCCATCTAAGAGTGGCTAAACGCAGAACAGCTGCCGCGACCAGCGCGGACTACTAACGTATTCTGGTTCC
    >gb
    CTTTAAGCACTACTAACGTAATCCCTTGAGTCGCAGATGAAGTCTATCTACGCTAAACGCACAAAGCTCACC
    """
  with_panel(rows, fasta, () => {
    expect run_at_60("--tubes 1 --dimers -4") == CommandResult {
      stdout: """
        tube  primer  stretch     ΔG   bound  stuck  main competitor    ΔG  takes
           1  a/F     ga:6-67  -15.1   99.9%   0.5%  b/R              -6.7   0.5%
           1  a/R     ga:6-67  -14.5   99.8%   0.1%  b/F              -5.8   0.1%
           1  b/F     gb:6-67  -14.5   99.8%   0.1%  a/R              -5.8   0.1%
           1  b/R     gb:6-67  -16.3  100.0%   0.5%  a/F              -6.7   0.5%

        The weakest primer is a/R, with 99.8% bound.

        Dimers: 1 (1 without --dimers).

        tube 1: a/F extends on b/R, ΔG -6.7
        5' ATCTAAGAGTGGCTAAACGCA
                      ||||||||||
        3'       AGATGCGATTTGCGTGTTTCG

        """,
    }
  })
}

test "a dimer within a pair, with a bulge, and a repeated primer on itself" with scenarios {
  rows = """
    a,ga,TTTCGTGCACGTTTTCCGGAA,TACAGCTAAGTCTGCTCAGCC,200,200,0.01
    b,gb,TTTCGTGCACGTTTTCCGGAA,CTCTGAGCAAAACGTAGCACGA,200,200,0.01
    """
  fasta = """
    >ga
    TTAACTTTCGTGCACGTTTTCCGGAAACGAAGTTATAACAGCTTGAGGCTGAGCAGACTTAGCTGTAAATGA
    >gb
    AATTATTTCGTGCACGTTTTCCGGAAGTACCGTTGACCTAGCGGCGTCGTGCTACGTTTTGCTCAGAGGTTTG
    """
  with_panel(rows, fasta, () => {
    expect run_at_60("--tubes 1 --dimers -3.5") == CommandResult {
      stdout: """
        tube  primer  stretch     ΔG   bound  stuck  main competitor    ΔG  takes
           1  a/F     ga:6-67  -17.3  100.0%   0.8%  itself           -6.4   0.7%
           1  a/R     ga:6-67  -16.2  100.0%   0.0%  b/R              -4.0   0.0%
           1  b/F     gb:6-68  -17.3  100.0%   0.8%  itself           -6.4   0.7%
           1  b/R     gb:6-68  -17.3  100.0%   0.3%  a/F              -5.9   0.3%

        The weakest primer is a/R, with 100.0% bound.

        Dimers: 2 (2 without --dimers).

        tube 1: b/R extends on a/F, ΔG -5.9, within a pair
        5' CTCTGAGCAAAACGTAGCACGA
                   ||||||| ||||||
        3'   AAGGCCTTTTGCA-CGTGCTTT

        tube 1: a/F extends on itself, ΔG -5.0, within a pair
        5' TTTCGTGCACGTTTTCCGGAA
                        ||||||||
        3'              AAGGCCTTTTGCACGTGCTTT

        """,
    }
  })
}

test "a dimer with a mismatch is listed, and a stronger one with nothing to copy isn't"
    with scenarios {
  rows = """
    a,ga,CTTTATGAGTCGGCACAAAGC,CAGATGAAGTCTACTCTTAGA,200,200,0.01
    b,gb,GCTTTGTGCGTTTAGCGTAGA,ATCTAAGAGTGGAGGGCCTAA,200,200,0.01
    """
  fasta = """
    >ga
    ATCACCTTTATGAGTCGGCACAAAGCCTTAGGCTCAAGGTTTAGGGTCTAAGAGTAGACTTCATCTGGTGCG
    >gb
    AGAACGCTTTGTGCGTTTAGCGTAGATGCGAATCCGCCAAAGACCCTTAGGCCCTCCACTCTTAGATATCTT
    """
  with_panel(rows, fasta, () => {
    expect run_at_60("--tubes 1 --dimers -4") == CommandResult {
      stdout: """
        tube  primer  stretch     ΔG   bound  stuck  main competitor    ΔG  takes
           1  a/F     ga:6-67  -15.4  100.0%   0.1%  b/F              -5.9   0.1%
           1  a/R     ga:6-67  -12.2   95.6%   0.0%  b/R              -4.2   0.0%
           1  b/F     gb:6-67  -16.3  100.0%   0.1%  a/F              -5.9   0.1%
           1  b/R     gb:6-67  -15.2   99.9%   0.0%  a/R              -4.2   0.0%

        The weakest primer is a/R, with 95.6% bound.

        Dimers: 1 (1 without --dimers).

        tube 1: a/R extends on b/R, ΔG -4.2
        5' CAGATGAAGTCTACTCTTAGA
                    || |||||||||
        3'  AATCCGGGAGGTGAGAATCTA

        """,
    }
  })
}

test "a dimer just at the limit stays if overlaps keep its pairs together" with scenarios {
  rows = """
    a,g,TTAATGGCGGGACTTCGTGCA,TGTTTGCAGCACTAGCGATCG,200,200,0.01
    b,g,CAGAAAAAGGTTTACCGGTGC,CGAACAGAAAAAGCCGATTGC,200,200,0.01
    c,g,ACCCAGACCTATAGCCTCAAA,GGAACAGTGATTGTGCACGAA,200,200,0.01
    """
  fasta = """
    >g
    TGTGATTAATGGCGGGACTTCGTGCAGTGCCCCAGAAAAAGGTTTACCGGTGCTCGCTTCGATCGCTAGTGCTGCAAACA
    TTCACCACCCAGACCTATAGCCTCAAACGTGTAGCAATCGGCTTTTTCTGTTCGCTACAATTCGTGCACAATCACTGTTC
    CTTGACA
    """
  with_panel(rows, fasta, () => {
    expect run_at_60("--tubes 2 --dimers -5.5") == CommandResult {
      stdout: """
        tube  primer  stretch      ΔG   bound  stuck  main competitor    ΔG  takes
           1  a/F     g:6-80    -17.8  100.0%   0.1%  c/R              -5.5   0.1%
           1  a/R     g:6-80    -17.3  100.0%   0.0%  itself           -3.0   0.0%
           1  c/F     g:87-161  -15.5  100.0%   0.0%  a/F              -1.0   0.0%
           1  c/R     g:87-161  -16.2  100.0%   0.1%  a/F              -5.5   0.1%

           2  b/F     g:33-134  -15.5  100.0%   0.0%  itself           -4.3   0.0%
           2  b/R     g:33-134  -16.0  100.0%   0.0%  b/F              -0.8   0.0%

        The weakest primer is c/F, with 100.0% bound.

        Dimers: 1 (1 without --dimers).

        tube 1: a/F extends on c/R, ΔG -5.5
        5' TTAATGGCGGGACTTCGTGCA
                        ||||||||
        3'              AAGCACGTGTTAGTGACAAGG

        """,
    }
  })
}
