// Runs the real main with --dimers, on panels whose reports are known.
import server/scenarios { CommandResult, write_file }
import ./command { refused, run_at_60, with_files }
import ./samples { pairs_header, pairs_header_with_ends }

test "a dimer is listed and drawn, and a duplex with loose 3' ends isn't" with scenarios {
  rows = """
    a,ga,ATCTAAGAGTGGCTAAACGCA,CAGAATACGTTAGTAGTCCGC,200,200,0.01
    b,gb,AGCACTACTAACGTAATCCCT,GCTTTGTGCGTTTAGCGTAGA,200,200,0.01
    """
  fasta = """
    >ga
    GGGCCATCTAAGAGTGGCTAAACGCAGAACAGCTGCCGCGACCAGCGCGGACTACTAACGTATTCTGGTTCC
    >gb
    CTTTAAGCACTACTAACGTAATCCCTTGAGTCGCAGATGAAGTCTATCTACGCTAAACGCACAAAGCTCACC
    """
  with_files("{pairs_header}\n{rows}", fasta, () => {
    expect run_at_60("--tubes 1 --slack 2") == refused(2, "--slack needs --dimers (see --help)")
    expect run_at_60("--tubes 1 --dimers -4") == CommandResult {
      stdout: """
        tube  primer  stretch     ΔG   bound  stuck  main competitor    ΔG  takes
           1  a/F     ga:6-67  -15.1   99.9%   0.5%  b/R              -6.7   0.5%
           1  a/R     ga:6-67  -14.5   99.8%   0.1%  b/F              -5.8   0.1%
           1  b/F     gb:6-67  -14.5   99.8%   0.1%  a/R              -5.8   0.1%
           1  b/R     gb:6-67  -16.3  100.0%   0.5%  a/F              -6.7   0.5%

        The weakest primer is a/R, with 99.8% bound.

        Dimers: 1 (1 without --dimers).

        tube 1: a/F extends on b/R, ΔG -6.7
        5' ATCTAAGAGTGGCTAAACGCA
                      ||||||||||
        3'       AGATGCGATTTGCGTGTTTCG

        """,
    }
  })
}

test "a dimer within a pair, with a bulge, and a repeated primer on itself" with scenarios {
  rows = """
    a,ga,TTTCGTGCACGTTTTCCGGAA,TACAGCTAAGTCTGCTCAGCC,200,200,0.01
    b,gb,TTTCGTGCACGTTTTCCGGAA,CTCTGAGCAAAACGTAGCACGA,200,200,0.01
    """
  fasta = """
    >ga
    TTAACTTTCGTGCACGTTTTCCGGAAACGAAGTTATAACAGCTTGAGGCTGAGCAGACTTAGCTGTAAATGA
    >gb
    AATTATTTCGTGCACGTTTTCCGGAAGTACCGTTGACCTAGCGGCGTCGTGCTACGTTTTGCTCAGAGGTTTG
    """
  with_files("{pairs_header}\n{rows}", fasta, () => {
    expect run_at_60("--tubes 1 --dimers -3.5") == CommandResult {
      stdout: """
        tube  primer  stretch     ΔG   bound  stuck  main competitor    ΔG  takes
           1  a/F     ga:6-67  -17.3  100.0%   0.8%  itself           -6.4   0.7%
           1  a/R     ga:6-67  -16.2  100.0%   0.0%  b/R              -4.0   0.0%
           1  b/F     gb:6-68  -17.3  100.0%   0.8%  itself           -6.4   0.7%
           1  b/R     gb:6-68  -17.3  100.0%   0.3%  a/F              -5.9   0.3%

        The weakest primer is a/R, with 100.0% bound.

        Dimers: 2 (2 without --dimers).

        tube 1: b/R extends on a/F, ΔG -5.9, within a pair
        5' CTCTGAGCAAAACGTAGCACGA
                   ||||||| ||||||
        3'   AAGGCCTTTTGCA-CGTGCTTT

        tube 1: a/F extends on itself, ΔG -5.0, within a pair
        5' TTTCGTGCACGTTTTCCGGAA
                        ||||||||
        3'              AAGGCCTTTTGCACGTGCTTT

        """,
    }
  })
}

test "a dimer with a mismatch is listed, and a stronger one with nothing to copy isn't"
    with scenarios {
  rows = """
    a,ga,CTTTATGAGTCGGCACAAAGC,CAGATGAAGTCTACTCTTAGA,200,200,0.01
    b,gb,GCTTTGTGCGTTTAGCGTAGA,ATCTAAGAGTGGAGGGCCTAA,200,200,0.01
    """
  fasta = """
    >ga
    ATCACCTTTATGAGTCGGCACAAAGCCTTAGGCTCAAGGTTTAGGGTCTAAGAGTAGACTTCATCTGGTGCG
    >gb
    AGAACGCTTTGTGCGTTTAGCGTAGATGCGAATCCGCCAAAGACCCTTAGGCCCTCCACTCTTAGATATCTT
    """
  with_files("{pairs_header}\n{rows}", fasta, () => {
    expect run_at_60("--tubes 1 --dimers -4") == CommandResult {
      stdout: """
        tube  primer  stretch     ΔG   bound  stuck  main competitor    ΔG  takes
           1  a/F     ga:6-67  -15.4  100.0%   0.1%  b/F              -5.9   0.1%
           1  a/R     ga:6-67  -12.2   95.6%   0.0%  b/R              -4.2   0.0%
           1  b/F     gb:6-67  -16.3  100.0%   0.1%  a/F              -5.9   0.1%
           1  b/R     gb:6-67  -15.2   99.9%   0.0%  a/R              -4.2   0.0%

        The weakest primer is a/R, with 95.6% bound.

        Dimers: 1 (1 without --dimers).

        tube 1: a/R extends on b/R, ΔG -4.2
        5' CAGATGAAGTCTACTCTTAGA
                    || |||||||||
        3'  AATCCGGGAGGTGAGAATCTA

        """,
    }
  })
}

test "a dimer just at the limit stays if overlaps keep its pairs together" with scenarios {
  rows = """
    a,g,TTAATGGCGGGACTTCGTGCA,TGTTTGCAGCACTAGCGATCG,200,200,0.01
    b,g,CAGAAAAAGGTTTACCGGTGC,CGAACAGAAAAAGCCGATTGC,200,200,0.01
    c,g,ACCCAGACCTATAGCCTCAAA,GGAACAGTGATTGTGCACGAA,200,200,0.01
    """
  fasta = """
    >g
    TGTGATTAATGGCGGGACTTCGTGCAGTGCCCCAGAAAAAGGTTTACCGGTGCTCGCTTCGATCGCTAGTGCTGCAAACA
    TTCACCACCCAGACCTATAGCCTCAAACGTGTAGCAATCGGCTTTTTCTGTTCGCTACAATTCGTGCACAATCACTGTTC
    CTTGACA
    """
  with_files("{pairs_header}\n{rows}", fasta, () => {
    expect run_at_60("--tubes 2 --dimers -5.5") == CommandResult {
      stdout: """
        tube  primer  stretch      ΔG   bound  stuck  main competitor    ΔG  takes
           1  a/F     g:6-80    -17.8  100.0%   0.1%  c/R              -5.5   0.1%
           1  a/R     g:6-80    -17.3  100.0%   0.0%  itself           -3.0   0.0%
           1  c/F     g:87-161  -15.5  100.0%   0.0%  a/F              -1.0   0.0%
           1  c/R     g:87-161  -16.2  100.0%   0.1%  a/F              -5.5   0.1%

           2  b/F     g:33-134  -15.5  100.0%   0.0%  itself           -4.3   0.0%
           2  b/R     g:33-134  -16.0  100.0%   0.0%  b/F              -0.8   0.0%

        The weakest primer is c/F, with 100.0% bound.

        Dimers: 1 (1 without --dimers).

        tube 1: a/F extends on c/R, ΔG -5.5
        5' TTAATGGCGGGACTTCGTGCA
                        ||||||||
        3'              AAGCACGTGTTAGTGACAAGG

        """,
    }
  })
}

test "a pair is moved to part a dimer" with scenarios {
  rows = """
    a,g,AAGCCACCCTAGGTCATCTAA,CACAAGATCCGGACACATTGC,200,200,0.01
    b,g,TTTTCAAGCCTTCGGTCCAAC,TATGCCAATCGCAGGATGGAG,200,200,0.01
    c,gc,TTATGACCGGAGGCCGGATCT,ATCCCTTGCCGTACTGTACGT,200,200,0.01
    """
  fasta = """
    >g
    AATACAAGCCACCCTAGGTCATCTAATTTGCGTTTTCAAGCCTTCGGTCCAACACACGCGCAATGTGTCCGGATCTTGTG
    AGGGATCTCCATCCTGCGATTGGCATAGTCAAG
    >gc
    AAATCTTATGACCGGAGGCCGGATCTAACCTAGAACGCGTCCTGATACGTACAGTACGGCAAGGGATACTAG
    """
  with_files("{pairs_header}\n{rows}", fasta, () => {
    expect run_at_60("--tubes 2 --dimers -4") == CommandResult {
      stdout: """
        tube  primer  stretch      ΔG   bound  stuck  main competitor    ΔG  takes
           1  a/F     g:6-80    -15.5  100.0%   0.0%  itself           -2.4   0.0%
           1  a/R     g:6-80    -16.4  100.0%   0.0%  itself           -4.0   0.0%

           2  b/F     g:33-107  -16.1  100.0%   0.2%  c/F              -6.1   0.2%
           2  b/R     g:33-107  -16.6  100.0%   0.0%  b/F              -1.2   0.0%
           2  c/F     gc:6-67   -17.8  100.0%   0.2%  b/F              -6.1   0.2%
           2  c/R     gc:6-67   -17.1  100.0%   0.0%  itself           -1.6   0.0%

        The weakest primer is a/F, with 100.0% bound.

        Dimers: 0 (1 without --dimers).

        """,
    }
  })
}

test "a dimer is parted only if the slack allows it" with scenarios {
  rows = """
    a,g,CTATGGTCGAAACAATCTGGG,GGTTAGGGACATTGCTGTTGC,200,200,0.01
    b,g,GCTTCGAAGCTGACTGATTA,GAGTCGTGAGCTGCTGCTTTT,200,200,0.01
    c,gc,ACAGCCGCGTAAAATGTCCCT,GTCAGCTTCGAGCTCACTAAG,200,200,0.01
    """
  fasta = """
    >g
    GGGGTCTATGGTCGAAACAATCTGGGCAGCGGGCTTCGAAGCTGACTGATTAAAATTGGCAACAGCAATGTCCCTAACCA
    TTGATAAAAGCAGCAGCTCACGACTCGGAGAC
    >gc
    ACTGTACAGCCGCGTAAAATGTCCCTCCGACTTTCGTGCAATTCTCCTTAGTGAGCTCGAAGCTGACGTCGC
    """
  with_files("{pairs_header}\n{rows}", fasta, () => {
    expect run_at_60("--tubes 2 --dimers -4") == CommandResult {
      stdout: """
        tube  primer  stretch      ΔG   bound  stuck  main competitor    ΔG  takes
           1  a/F     g:6-79    -14.7   99.9%   0.0%  c/R              -1.8   0.0%
           1  a/R     g:6-79    -16.4  100.0%   0.1%  c/F              -5.3   0.1%
           1  c/F     gc:6-67   -17.8  100.0%   0.1%  a/R              -5.3   0.1%
           1  c/R     gc:6-67   -15.7  100.0%   0.0%  itself           -2.8   0.0%

           2  b/F     g:33-106  -14.2   99.7%   0.8%  itself           -7.0   0.8%
           2  b/R     g:33-106  -17.2  100.0%   0.0%  itself           -1.4   0.0%

        The weakest primer is b/F, with 99.7% bound.

        Dimers: 1 (1 without --dimers).

        tube 1: c/F extends on a/R, ΔG -5.3
        5' ACAGCCGCGTAAAATGTCCCT
                       |||||||||
        3'     CGTTGTCGTTACAGGGATTGG

        """,
    }

    expect run_at_60("--tubes 2 --dimers -4 --slack 2.0") == CommandResult {
      stdout: """
        tube  primer  stretch      ΔG   bound  stuck  main competitor    ΔG  takes
           1  a/F     g:6-79    -14.7   99.9%   0.0%  itself           -1.3   0.0%
           1  a/R     g:6-79    -16.4  100.0%   0.0%  a/F              -0.5   0.0%

           2  b/F     g:33-106  -14.2   99.7%   2.7%  c/R              -7.6   2.0%
           2  b/R     g:33-106  -17.2  100.0%   0.0%  c/R              -4.0   0.0%
           2  c/F     gc:6-67   -17.8  100.0%   0.0%  itself           -2.7   0.0%
           2  c/R     gc:6-67   -15.7  100.0%   2.0%  b/F              -7.6   2.0%

        The weakest primer is b/F, with 99.7% bound.

        Dimers: 0 (1 without --dimers).

        """,
    }

    // Parting it costs exactly the default slack at 100 nM, and 0.1 more at 105.
    for (nanomolar, left) in [(100, 0), (105, 1)] {
      write_file(
        "pairs.csv",
        "{pairs_header}\n" + rows.replace("200,200", "{nanomolar},{nanomolar}"),
      )
      expect run_at_60("--tubes 2 --dimers -4").stdout.contains("Dimers: {left} (1 without")
    }
  })
}

test "a dimer isn't within a pair if the pair that lists both is in another tube" with scenarios {
  (clinging, clung_to) = ("ATCTAAGAGTGGCTAAACGCA", "GCTTTGTGCGTTTAGCGTAGA")
  plain = "CACCAACACCCAACAC"
  with_files("", ">g\n{"A".repeat(300)}\n", () => {
    write_file(
      "pairs.csv",
      """
        {pairs_header_with_ends}
        a,g,{clinging},{plain},200,200,0.01,1,100
        b,g,{plain},{clung_to},200,200,0.01,201,300
        both,g,{clinging},{clung_to},200,200,0.01,1,300
        """,
    )
    expect run_at_60("--tubes 2 --dimers -4").stdout
        .lines()
        .filter(line => line.contains("extends"))
      == [
        "tube 1: a/F extends on b/R, ΔG -6.7",
        "tube 2: both/F extends on both/R, ΔG -6.7, within a pair",
      ]
  })
}
