# Reviews

## 2027-01-09, of f67ec9f
No wrong share, dimer or tube was found, and no panic. There are two bugs: a slow run and a refusal.

### What was tried
- 1,000 drawn panels, half of them with `--keep`, against a model written for this review. Energies,
  shares and lists of dimers all agreed, and given tubes with an overlap were refused.
- 4,000 panels from 0 to 100 °C, with primers of 3 to 90 bases and concentrations over the whole range.
  All settled.
- Every move and swap on 300 small panels, and every move and some swaps on eight of about 70 pairs,
  judged by `--keep`. None was left that should have been made, and the slack held. Giving back the
  chosen tubes gave the same table and drawings.
- About 65 odd files and options: separators, quotes, line ends, encodings, files that are cut short or
  doubled, odd tube numbers, pipes and a full disk.
- Times for up to 1,000 pairs: tiled, tailed, cold, with a shared primer, and in many tubes. For 400
  pairs in four tubes, `--dimers -4` took under twice as long on each of six panels.

### Bugs
**1. With ordinary adapter tails, 300 pairs in four tubes take six minutes.** Save this as gen.py:

    import random, sys
    n, tails = int(sys.argv[1]), sys.argv[2:] or ["", ""]
    g = "".join(random.Random(1).choices("ACGT", k=400 * n))
    open("t.fasta", "w").write(f">g\n{g}\n")
    print("pair,target,forward,reverse,forward_nM,reverse_nM,target_nM,start,end")
    for i in range(n):
        s = g[400 * i : 400 * i + 200]
        r = s[-22:][::-1].translate(str.maketrans("ACGT", "TGCA"))
        print(f"p{i},g,{tails[0]}{s[:22]},{tails[1]}{r},200,200,0.01,{400 * i + 1},{400 * i + 200}")

and run it with Illumina's Nextera overhangs:

    python3 gen.py 300 TCGTCGGCAGCGTCAGATGTGTATAAGAGACAG GTCTCGTGGGCTCGGAGATGTGTATAAGAGACAG > p.csv
    tmp/main p.csv --targets t.fasta --energies example/energies.csv --temperature 60 --tubes 4

- *Right:* a report in seconds. README.md allows tails, which are usual in a sequencing lab, and says
  that 300 pairs in four tubes take about 2 seconds. These aren't the very full tubes that may be slow.
- *Seen:* 356 and 383 seconds in two runs on four cores, with nothing printed meanwhile. The same panel
  without the tails takes 5 seconds, and with the tails and `--keep` it takes 2.4.
- Other panels of 300 pairs in four tubes were slow too, though less so: 50 seconds if all list the
  same reverse primer, 16 with TruSeq tails, and 16 with no tails at 37 °C. With the Nextera tails,
  `--keep` on 1,000 pairs in two tubes took 30 seconds, where README.md says about 4.

**2. A file is refused if two columns that aren't used have the same name.** This one is minor.

    sed '1s/$/,Tm,Tm/;2,$s/$/,58,59/' example/pairs.csv > p.csv
    tmp/main p.csv --targets example/targets.fasta --energies example/energies.csv \
      --temperature 62 --tubes 2

- *Right:* example/report.txt. NOTES.md says that other columns are ignored, and a sheet may well have
  a `Tm` for each primer.
- *Seen:* exit 2, with "line 1: two columns have the same name", which doesn't say which. The same
  happens for `tube` and `Tube` without `--keep`, and for two columns that are each headed by a space.

### For the owner to decide
These follow README.md or NOTES.md, but could hurt a user. Each was tried.
1. **A wrong end beside a tailed primer hides an overlap.** Pair a binds 11-150, with a tail on a/R,
   and pair b binds 149-300. With a's end typed as 148, they share a tube, and a/R shows 100.0% bound.
   If every primer has a tail, no end is checked at all. Should a tailed primer's 3' part be checked?
2. **One sequence under two names hides an overlap.** So does a gene that's listed beside its genome.
   Pairs at 11-200 of one copy and 101-300 of the other share a tube, with no warning.
3. **A primer's other matches go unmentioned.** With 50 exact matches on another target in the file,
   its row is as it is without them.
4. **A primer that folds on itself can look perfect.** CAGTGCTCATTTTTGAGCACTG has a stem of nine pairs,
   and shows 100.0% bound at 60 °C. GCGCGGCCGCTTTTGCGGCCGCGC shows 100.0% bound and 100.0% stuck, and
   the line about the weakest says 100.0%.
5. **A pair that lists one primer twice is accepted,** if it has a `start` and an `end`. The other end
   is trusted, but the second primer's 0.0% bound does give it away.
6. **`--keep` gives no report at all if one tube holds an overlap,** so a lab can't see how the rest of
   its tubes do. That's the open question in NOTES.md.
7. **`--keep` refuses two strands that bind too tightly, though they're in different tubes.** It took
   tails of 110 G and C at 0 °C, so it's unlikely to matter.
8. **An empty spreadsheet row above the header,** which is saved as `,,,,,,`, is refused with "there's
   no column called pair". Such a row is skipped anywhere below the header.
