# Reviews

## 2027-01-09, of f67ec9f
No wrong share, dimer or tube was found, and no panic. There are two bugs: a slow run and a refusal.

### What was tried
- 1,000 drawn panels, half of them with `--keep`, against a model written for this review. Energies,
  shares and lists of dimers all agreed, and given tubes with an overlap were refused.
- 4,000 panels from 0 to 100 °C, with primers of 3 to 90 bases and concentrations over the whole range.
  All settled.
- Every move and swap on 300 small panels, and every move and some swaps on eight of about 70 pairs,
  judged by `--keep`. None was left that should have been made, and the slack held. Giving back the
  chosen tubes gave the same table and drawings.
- About 65 odd files and options: separators, quotes, line ends, encodings, files that are cut short or
  doubled, odd tube numbers, pipes and a full disk.
- Times for up to 1,000 pairs: tiled, tailed, cold, with a shared primer, and in many tubes. For 400
  pairs in four tubes, `--dimers -4` took under twice as long on each of six panels.

### Bugs
**1. With ordinary adapter tails, 300 pairs in four tubes take six minutes.** Save this as gen.py:

    import random, sys
    n, tails = int(sys.argv[1]), sys.argv[2:] or ["", ""]
    g = "".join(random.Random(1).choices("ACGT", k=400 * n))
    open("t.fasta", "w").write(f">g\n{g}\n")
    print("pair,target,forward,reverse,forward_nM,reverse_nM,target_nM,start,end")
    for i in range(n):
        s = g[400 * i : 400 * i + 200]
        r = s[-22:][::-1].translate(str.maketrans("ACGT", "TGCA"))
        print(f"p{i},g,{tails[0]}{s[:22]},{tails[1]}{r},200,200,0.01,{400 * i + 1},{400 * i + 200}")

and run it with Illumina's Nextera overhangs:

    python3 gen.py 300 TCGTCGGCAGCGTCAGATGTGTATAAGAGACAG GTCTCGTGGGCTCGGAGATGTGTATAAGAGACAG > p.csv
    tmp/main p.csv --targets t.fasta --energies example/energies.csv --temperature 60 --tubes 4

- *Right:* a report in seconds. README.md allows tails, which are usual in a sequencing lab, and says
  that 300 pairs in four tubes take about 2 seconds. These aren't the very full tubes that may be slow.
- *Seen:* 356 and 383 seconds in two runs on four cores, with nothing printed meanwhile. The same panel
  without the tails takes 5 seconds, and with the tails and `--keep` it takes 2.4.
- Other panels of 300 pairs in four tubes were slow too, though less so: 50 seconds if all list the
  same reverse primer, 16 with TruSeq tails, and 16 with no tails at 37 °C. With the Nextera tails,
  `--keep` on 1,000 pairs in two tubes took 30 seconds, where README.md says about 4.

**2. A file is refused if two columns that aren't used have the same name.** This one is minor.

    sed '1s/$/,Tm,Tm/;2,$s/$/,58,59/' example/pairs.csv > p.csv
    tmp/main p.csv --targets example/targets.fasta --energies example/energies.csv \
      --temperature 62 --tubes 2

- *Right:* example/report.txt. NOTES.md says that other columns are ignored, and a sheet may well have
  a `Tm` for each primer.
- *Seen:* exit 2, with "line 1: two columns have the same name", which doesn't say which. The same
  happens for `tube` and `Tube` without `--keep`, and for two columns that are each headed by a space.

### For the owner to decide
These follow README.md or NOTES.md, but could hurt a user. Each was tried.
1. **A wrong end beside a tailed primer hides an overlap.** Pair a binds 11-150, with a tail on a/R,
   and pair b binds 149-300. With a's end typed as 148, they share a tube, and a/R shows 100.0% bound.
   If every primer has a tail, no end is checked at all. Should a tailed primer's 3' part be checked?
2. **One sequence under two names hides an overlap.** So does a gene that's listed beside its genome.
   Pairs at 11-200 of one copy and 101-300 of the other share a tube, with no warning.
3. **A primer's other matches go unmentioned.** With 50 exact matches on another target in the file,
   its row is as it is without them.
4. **A primer that folds on itself can look perfect.** CAGTGCTCATTTTTGAGCACTG has a stem of nine pairs,
   and shows 100.0% bound at 60 °C. GCGCGGCCGCTTTTGCGGCCGCGC shows 100.0% bound and 100.0% stuck, and
   the line about the weakest says 100.0%.
5. **A pair that lists one primer twice is accepted,** if it has a `start` and an `end`. The other end
   is trusted, but the second primer's 0.0% bound does give it away.
6. **`--keep` gives no report at all if one tube holds an overlap,** so a lab can't see how the rest of
   its tubes do. That's the open question in NOTES.md.
7. **`--keep` refuses two strands that bind too tightly, though they're in different tubes.** It took
   tails of 110 G and C at 0 °C, so it's unlikely to matter.
8. **An empty spreadsheet row above the header,** which is saved as `,,,,,,`, is refused with "there's
   no column called pair". Such a row is skipped anywhere below the header.

## 2027-01-09, second review, of 2f135be
No wrong share, dimer or drawing was found, and no panic. There's one new bug, a minor refusal. The code
hasn't changed since the review above, so its bugs and questions still stand.

### What was tried
- 1,500 panels of up to three pairs, each with a drawn table of energies, against a model written for
  this review. The tables had all, some or no mismatches, and loops that were missing, cheap or below 0.
  Primers were repeated, complementary, palindromic, or of just two letters. Energies, shares and lists
  of dimers agreed, and each of 4,168 drawings added up to its ΔG. The model didn't settle on one panel.
- 8,000 sound CSVs from Python's writer, with each separator and with awkward notes and headings. 572
  were refused, which is the bug below. The rest gave example/report.txt.
- 299 panels of four to seven clinging pairs in two tubes, against every division. On just one did the
  search's weakest primer fall more than a point short of the best, at 82.2% against 86.5%.
- About 35 odd files and options: control characters and wide letters in names, joined FASTA files, and
  energies in the wrong units or cut short.
- Times. 300 pairs on a target of 5 million bases took 2 seconds, and on 100 million took 19. 400 pairs
  in 96 or 400 tubes took under 4, and up to 96 pairs on near-identical strains at most 14.
- `--dimers -4` on 15 panels of 400 pairs, some with plentiful targets, at slacks from 0 to 100. It took
  at most 2.5 times as long, but for one run at 3.5 times, which was under 2 when repeated.

### Bugs
**1. A sound CSV is refused if its notes run over two lines and hold another separator.** This is minor.

    sed '1s/$/,note/;2,$s/$/,"F: lot 1; HPLC\nR: lot 2; HPLC"/' example/pairs.csv > p.csv
    tmp/main p.csv --targets example/targets.fasta --energies example/energies.csv \
      --temperature 62 --tubes 2

- *Right:* example/report.txt. Each note is one quoted cell, as a spreadsheet saves it, and NOTES.md says
  that other columns are ignored. With commas for those semicolons, the file does give that report.
- *Seen:* exit 2, with "there's no column called pair", though that's the file's first column.
- It takes such a note on four of the six rows. A file that's separated by semicolons or tabs is refused
  in the same way if its notes are `"Smith, 2019\nLee, 2020"`. One heading can be enough: with semicolons,
  a column `"Tm, C\n(salt, 50 mM)"` of `58,5`s gives "line 1: an unquoted cell contains a quote".
- Every file that was refused had a line break inside a cell.

### For the owner to decide
These follow README.md, NOTES.md or the rules of CSV, but could hurt a user. Each was tried.
1. **Ditto marks in a spare column drop pairs, with no warning.** A bare `"` opens a quoted cell, and the
   next one closes it, so the row between them becomes part of a note. With the file below, the command
   above exits with 0 and lists four of the six pairs. virus3, the weakest, is one that's missing. A
   spreadsheet would escape the marks, so it takes a file that was typed or written by a script. Should
   a cell that holds what looks like a whole row be refused?

       sed '1s/$/,note/;2s/$/,lot 1/;3,6s/$/,"/;7s/$/,lot 2/' example/pairs.csv > p.csv

2. **Two primers can be left 98% stuck on each other, to gain 0.1% of bound share.** On one panel of five
   pairs, two primers were 98.2% stuck and the weakest was 99.9% bound. Another division had nothing
   stuck, and its weakest was 99.8%. At least five of the 299 panels were much like it. "The weakest comes
   first" is a confirmed rule, but a lab would likely want the other division. `--dimers -4` did part
   these two.
3. **Energies in the wrong units give a report that looks perfect.** With the example's table in kJ, at
   70 °C, the weakest primer shows 100.0% bound, where the right figure is 9.6%. With dS in kcal/(mol·K),
   primers show 100.0% bound too. Only the large ΔGs and stuck shares give it away.
4. **A mismatch at a primer's 3' end goes unmentioned,** though a polymerase would hardly extend it. With
   virus1/F's last base changed to T, and its ends given, it shows 99.9% bound at 55 °C.
5. **A primer that's meant to mismatch its site can't be used if it matches elsewhere on that target,** as
   on a second copy of a gene. Its true `start` and `end` are refused, and nothing overrides that.
