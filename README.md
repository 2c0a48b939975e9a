# Primers That Stick Together

A sequencing lab often copies many pieces of DNA in one PCR, by mixing many primers in a tube. Some of
those primers cling to each other and not to the DNA. This command divides them among tubes so that
they interfere least, and reports how well each one binds and what most gets in its way.

A **primer** is a short strand of DNA, and a **target** is a longer sequence that you want to copy part
of. Primers come in **pairs**, a forward one and a reverse one, and all your pairs make a **panel**. A
pair's **stretch** is the part of its target that it copies, from one primer to the other with both
included. A primer's **site** is the piece of the target that it's meant to bind, at its own end of the
stretch.

The command finds the strongest alignment of every primer with every other primer and every site. It
solves each tube's binding equilibrium, and swaps pairs between tubes to improve the weakest primer.
Every primer goes in exactly one tube, with its partner. Two pairs never share a tube if their stretches
**overlap**, which means that they have a base of the same target in common.

## Running it
Give the command a file of pairs, a file of targets, a table of pairing energies, the annealing
temperature in °C, and how many tubes it may use. These lines build it and run it on the files in
example/.

    stet build
    tmp/main example/pairs.csv --targets example/targets.fasta --energies example/energies.csv \
      --temperature 62 --tubes 2

It prints a row for each primer.

    tube  primer    stretch           ΔG  bound  stuck  main competitor          ΔG  takes
       1  virus2/F  virus:131-290  -13.2  98.8%   0.0%  geneA/F                -2.0   0.0%
       1  virus2/R  virus:131-290  -12.3  95.6%   0.0%  virus2/F, on its site  -3.4   0.0%
       1  geneA/F   geneA:21-160   -13.1  98.6%   0.0%  virus2/F               -2.0   0.0%
       1  geneA/R   geneA:21-160   -12.5  96.6%   0.0%  itself                 -1.4   0.0%

       2  virus1/F  virus:11-170   -13.0  98.4%   1.2%  itself                 -7.4   1.2%
       2  virus1/R  virus:11-170   -13.6  99.3%   0.0%  geneB/F                -2.1   0.0%
       2  virus3/F  virus:251-410  -11.8  90.9%   0.0%  virus1/R               -1.2   0.0%
       2  virus3/R  virus:251-410  -13.1  98.6%   0.0%  geneB/F                -3.1   0.0%
       2  geneB/F   geneB:16-150   -14.0  99.7%   0.0%  virus3/R               -3.1   0.0%
       2  geneB/R   geneB:16-150   -12.6  96.8%   0.0%  virus1/R               -2.0   0.0%
       2  geneC/F   geneC:31-170   -12.9  98.0%   0.0%  virus1/F               -1.9   0.0%
       2  geneC/R   geneC:31-170   -13.5  99.2%   0.0%  virus1/R               -1.3   0.0%

    The weakest primer is virus3/F, with 90.9% bound.

- **bound** is the primer's duplex with its own site, as a share of the scarcer of the two. With the
  usual excess of primer, that's the share of the target that carries it. The **weakest** primer is the
  one with the lowest bound share.
- **stuck** is the share of the primer that's held by anything but a site that it's listed for.
- The **main competitor** is the strand that **takes** the largest share of the primer, or of its site.
- Each **ΔG** is the free energy of a strongest alignment, in kcal/mol, and lower is stronger. The first
  is with the primer's site, and the second is the competitor's.

The command exits with 1 if the overlaps need more tubes than you allowed, and says how many. It exits
with 2 for a mistake in a file or an option, and with 3 if it couldn't finish.

## The three files
### Pairs
The pairs file is a CSV with the columns `pair`, `target`, `forward`, `reverse`, `forward_nM`,
`reverse_nM` and `target_nM`. They hold the pair's name, its target's name, its two primers, and the
concentrations of those three. Primers are written 5' to 3', in A, C, G and T of either case. Any other
letter is rejected with its position.

The command finds a pair's stretch from its primers. That won't work if a primer matches in more than
one place, or has a mismatch, or has a **tail** of extra bases at its 5' end, such as an adapter. Then
give the stretch in the columns `start` and `end`, counting from 1 with both included.

A given `start` and `end` are checked against each primer that matches its own target letter for
letter, anywhere and on either strand. One of its matches has to fit: it reads as the target is
written and begins at `start`, or it's on the other strand and ends at `end`. If none does, the pair
is refused, and the message gives the nearest match.

**A primer that matches nowhere, as with a tail or a mismatch, is trusted, and a wrong end there can
hide an overlap.** Its partner is still checked. Two primers that fit only at the same end, as when a
pair lists one primer twice, are accepted. The other end is then trusted too, and can hide an overlap.

### Targets
The targets file is a FASTA file. A target's name is the first word of its header. Lines end in LF or
CR LF, and a file with bare CR line ends is refused.

### Energies
The energies file is a CSV with the columns `step`, `dH` (kcal/mol) and `dS` (cal/(mol·K)). No
correction is made for salt, so use values for your buffer. The example's are only for illustration.

| `step` | Its energy is for | If it's left out |
|-|-|-|
| the ten such as `CA/GT` | 5'-CA-3' paired with 3'-GT-5' | refused |
| `initiation` | each duplex | refused |
| `terminal_AT` | each end of a duplex that's an A·T pair | 0 |
| others such as `CG/GT` | a pair beside a single mismatch | that mismatch is only a loop |
| `loop_start` and `unpaired` | each bulge or internal loop, and each base in it | no loops form |

One of the ten steps is refused if its ΔG at 37 °C is below -5 kcal/mol, whatever your temperature is.
That catches a table in kJ, or with `dS` in kcal/(mol·K). Wrong units that make the steps weaker, such
as `dS` alone in joules, aren't caught.

### Stray quotes
In both CSV files, a stray `"`, such as a ditto mark, opens a quoted cell that runs on to the next one,
and could swallow the rows in between. So below the header, a quoted cell is refused if it holds a line
break and at least as many of the file's separators as the header has between its columns. The message
gives the line where its row begins.

A row is also refused if, without the quotes, two of its lines would each look like a real row, and the
header is refused if one would. A line **looks like a real row** if it has at least as many cells as the
header and, in the pairs file, a known `target` and a number for `target_nM`. In the energies file, it
needs a number for `dH`, and a `step` that's shaped like `CA/GT` or is one of the four words in the table
above. The price is that a sound file is refused if one of its headings has a line that's a whole row.

## Dimers that a polymerase can extend
A primer whose 3' end sits on another gets extended, and the copy can swamp the run, even though the
primer shows as 0.0% stuck. `--dimers KCAL` moves pairs to part such dimers, and lists any that remain.
Adding `--dimers -2` to the first command prints the table, and then these lines.

    Dimers: 2 (2 without --dimers).

    tube 1: virus1/F extends on itself, ΔG -7.4, within a pair
    5' TACCTTACTATCGCGCGA
                 ||||||||
    3'           AGCGCGCTATCATTCCAT

    tube 1: geneB/F extends on itself, ΔG -2.9, within a pair
    5' TTCGGTTCCGTTCTGCAG
                   ||||||
    3'             GACGTCTTGCCTTGGCTT

The extending primer is on top, and `-` fills out the shorter side of a loop. **Within a pair** means
that it's one primer, or that one pair in the tube lists both, so only new primers can cure it. The
tubes are numbered in the order of their earliest pairs, so they may differ from the usual ones even if
nothing moved. The command exits with 0 even if dimers remain.

- A primer **extends** on another, or on itself, if its last three bases pair with three neighboring
  bases, and leave at least one on the other's 5' side to copy. Two primers in a tube are one dimer if
  either extends on the other with a ΔG at or below KCAL, which has to be below 0.
- **Start from `--dimers -4`.** With the example's energies at 60 °C, that's some six or seven paired
  bases. Try -3 if few are left, or -5 if there are too many to part. Every ΔG depends on your table
  and temperature, and this limit hasn't been checked against an experiment.
- `--slack POINTS` is what parting may cost, from 0 to 100, and 1 by default. Compared with the report
  without `--dimers`, no primer's bound share falls, nor its stuck share rises, by more percentage
  points than that. So the weakest may get weaker, by that much.
- Within the slack, fewer dimers wins, and the usual comparison breaks ties. A division with fewer may
  exist, but in a panel of any size, no move of a pair nor swap of two would lower the count.

## Tubes that you already use
`--keep` reports on your own tubes. Give the pairs file one more column, `tube`, and each pair goes in
the tube that's written there. Nothing is moved or swapped, even if that would help. example/mixed.csv
has the same pairs as above, in tubes 12 and 3.

    tmp/main example/mixed.csv --targets example/targets.fasta --energies example/energies.csv \
      --temperature 62 --tubes 12 --keep

The report has the same form.

    tube  primer    stretch           ΔG  bound  stuck  main competitor     ΔG  takes
       3  virus2/F  virus:131-290  -13.2  98.3%  28.7%  geneB/R           -9.9  28.7%
       3  virus2/R  virus:131-290  -12.3  95.6%   0.0%  geneB/R           -3.4   0.0%
       3  geneB/F   geneB:16-150   -14.0  99.7%   0.0%  itself            -2.9   0.0%
       3  geneB/R   geneB:16-150   -12.6  95.6%  28.7%  virus2/F          -9.9  28.7%
       3  geneC/F   geneC:31-170   -12.9  98.0%   0.0%  virus2/R          -1.3   0.0%
       3  geneC/R   geneC:31-170   -13.5  99.2%   0.0%  virus2/F          -2.2   0.0%

      12  virus1/F  virus:11-170   -13.0  98.4%   1.2%  itself            -7.4   1.2%
      12  virus1/R  virus:11-170   -13.6  98.0%  66.5%  geneA/F          -11.5  66.5%
      12  virus3/F  virus:251-410  -11.8  90.9%   0.0%  virus1/F          -1.2   0.0%
      12  virus3/R  virus:251-410  -13.1  98.6%   0.0%  virus3/F          -0.9   0.0%
      12  geneA/F   geneA:21-160   -13.1  96.0%  66.5%  virus1/R         -11.5  66.5%
      12  geneA/R   geneA:21-160   -12.5  96.6%   0.0%  itself            -1.4   0.0%

    The weakest primer is virus3/F, with 90.9% bound.

Here virus1/R and geneA/F are two thirds stuck on each other, which the command's own division avoids.

- Each cell is a whole number from 1 to `--tubes`, which is still required. Anything else, an empty
  cell or a file without the column exits with 2. Without `--keep`, the column is ignored.
- The tubes are shown under your numbers, lowest first, with their pairs in the file's order.
- With `--dimers`, the dimers in your tubes are listed and drawn under your numbers. None are parted,
  so the two counts are the same. `--slack` is still checked, but has no effect.
- **Pairs whose stretches overlap still can't share a tube.** If you put two together, it prints no
  report, and exits with 1. It names the two pairs and their tube, or, if no division into `--tubes`
  could part the overlaps, says how many tubes they need.

## Limits
- The search stops when no move or swap helps, so a better division may exist. Above 64 pairs it tries
  every move, and every swap of the weakest primer's pair, but of the other swaps only those that look
  promising. With `--dimers` it also tries every swap that would lower the count.
- The weakest bound share comes first, even if that leaves two primers mostly stuck.
- A mismatch at a primer's 3' end isn't pointed out, and nor are a primer's other matches.
- A primer that's meant to mismatch its site is refused if it matches elsewhere on that target.
- The model has no hairpins or dangling ends. Of the targets, it has only the sites of the tube's own
  primers, which don't bind each other. So a primer's other matches don't compete for it.

## How long it takes
On four cores, 300 pairs in four tubes take a few seconds, or usually 10 to 15 with Nextera tails. A
panel of 1,000 pairs in eight tubes takes about a minute. Fuller tubes are much slower, so the same panel
in two takes over a quarter of an hour. `--dimers` usually takes up to twice as long. `--keep` has no
search, and takes about 4 seconds for 1,000 pairs.

## What's proved, and what's tested
### Proved
The compiler proves these rules for every input. src/division.stet states the main ones. The proofs rely
on the standard library's claims.

*Tubes*
- The report lists each primer once, under its own name, with its partner, in one of the tubes that
  were allowed.
- No tube has two stretches with a base in common, whether the command chose it or you gave it. That
  goes by the stretches as they're reported. So it misses an overlap that's hidden by a wrong end that
  was trusted, or by one sequence that's in the targets under two names.
- A request is refused for lack of tubes only if no division could part the overlaps, and the refusal
  works out the fewest tubes that will do. Otherwise the search always has a division to start from.
- Without `--dimers` or `--keep`, the weakest bound share, to the 0.1% that's shown, is no lower than
  in the division that the search started from. That the search improves on it is only tested.
- A primer's shares and main competitor come from solving the tube that it's listed in.

*With `--dimers`*
- Each dimer in a reported tube is listed once, under that tube, and nothing else is. That holds with
  `--keep` too. Whether one primer extends on another at or below the limit, and with what ΔG, is only
  tested.
- There are no more dimers than without `--dimers`, and the count that's given for those is right.
- No primer's bound share falls, nor its stuck share rises, by more than the slack, as they're shown.
  Turning POINTS into tenths of a percent is only tested.

*With `--keep`*
- Each pair is listed under the number in its `tube` cell. A cell passes exactly when it's a whole
  number from 1 to `--tubes`, and otherwise the mistake has its line.
- Your tubes pass the check for overlaps exactly when none holds two pairs that overlap. Two pairs that
  are picked for a refusal do overlap, and were given the same tube.
- A primer has the same energy, shares and main competitor as it would if the command had chosen that
  tube from the same file.

*Sequences and stretches*
- A primer or a target that's accepted has only A, C, G and T, and is read letter for letter. When one
  is rejected for a letter, the mistake has its line and the position of the first such letter,
  counted across all of a target's lines.
- Without a `start` and an `end`, a primer is found on its target exactly when it matches once, counting
  both strands. If it isn't found, the reason and the positions for the message are true.
- A stretch that's found begins with one primer and ends with the other's complement, and each site
  is its primer's complement. A stretch that you give runs from `start` to `end`, with a site at each end.
- If a primer matches its target letter for letter, one of its matches begins at an end of its stretch
  and points inward, whether the stretch was found or given.
- A `start` and an `end` that lie on the target, in order, pass their check exactly when neither primer
  contradicts them. The match that's picked for a refusal is real, and the nearest to fitting.
- The check that primers don't face each other is true exactly when both match their target, and no
  two of their matches face. That a refusal then says so is only tested.

The proofs don't say that any energy or share has the right value. They begin once the files are split
into cells and lines, and end before the text is printed. In the table's rows, they cover just the tube
and the primer's name. They don't say that a run will finish, or how soon.

### Checked on every run
The command checks that each strand's free and bound amounts add up to its total, to one part in 10¹⁰.

### Only tested
- Tests cover splitting the files into cells and lines, reading the energies and concentrations, naming
  the targets and primers, and accepting sound files.
- Stray quotes lose no row, and spare columns change nothing. src/sheets.tests tries both in each CSV
  file. The limit on a step's ΔG is tested on either side, for every row of the example.
- The command hands the right files and options to the proved parts, and passes their mistakes on.
- The solver is given all of a tube's concentrations and energies, and its results come back in the
  primers' order.
- When a pair's ends are given, it goes the right way round, and its forward primer is checked first.
- An alignment is the strongest there is. The test compares it with trying them all.
- The equilibrium settles, and every printed energy, share and main competitor is right.
  src/drawn.tests runs the command on drawn panels of up to five pairs, with unequal concentrations,
  plentiful targets and repeated primers. It compares the report with src/model.tests, which shares no
  code with the program. Another test checks that a primer loses no more than its main competitor can
  explain. No result has been compared with another tool or with an experiment.
- A duplex is refused as too tight only if its binding constant is above 1e217 L/mol. That's tested to
  one part in 10⁹ on either side.
- The search ends, and leaves no move that would help, nor a swap of the weakest primer's pair. In a
  small panel it leaves no helpful swap at all.
- An extension is the strongest of its kind, and each dimer has the right order, names, drawing and
  "within a pair". They're compared with src/model.tests on drawn panels, as is the tubes' numbering.
- With `--keep`, the tubes and their pairs are in order, and the right mistake or overlap is named first.
  Giving back the tubes that the command chose prints the same table and drawings. These reports are
  compared with src/model.tests on drawn panels too.
- `--dimers` leaves no move or swap that would lower the count within the slack. The test tries them all
  on panels of up to seven pairs, with and without the forecast that large panels use. The search rests
  on two shortcuts, src/tally.stet and src/screen.stet, and each is tested against doing without it.
- 400 pairs in four tubes take at most three times as long with `--dimers -4` as without. 300 pairs in
  four tubes take at most ten times as long with Nextera or TruSeq tails as without. test/tails.py times
  one panel with tails, and you can run slow/speed.sh for the rest.
- Tests also cover rounding a share, laying out the table and the messages, the line about the weakest,
  and the exit codes.
