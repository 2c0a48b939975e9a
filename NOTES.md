# Notes

## Rules that must always hold
1. Every primer goes in exactly one tube, always with its partner.
2. Pairs whose target stretches overlap never share a tube, even with `--keep`.
3. A request is refused for lack of tubes exactly when no division could keep rule 2.
4. A sequence with an unknown letter is rejected, with the position of the first one.
5. The energy used for two strands in the equilibrium is that of their strongest alignment.
6. The shares that I'm shown are those of the whole tube at equilibrium: no strand is lost or made up.
7. Without `--dimers`, swapping never lowers the weakest bound share that the report would show.
8. If all my primers match their targets letter for letter, each one's 5' end is at an end of its
   pair's reported stretch, whether or not I give `start` and `end`.
9. A `start` and an `end` that fit the primers are never refused for contradicting them.
10. With `--dimers`, every dimer in a reported tube is listed once, and nothing else is.
11. `--dimers` never leaves more dimers than I'd have without it, nor costs any primer more than the
    slack, in its bound share or its stuck share.
12. A report under `--keep` shows each pair in the tube that I gave it.
13. A tube's energies, shares, competitors and dimers are the same whether I gave that tube or the
    command chose it.
14. A stray quote never makes a row of my files vanish without a word.
15. Apart from the refusal for a stray quote, what a spare column holds or is called never changes the
    answer for a sound file.

## Other rules
### Shares and competitors
- A primer can show as 100% bound and 100% stuck, since a trace of it is enough to cover a scarce target.
- Each site is a strand of its own, as long as its primer, at its pair's `target_nM`.
- Primers in one tube that have the same sequence act as one, under the name of the first that's listed.
  - They count together toward their sites' bound shares. So with plentiful targets, three pairs that
    list one primer show 33.3% together and 100% apart.
  - They aren't stuck on each other's sites, though those sites compete for them.
  - They're one competitor, and they make their dimers once. A dimer that's in two tubes counts twice.
- A single mismatch costs its two steps or a loop of two bases, whichever is less.

### Choosing the tubes
- Divisions are compared by their bound shares from the weakest up, at the 0.1% that's shown, even if a
  stronger primer loses more. If those are all level, the one with less stuck in total wins.
- When a pair moves, the pairs that overlaps force along change places between the same two tubes, and
  never go to a third.
- Tubes needn't be equally full, and an empty one isn't listed.
- The same input gives the same report. Of equally strong alignments any may be drawn, but always the
  same one.

### Where the primers lie
- Targets are linear.
- Either primer of a pair may be the one that reads as the target is written. A primer that's found
  binds the end where it's found. With a given `start` and `end`, the two go whichever way round binds
  more strongly, and on a tie the forward one goes at the start.
- A primer that's its own reverse complement matches both strands, so it needs a `start` and an `end`.
- A primer's nearest match is the one that the smallest change of `start` or `end` would fit. A tie goes
  to the match that begins lowest on the target as it's written, and then to pointing right.
- If a pair is refused for where its primers lie, and both match but nowhere facing each other, the
  message begins by saying so, with or without a `start` and an `end`. It doesn't advise giving them.

### Reading the files
- N and the other ambiguity codes, U, and a space or a CR inside a sequence are unknown letters, in
  targets too.
- A FASTA header line is refused if it has a CR with more than white space after it, even before the `>`.
- A CSV may be separated by commas, semicolons, tabs or bars, whichever finds the most of the required
  columns in its header. Its columns may come in any order and case.
- A column's name may be repeated unless this run reads it, so `tube` may repeat without `--keep`.
- A CSV line that's empty, or only spaces and tabs, is skipped, before the header too, and still counts
  in line numbers. Inside a quoted cell, it's part of the cell. A row of empty cells is skipped too, but
  one that has only a note in a spare column is refused.
- For the limit on a quoted cell, a bare CR is a line break too.
- A `tube` cell is read as `start` and `end` are, so `03` and `+3` are tube 3, and `3.0` is refused.
- A step may be written from either strand, and may be repeated if its energy is the same.
- Temperatures are from 0 to 100 °C, concentrations from 1e-12 to 1e9 nM, and dH and dS within ±1000.
- A duplex with a binding constant above 1e217 L/mol is refused, even if `--keep` has its strands in
  different tubes, since floats can't hold its equilibrium. With real energies that takes some 90 bases
  of G and C at 0 °C, or 200 at 60 °C.

### Which refusal comes first
- Only the first mistake in the files is reported.
  - A row's quotes are checked before its number of cells.
  - A step's ΔG at 37 °C, or a pair's `tube`, is checked after the rest of its row, and before the next.
- Overlaps in my own tubes are looked for once the files have no mistakes. The refusal names the first
  pair in the file that overlaps an earlier one in its tube, and the earliest of those.

### Dimers
- A dimer's ΔG is that of the strongest alignment in which the primer extends, even if another kind is
  stronger. If each primer extends on the other, the stronger is shown, and on a tie the earlier
  primer extends. "Earlier" goes by the pairs file, forward before reverse.
- Energies and shares are compared as they're shown, to 0.1. KCAL and POINTS aren't rounded, so
  `--dimers -3.95` acts as -4, and `--slack 0.19` as 0.1.
- Dimers are listed by tube, then strongest first, then earliest extending primer, then earliest other.
- In a drawing, the `-` that fills out the shorter side of a loop comes after that side's bases.
