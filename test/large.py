#!/usr/bin/env python3
"""Runs the built program, $PROGRAM, on a large made-up panel, and checks the rules in its report.

To try another size by hand, pass the numbers of pairs and tubes, and the temperature.
"""
import random
import re
import sys
import time

from command import PAIRS_HEADER, reverse_complement, run, weakest, write_panel

pair_count, tubes, temperature = map(int, sys.argv[1:] or [300, 4, 62])
rng = random.Random(1)


def random_bases(length):
    return "".join(rng.choices("ACGT", k=length))


def new_primer():
    """A primer of middling GC content. One in four clings to an earlier one."""
    while True:
        bases = random_bases(20)
        if primers and rng.random() < 0.25:
            shared = rng.randint(10, 16)
            bases = bases[shared:] + reverse_complement(rng.choice(primers)[:shared])
        is_new = bases not in primers and reverse_complement(bases) not in primers
        if is_new and 9 <= bases.count("G") + bases.count("C") <= 12:
            return bases


primers = []
for _ in range(2 * pair_count):
    primers.append(new_primer())
rng.shuffle(primers)

# A third of the stretches overlap the next one.
genome = list(random_bases(300 * pair_count + 100))
stretches = {}
rows = [PAIRS_HEADER]
for at in range(pair_count):
    forward, reverse = primers[2 * at : 2 * at + 2]
    start, end = 300 * at + 1, 300 * at + rng.choice([200, 250, 380])
    genome[start - 1 : start + 19] = forward
    genome[end - 20 : end] = reverse_complement(reverse)
    stretches[f"p{at}"] = (start, end)
    rows.append(f"p{at},genome,{forward},{reverse},200,200,0.01")
genome = "".join(genome)
write_panel(rows, genome)


def tenths(percent):
    return round(10 * float(percent.rstrip("%")))


def badly_stuck(table):
    return sum(float(row[5].rstrip("%")) > 10 for row in table)


def check_division(table):
    assert sorted(row[1] for row in table) == sorted(f"{p}/{side}" for p in stretches for side in "FR")
    tube_of = {row[1]: int(row[0]) for row in table}
    assert all(1 <= tube <= tubes for tube in tube_of.values())
    for row in table:
        assert row[2] == "genome:%d-%d" % stretches[row[1][:-2]], row
    for pair, (start, end) in stretches.items():
        assert tube_of[f"{pair}/F"] == tube_of[f"{pair}/R"], pair
        for other, (other_start, other_end) in stretches.items():
            if other != pair and start <= other_end and other_start <= end:
                assert tube_of[f"{pair}/F"] != tube_of[f"{other}/F"], (pair, other)


started = time.monotonic()
table, _ = run(temperature, tubes)
usual_seconds = time.monotonic() - started
check_division(table)

# The division should be nearly as good as giving each pair a tube of its own.
apart, _ = run(temperature, pair_count)
print(f"weakest: {weakest(table)}%, against {weakest(apart)}% apart")
print(f"over 10% stuck: {badly_stuck(table)} primers, against {badly_stuck(apart)} apart")
assert weakest(table) >= weakest(apart) - 0.5
assert badly_stuck(table) <= badly_stuck(apart) + 4

# Parting dimers keeps the rules and the slack. With no slack, nearly every swap is turned down.
usual = {row[1]: row for row in table}
for slack in [1, 0]:
    started = time.monotonic()
    parted, dimers = run(temperature, tubes, "--dimers", "-4", "--slack", str(slack))
    seconds = time.monotonic() - started
    print(f"slack {slack}: {dimers[0]} It took {seconds:.1f} s, against {usual_seconds:.1f}")
    check_division(parted)
    for row in parted:
        assert tenths(usual[row[1]][4]) - tenths(row[4]) <= 10 * slack, row
        assert tenths(row[5]) - tenths(usual[row[1]][5]) <= 10 * slack, row

    left, before = map(int, re.findall(r"\d+", dimers[0]))
    assert left == sum(line.startswith("tube ") for line in dimers)
    assert left < before if slack else left <= before
    if (pair_count, tubes) == (400, 4):  # the size that's promised, which slow/speed.sh runs
        assert seconds <= 3 * usual_seconds


# Keeping the tubes that the command chose gives the same rows and dimers.
def keep(chosen, *options):
    tube_of = {row[1]: row[0] for row in chosen}
    cells = ["tube"] + [tube_of[f"{pair}/F"] for pair in stretches]
    write_panel([f"{row},{cell}" for row, cell in zip(rows, cells)], genome)
    return run(temperature, tubes, "--keep", *options)


assert keep(table) == (table, [])
assert keep(parted, "--dimers", "-4") == (parted, [f"{left} ({left} without --dimers).", *dimers[1:]])
