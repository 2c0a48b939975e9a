#!/usr/bin/env python3
"""Runs the built program, $PROGRAM, on a large made-up panel, and checks the rules in its report.

To try another size by hand, pass the numbers of pairs and tubes, and the temperature.
"""
import os
import random
import subprocess
import sys
from pathlib import Path

pair_count, tubes, temperature = map(int, sys.argv[1:] or [300, 4, 62])
rng = random.Random(1)


def random_bases(length):
    return "".join(rng.choices("ACGT", k=length))


def reverse_complement(bases):
    return bases[::-1].translate(str.maketrans("ACGT", "TGCA"))


def new_primer():
    """A primer of middling GC content. One in four clings to an earlier one."""
    while True:
        bases = random_bases(20)
        if primers and rng.random() < 0.25:
            shared = rng.randint(10, 16)
            bases = bases[shared:] + reverse_complement(rng.choice(primers)[:shared])
        is_new = bases not in primers and reverse_complement(bases) not in primers
        if is_new and 9 <= bases.count("G") + bases.count("C") <= 12:
            return bases


primers = []
for _ in range(2 * pair_count):
    primers.append(new_primer())
rng.shuffle(primers)

# A third of the stretches overlap the next one.
genome = list(random_bases(300 * pair_count + 100))
stretches = {}
rows = ["pair,target,forward,reverse,forward_nM,reverse_nM,target_nM"]
for at in range(pair_count):
    forward, reverse = primers[2 * at : 2 * at + 2]
    start, end = 300 * at + 1, 300 * at + rng.choice([200, 250, 380])
    genome[start - 1 : start + 19] = forward
    genome[end - 20 : end] = reverse_complement(reverse)
    stretches[f"p{at}"] = (start, end)
    rows.append(f"p{at},genome,{forward},{reverse},200,200,0.01")
Path("pairs.csv").write_text("\n".join(rows) + "\n")
Path("targets.fasta").write_text(">genome\n" + "".join(genome) + "\n")


def run(tube_count):
    """Returns the words of each primer's row in the report."""
    energies = Path(__file__).resolve().parent.parent / "example" / "energies.csv"
    command = [os.environ["PROGRAM"], "pairs.csv", "--targets", "targets.fasta"]
    command += ["--energies", energies, "--temperature", temperature, "--tubes", tube_count]
    report = subprocess.check_output(list(map(str, command)), encoding="utf-8")
    return [line.split() for line in report.splitlines()[1:-1] if line]


def weakest(table):
    return min(float(row[4].rstrip("%")) for row in table)


def badly_stuck(table):
    return sum(float(row[5].rstrip("%")) > 10 for row in table)


table = run(tubes)
assert sorted(row[1] for row in table) == sorted(f"{p}/{side}" for p in stretches for side in "FR")
tube_of = {row[1]: int(row[0]) for row in table}
assert all(1 <= tube <= tubes for tube in tube_of.values())
for row in table:
    assert row[2] == "genome:%d-%d" % stretches[row[1][:-2]], row
for pair, (start, end) in stretches.items():
    assert tube_of[f"{pair}/F"] == tube_of[f"{pair}/R"], pair
    for other, (other_start, other_end) in stretches.items():
        if other != pair and start <= other_end and other_start <= end:
            assert tube_of[f"{pair}/F"] != tube_of[f"{other}/F"], (pair, other)

# The division should be nearly as good as giving each pair a tube of its own.
apart = run(pair_count)
print(f"weakest: {weakest(table)}%, against {weakest(apart)}% apart")
print(f"over 10% stuck: {badly_stuck(table)} primers, against {badly_stuck(apart)} apart")
assert weakest(table) >= weakest(apart) - 0.5
assert badly_stuck(table) <= badly_stuck(apart) + 4
