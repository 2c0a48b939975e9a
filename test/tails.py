#!/usr/bin/env python3
"""Checks that adapter tails make the built program, $PROGRAM, take at most ten times as long.

It goes by processor time, since the other scripts run beside it. Given some seeds, it goes by the
clock, and tries each one's target with Nextera's tails and with TruSeq's.
"""
import os
import random
import subprocess
import sys
import time
from pathlib import Path

NEXTERA = ("TCGTCGGCAGCGTCAGATGTGTATAAGAGACAG", "GTCTCGTGGGCTCGGAGATGTGTATAAGAGACAG")
TRUSEQ = ("ACACTCTTTCCCTACACGACGCTCTTCCGATCT", "GACTGGAGTTCAGACGTGTGCTCTTCCGATCT")


def run(seed, tails, clock):
    """Returns the seconds that 300 pairs take in four tubes, and the weakest bound share."""
    genome = "".join(random.Random(seed).choices("ACGT", k=400 * 300))
    rows = ["pair,target,forward,reverse,forward_nM,reverse_nM,target_nM,start,end"]
    for at in range(300):
        start, end = 400 * at + 1, 400 * at + 200
        forward = genome[start - 1 : start + 21]
        reverse = genome[end - 22 : end][::-1].translate(str.maketrans("ACGT", "TGCA"))
        rows.append(f"p{at},g,{tails[0]}{forward},{tails[1]}{reverse},200,200,0.01,{start},{end}")
    Path("pairs.csv").write_text("\n".join(rows) + "\n")
    Path("targets.fasta").write_text(f">g\n{genome}\n")

    energies = Path(__file__).resolve().parent.parent / "example" / "energies.csv"
    command = [os.environ["PROGRAM"], "pairs.csv", "--targets", "targets.fasta"]
    command += ["--energies", energies, "--temperature", "60", "--tubes", "4"]
    started = clock()
    report = subprocess.check_output(command, encoding="utf-8")
    return clock() - started, float(report.split()[-2].rstrip("%"))


def check(seed, tails, clock):
    usual_seconds, _ = run(seed, ("", ""), clock)
    seconds, weakest = run(seed, tails, clock)
    print(f"target {seed}, {tails[0]}: {seconds:.1f} s, against {usual_seconds:.1f}", flush=True)
    assert seconds <= 10 * usual_seconds
    return weakest


for seed in map(int, sys.argv[1:]):
    for tails in [NEXTERA, TRUSEQ]:
        check(seed, tails, time.monotonic)

if not sys.argv[1:]:
    assert check(1, NEXTERA, lambda: os.times().children_user) >= 42.6
