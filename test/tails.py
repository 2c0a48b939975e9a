#!/usr/bin/env python3
"""Checks that adapter tails make the built program, $PROGRAM, take at most ten times as long.

It goes by processor time, since the other scripts run beside it. Given some seeds, it goes by the
clock, and tries each one's target with Nextera's tails and with TruSeq's.
"""
import os
import random
import sys
import time

from command import PAIRS_HEADER, reverse_complement, run, weakest, write_panel

NEXTERA = ("TCGTCGGCAGCGTCAGATGTGTATAAGAGACAG", "GTCTCGTGGGCTCGGAGATGTGTATAAGAGACAG")
TRUSEQ = ("ACACTCTTTCCCTACACGACGCTCTTCCGATCT", "GACTGGAGTTCAGACGTGTGCTCTTCCGATCT")


def time_panel(seed, tails, clock):
    """Returns the seconds that 300 pairs take in four tubes, and the weakest bound share."""
    genome = "".join(random.Random(seed).choices("ACGT", k=400 * 300))
    rows = [f"{PAIRS_HEADER},start,end"]
    for at in range(300):
        start, end = 400 * at + 1, 400 * at + 200
        forward = genome[start - 1 : start + 21]
        reverse = reverse_complement(genome[end - 22 : end])
        rows.append(f"p{at},genome,{tails[0]}{forward},{tails[1]}{reverse},200,200,0.01,{start},{end}")
    write_panel(rows, genome)

    started = clock()
    table, _ = run(60, 4)
    return clock() - started, weakest(table)


def check(seed, tails, clock):
    usual_seconds, _ = time_panel(seed, ("", ""), clock)
    seconds, least_bound = time_panel(seed, tails, clock)
    print(f"target {seed}, {tails[0]}: {seconds:.1f} s, against {usual_seconds:.1f}", flush=True)
    assert seconds <= 10 * usual_seconds
    return least_bound


for seed in map(int, sys.argv[1:]):
    for tails in [NEXTERA, TRUSEQ]:
        check(seed, tails, time.monotonic)

if not sys.argv[1:]:
    assert check(1, NEXTERA, lambda: os.times().children_user) >= 42.6
