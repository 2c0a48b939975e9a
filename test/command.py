"""What the scripts share: writing a panel, running the built program on it, and reading its report."""
import os
import subprocess
from pathlib import Path

PAIRS_HEADER = "pair,target,forward,reverse,forward_nM,reverse_nM,target_nM"
ENERGIES = Path(__file__).resolve().parent.parent / "example" / "energies.csv"


def reverse_complement(bases):
    return bases[::-1].translate(str.maketrans("ACGT", "TGCA"))


def write_panel(lines, genome):
    """Writes these lines as the pairs file, beside one target that's called genome."""
    Path("pairs.csv").write_text("\n".join(lines) + "\n")
    Path("targets.fasta").write_text(f">genome\n{genome}\n")


def run(temperature, tubes, *options):
    """Runs $PROGRAM. Returns the words of each primer's row in the report, and the lines about dimers."""
    command = [os.environ["PROGRAM"], "pairs.csv", "--targets", "targets.fasta"]
    command += ["--energies", ENERGIES, "--temperature", temperature, "--tubes", tubes, *options]
    report = subprocess.check_output([*map(str, command)], encoding="utf-8")
    shares, _, dimers = report.partition("\nDimers: ")
    _, *lines, last_line = shares.splitlines()
    table = [line.split() for line in lines if line]
    assert last_line.endswith(f"with {weakest(table)}% bound."), last_line
    return table, dimers.splitlines()


def weakest(table):
    """The lowest bound share, in percent."""
    return min(float(row[4].rstrip("%")) for row in table)
