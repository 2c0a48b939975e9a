// Runs the real main on a simulated machine, for the tests of the whole command.
import server/scenarios { CommandResult, run_command }
import ./main
import ./samples

// The arguments that name the machine's three files.
pub const inputs = "pairs.csv --targets targets.fasta --energies energies.csv"

// The machine starts with these two files, and the example's energies.
pub fn with_files(pairs: Str, fasta: Str, scene: fn()) {
  energies = samples.energies_text()
  files = [
    ("pairs.csv", pairs.bytes),
    ("targets.fasta", fasta.bytes),
    ("energies.csv", energies.bytes),
  ]
  scenarios.run(main.main, autostart: false, files: files, scene)
}

pub fn run_at_60(options: Str) -> CommandResult {
  run_command("{inputs} --temperature 60 {options}")
}

pub fn refused(exit_code: u8, message: Str) -> CommandResult {
  CommandResult { exit_code, stderr: "primers: {message}\n" }
}
