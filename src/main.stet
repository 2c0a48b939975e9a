// The command: it reads the three files, divides the primers among tubes and prints the report.
import cli
import io
import system
import ./division
import ./energies { Celsius, Energies }
import ./equilibrium { NotSettled }
import ./input
import ./panel { Panel }
import ./parting
import ./plan { Clash, Crowd }
import ./report
import ./strands { TooTight }
import ./targets { Target }

type TubeCount = Int where it >= 1
type DimerLimit = F64 where it < 0.0 and it.is_finite(), "has to be a number below 0"
type Points = F64 where 0.0 <= it <= 100.0, "has to be from 0 to 100"

const default_slack = 1.0

// Divides pairs of primers among tubes so that they interfere least, and reports how well each
// primer binds its target.
data Options {
  pairs: cli.File,       // CSV of pair, target, forward, reverse, forward_nM, reverse_nM, target_nM
  targets: cli.File,     // FASTA of the sequences that the primers bind
  energies: cli.File,    // CSV of step, dH in kcal/mol, dS in cal/(mol K)
  temperature: Celsius,  // the annealing temperature
  tubes: TubeCount,      // how many tubes may be used
  keep: Bool,            // leave each pair in the tube that's in its column called tube
  dimers: DimerLimit?,   // part and list the dimers that can be extended, at or below this ΔG
  slack: Points?,        // the percentage points that this may cost a primer (default: 1)
} where slack is none or dimers is not none, "--slack needs --dimers"

Options is cli.Cli {
  pairs as "PAIRS",
  temperature as "--temperature CELSIUS",
  dimers as "--dimers KCAL",
  slack as "--slack POINTS"
}

// Each holds the message for the user.
type Failure = overlap(Text) | bad_input(Text) | unfinished(Text)

fn load<T: Owned>(file: cli.File, parse: fn(Str) -> T fails input.Mistake) -> T {
  bytes = io.read(file.path()) catch e { fail Failure.bad_input("{e.unquoted()}") }

  // A byte that isn't UTF-8 does no harm in a note, and in a sequence it's an unknown letter.
  parse(bytes.utf8_lossy()) catch mistake { fail Failure.bad_input("{file.text()}: {mistake}") }
}

// Returns the report.
fn divide(request: Panel, target_list: [Target], energy_table: Energies, options: Options) -> Text {
  (pairs, tubes) = (request.pairs, options.tubes)
  match (request.given_tubes, options.dimers) {
    (none, none) => report.division(division.of(pairs, energy_table, tubes), target_list)
    (some(given), none) =>
      report.division(division.keeping(pairs, energy_table, tubes, given), target_list)
    (none, some(limit)) => {
      slack = parting.slack_of(options.slack else default_slack)
      parted = division.parting_dimers(pairs, energy_table, tubes, limit, slack)
      report.with_dimers(parted, pairs, target_list)
    }
    (some(given), some(limit)) => {
      kept = division.keeping_dimers(pairs, energy_table, tubes, given, limit)
      report.with_dimers(kept, pairs, target_list)
    }
  }
}

fn run(options: Options) {
  energy_table = load(options.energies, text => energies.read(text, options.temperature))
  target_list = load(options.targets, text => targets.read(text))
  request = load(
    options.pairs,
    text => panel.read(text, target_list, energy_table, options.tubes, options.keep),
  )

  output = divide(request, target_list, energy_table, options) catch e {
    fail match e {
      Crowd(crowd) => Failure.overlap(report.refusal(crowd, request.pairs, target_list))
      Clash(clash) => Failure.overlap(report.clash(clash, request.pairs, target_list))
      TooTight(strands) => Failure.bad_input("{strands}")
      NotSettled(_) => Failure.unfinished("a tube's equilibrium didn't settle")
    }
  }

  io.with_stdout(add => add(output)) catch e {
    fail Failure.unfinished("the output is incomplete: {e.text()}")
  }
}

fn main() -> u8 {
  options = cli.read<Options>("primers") catch e { return cli.report(e) }
  run(options) catch failure {
    (exit_code, message) = match failure {
      :overlap(why) => (u8(1), why)
      :bad_input(why) => (u8(2), why)
      :unfinished(why) => (u8(3), why)
    }

    return io.report(exit_code, "primers: {system.unquoted_line(message)}")
  }

  0
}
