// The command: it reads the staff's files, lays the books out and reports the ranges.
import cli
import io
import system
import ./inputs
import ./layout { Layout }
import ./sheet { Mistakes }
import ./sort_key { Scheme }
import ./subjects { Subjects }
import ./summary

// Works out the shortest call number ranges for a library's bays.
data Options {
  catalog: cli.File,        // CSV with the column call_number, and optionally status
  bays: cli.File,           // CSV with the columns aisle, bay and first_book
  subjects: cli.File,       // CSV with the columns from, to and subject
  scheme: Scheme = :dewey,  // Dewey or Library of Congress call numbers
}

Options is cli.Cli {
  catalog as "CATALOG", bays as "BAYS", subjects as "SUBJECTS", scheme as "--scheme"
}

type Failure = mistaken(file: Text, Mistakes) | unreadable(Text) | unwritten(Text)

fn load<T: Owned>(file: cli.File, parse: fn(Str) -> T fails Mistakes) -> T {
  text = io.read_text(file.path()) catch e { fail Failure.unreadable("{e.unquoted()}") }
  parse(text) catch mistakes { fail Failure.mistaken("{file.path()}", mistakes) }
}

fn run(options: Options) {
  catalog = load(options.catalog, text => inputs.read_catalog(text, options.scheme))
  bays = load(options.bays, text => inputs.read_bays(text, options.scheme, catalog))
  rows = load(options.subjects, text => inputs.read_subjects(text, options.scheme))
  subjects = Subjects.of(catalog, rows)
  layout = Layout.of(catalog, bays)
  io.with_stdout(add => add(summary.of_bays(layout, subjects))) catch e {
    fail Failure.unwritten("{e}")
  }
}

fn say(message: Str) {
  io.print_error("shelf-signs: {system.unquoted_line(message)}")
}

// Explains the failure, and returns the exit code for it.
fn report(failure: Failure) -> u8 {
  match failure {
    :mistaken(file, mistakes) => {
      for mistake in mistakes.list { say("{file}:{mistake.line}: {mistake.message}") }
      1
    }
    :unreadable(message) => {
      say(message)
      2
    }
    :unwritten(message) => {
      say(message)
      3
    }
  }
}

fn main() -> u8 {
  options = cli.read<Options>("shelf-signs") catch e { return cli.report(e) }
  run(options) catch failure { return report(failure) }
  0
}
