// The command: it reads the staff's files, lays the books out and saves the pages.
import cli
import file_changes
import io
import markup
import system
import ./collection { Collections }
import ./filing { Scheme }
import ./inputs { CatalogFile, CollectionsFile }
import ./layout { Layout }
import ./pages
import ./sheet { Mistakes }
import ./subjects { Subjects }
import ./summary

// Writes range signs, a desk finder and cart labels for a library's aisles.
data Options {
  catalog: cli.File,        // CSV with the column call_number, and optionally status
  bays: cli.File,           // CSV with the columns aisle, bay and first_book
  subjects: cli.File,       // CSV with the columns from, to and subject
  collections: cli.File?,   // CSV with the columns prefix and name, and optionally classed
  out: cli.File,            // the folder to write the pages in
  scheme: Scheme = :dewey,  // Dewey or Library of Congress call numbers
  capitals: Bool,           // print the call numbers in ranges in capitals
}

Options is cli.Cli {
  catalog as "CATALOG",
  bays as "BAYS",
  subjects as "SUBJECTS",
  collections as "--collections FILE",
  out as "-o --out FOLDER",
  scheme as "--scheme",
  capitals as "--capitals"
}

type Failure = mistaken(file: Text, Mistakes) | unusable(Text) | unwritten(Text)

fn load<T: Owned>(file: cli.File, parse: fn(Str) -> T fails Mistakes) -> T {
  bytes = io.read(file.path()) catch e { fail Failure.unusable("{e.unquoted()}") }
  parse(sheet.text_of(bytes)) catch mistakes { fail Failure.mistaken("{file.path()}", mistakes) }
}

fn check_spares_inputs(options: Options, name: Str) {
  target: Path = "{options.out.path()}/{name}"
  sources = [options.catalog, options.bays, options.subjects]
  is_list = options.collections is some(file) and io.is_same_file(file.path(), target)
  if is_list or sources.any(source => io.is_same_file(source.path(), target)) {
    fail Failure.unusable("{target} is one of the inputs, so choose another --out")
  }
}

// All the pages are written before any is put in place, so a full disk leaves the old set whole.
fn save_pages(options: Options, named_pages: [(Str, Html)]) {
  claim never uses files except [
    files.read,
    io.make_folders,
    io.Folder.open_to_edit,
    io.Folder.lock,
    file_changes.save_many,
    file_changes.SaveBatch.stage,
  ]

  io.make_folders(options.out.path())
  for (name, _) in named_pages { check_spares_inputs(options, name) }
  folder = io.Folder.open_to_edit(options.out.path())
  _lock = folder.lock()
  file_changes.save_many((edit batch) => {
    for (name, page) in named_pages {
      batch.stage(folder, name, file_changes.SaveOptions { mode: 0o666 }, add => add(page.text()))
    }
  })
}

fn run(options: Options) {
  // If collections are listed, no page is touched unless the list was accepted too.
  claim before save_pages {
    options.collections is none
      or (inputs.read_collections returned _ and inputs.check_collections_have_bays returned _)
  }

  CollectionsFile { collections, lines } = take if options.collections is some(file) {
    load(file, text => inputs.read_collections(text, options.scheme))
  } else {
    CollectionsFile { collections: Collections.unlisted(), lines: [] }
  }

  CatalogFile { catalog, unknown } =
    take load(options.catalog, text => inputs.read_catalog(text, options.scheme, collections))
  bays = load(options.bays, text => inputs.read_bays(text, options.scheme, catalog))
  if options.collections is some(file) {
    inputs.check_collections_have_bays(catalog, bays, lines) catch mistakes {
      fail Failure.mistaken("{file.path()}", mistakes)
    }
  }

  rows = load(options.subjects, text => inputs.read_subjects(text, options.scheme))
  subjects = Subjects.of(catalog, rows)
  layout = Layout.of(catalog, bays, options.capitals)
  named_pages = [
    ("signs.html", pages.signs(layout, subjects)),
    ("finder.html", pages.finder(layout, subjects)),
    ("carts.html", pages.cart_labels(layout)),
  ]

  save_pages(options, named_pages) catch io.Error(e) {
    fail Failure.unwritten("{e.unquoted()}; run this again before you print")
  }

  io.with_stdout(add => add(summary.of_bays(layout, subjects))) catch e {
    fail Failure.unwritten("{e}")
  }

  for note in summary.notes(layout, options.scheme, unknown) { say("note: {note}") }
}

fn say(message: Str) {
  io.print_error("shelf-signs: {system.unquoted_line(message)}")
}

// Explains the failure, and returns the exit code for it.
fn report(failure: Failure) -> u8 {
  match failure {
    :mistaken(file, mistakes) => {
      for mistake in mistakes.list { say("{file}:{mistake.line}: {mistake.message}") }
      1
    }
    :unusable(message) => {
      say(message)
      2
    }
    :unwritten(message) => {
      say(message)
      3
    }
  }
}

fn main() -> u8 {
  // No page is touched unless all three files were accepted, or by a run that ends with 1 or 2.
  claim before save_pages {
    inputs.read_catalog returned _
      and inputs.read_bays returned _
      and inputs.read_subjects returned _
  }

  claim if result == 1 or result == 2 { file_changes.save_many never called }
  claim never uses files except [files.read, save_pages]

  options = cli.read<Options>("shelf-signs") catch e { return cli.report(e) }
  run(options) catch failure { return report(failure) }
  0
}
