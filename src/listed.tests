// Reads back all that's printed for a drawn library with listed collections.
import ./collection_model { Entry, Library, Mark, Subject, is_in_range, widest_first }
import ./filing { Scheme }
import ./inputs
import ./layout { Layout }
import ./pages
import ./samples { csv_of, visible_lines }
import ./subjects { Subjects }

// Bays, collections and subjects are named for their positions.
fn lay_out(library: Library, entries: [Entry], drawn: [Subject]) -> (Layout, Subjects) {
  listed = List.filled_by(library.listed.size, at => {
    row = library.listed[at]
    "{row.prefix},C{at},{if row.is_classed { "yes" } else { "no" }}"
  })

  bays = List.filled_by(library.bays.size, at => {
    "{library.bays[at].aisle},{at},{library.bays[at].first.text()}"
  })

  books = entries.map(entry => "{entry.mark.text()},{if entry.is_on_loan { "out" } else { "" }}")
  collections = inputs.read_collections(csv_of("prefix,name,classed", listed), :dewey).collections
  catalog = inputs.read_catalog(csv_of("call_number,status", books), :dewey, collections).catalog
  named = List.filled_by(drawn.size, at => "{drawn[at].from},{drawn[at].to},{at}")
  rows = inputs.read_subjects(csv_of("from,to,subject", named), :dewey)
  (
    Layout.of(catalog, inputs.read_bays(csv_of("aisle,bay,first_book", bays), :dewey, catalog)),
    Subjects.of(catalog, rows),
  )
}

fn check_range(library: Library, printed: Str, held: [Mark]) {
  expect library.books.filter(book => is_in_range(book, printed)) == held
  expect (printed.cut_text(" except ").1 else "") == library.exceptions(held).join(", ")
}

test "the sheets have the model's stretches, and each range holds just their books" (
  entry: Entry,
  others: List<Entry>,
) {
  entries = others + [entry]
  library = Library.of(entries)
  (layout, subjects) = lay_out(library, entries, [Subject { from: "NONE", to: "NONE" }])
  lines = visible_lines(pages.signs(layout, subjects).text())
  var at = 0
  for run in library.sheets() {
    opener = library.bays[run[0]]
    expect lines[at..at + 2] == ["Aisle {opener.aisle}", "C{opener.collection}"]
    check_range(library, lines[at + 2], run.flat_map(bay => copy library.bays[bay].books))
    for index, bay in run {
      check_range(
        library,
        lines[at + 3 + index].trim_prefix("Bay {bay}: "),
        library.bays[bay].books,
      )
    }

    at += 3 + run.size
  }

  expect at == lines.size
}

test "the finder has the model's bays and subjects" (
  entry: Entry,
  others: List<Entry>,
  drawn: List<Mark>,
  spans: List<(Mark, Mark)>,
) {
  entries = others + [entry]
  library = Library.of(entries)
  starts = drawn.map(mark => mark.parts()[..1].join("")) + drawn.map(mark => mark.text())
  marks = Set.of(starts + ["B"]).keys().sorted()
  wide = spans.map(((from, to)) => Subject { from: from.text(), to: to.text() })
  rows = widest_first(
    marks.map(mark => Subject { from: mark, to: mark }) + wide.filter(row => row.holds(row.from))
  )

  (layout, subjects) = lay_out(library, entries, rows)
  lines = visible_lines(pages.finder(layout, subjects).text())
  var at = 3
  for collection in 0..library.listed.size {
    if library.bays.all(bay => bay.collection != collection) { continue }
    expect lines[at] == "C{collection}"
    at += 1
    for name, bay in library.bays {
      if bay.collection != collection { continue }
      (range, cells) = lines[at].cut('|')
      check_range(library, range, bay.books)
      expect cells == "{bay.aisle}|{name}|{library.leading(bay.books, rows).join(" · ")}"
      at += 1
    }
  }

  expect lines[at + 2..] == List.filled_by(rows.size, name => name).filter_map(name => {
    found = library.bays.filter(
      bay => bay.books.any(book => library.holds_whole(rows[name], book) is not none)
    )
    aisles = Set.of(library.bays.map(bay => bay.aisle))
      .keys()
      .filter(aisle => found.any(bay => bay.aisle == aisle))
    if aisles.is_empty() { none } else { "{name}|{aisles.map(aisle => "{aisle}").join(", ")}" }
  })
}

// The leading subjects and the finder's list, for one bay of a classed collection.
fn subjects_under(prefix: Str, books: [Text], rows: [Text], scheme: Scheme) -> List<Text> {
  list = csv_of("prefix,name,classed", ["{prefix},Only,yes"])
  collections = inputs.read_collections(list, scheme).collections
  catalog = inputs.read_catalog(csv_of("call_number", books), scheme, collections).catalog
  bays = inputs.read_bays(csv_of("aisle,bay,first_book", ["1,A,{books[0]}"]), scheme, catalog)
  subjects = Subjects.of(catalog, inputs.read_subjects(csv_of("from,to,subject", rows), scheme))
  lines = visible_lines(pages.finder(Layout.of(catalog, bays), subjects).text())
  [copy (lines[4].cut_last('|').1 else panic("a row has cells"))] + lines[7..]
}

test "no row of a table of classes takes a classed book for its prefix" {
  scheme = each(Scheme.all)
  prefix = each("REF", "J", "YA NF", "[Dvd]", "4to", "14DAY NEW", "MP3", "92")
  rows: List<Text> = [
    "000,099,General", "004,,Computing", "014,,Bibliography", "599,,Mammals", "A,Z,Novels",
    "D,,History", "M,,Music", "R,,Medicine", "Y,Y,Y",
  ]

  (book, plain) = each(("599.7 BAT", ""), ("641 COX", ""), ("RC81 .A2", "*"), ("SMITH", "*"))
  expect subjects_under(prefix, ["{prefix} {book}"], rows, scheme)
    == subjects_under(plain, [book], rows, scheme)
}

test "a row that begins with a classed prefix's first word holds its books whole" {
  (prefix, from) = each(
    ("YA NF", "YA"),
    ("J/NF", "J"),
    ("J", "J599"),
    ("92 B", "092"),
    ("4to", "4to"),
    ("14DAY NEW", "14day"),
    ("MP3", "MP3 599"),
  )

  expect subjects_under(prefix, ["{prefix} 599.7"], ["599,,Mammals", "{from},,Own"], :dewey)
    == ["Own", "Mammals|1", "Own|1"]
}
