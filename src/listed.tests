// Reads back all that's printed for a drawn library with listed collections.
import ./collection_model { Entry, Library, Mark, is_in_range }
import ./inputs
import ./layout { Layout }
import ./pages
import ./samples { visible_lines }
import ./subjects { Subjects }

fn file(headings: Str, rows: [Text]) -> Text { "{headings}\n{rows.join("\n")}\n" }

// Bays and collections are named for their positions.
fn lay_out(library: Library, entries: [Entry], marks: [Text]) -> (Layout, Subjects) {
  listed = List.filled_by(library.listed.size, at => {
    row = library.listed[at]
    "{row.prefix},C{at},{if row.is_classed { "yes" } else { "no" }}"
  })

  bays = List.filled_by(library.bays.size, at => {
    "{library.bays[at].aisle},{at},{library.bays[at].first.text()}"
  })

  books = entries.map(entry => "{entry.mark.text()},{if entry.is_on_loan { "out" } else { "" }}")
  collections = inputs.read_collections(file("prefix,name,classed", listed), :dewey).collections
  catalog = inputs.read_catalog(file("call_number,status", books), :dewey, collections).catalog
  rows =
    inputs.read_subjects(file("from,to,subject", marks.map(mark => "{mark},{mark},{mark}")), :dewey)
  (
    Layout.of(catalog, inputs.read_bays(file("aisle,bay,first_book", bays), :dewey, catalog)),
    Subjects.of(catalog, rows),
  )
}

fn check_range(library: Library, printed: Str, held: [Mark]) {
  expect library.books.filter(book => is_in_range(book, printed)) == held
  expect (printed.cut_text(" except ").1 else "") == library.exceptions(held).join(", ")
}

test "the sheets have the model's stretches, and each range holds just their books" (
  entry: Entry,
  others: List<Entry>,
) {
  entries = others + [entry]
  library = Library.of(entries)
  (layout, subjects) = lay_out(library, entries, ["NONE"])
  lines = visible_lines(pages.signs(layout, subjects).text())
  var at = 0
  for run in library.sheets() {
    opener = library.bays[run[0]]
    expect lines[at..at + 2] == ["Aisle {opener.aisle}", "C{opener.collection}"]
    check_range(library, lines[at + 2], run.flat_map(bay => copy library.bays[bay].books))
    for index, bay in run {
      check_range(
        library,
        lines[at + 3 + index].trim_prefix("Bay {bay}: "),
        library.bays[bay].books,
      )
    }

    at += 3 + run.size
  }

  expect at == lines.size
}

test "the finder has the model's bays and subjects" (
  entry: Entry,
  others: List<Entry>,
  drawn: List<Mark>,
) {
  entries = others + [entry]
  library = Library.of(entries)
  starts = drawn.map(mark => mark.parts()[..1].join("")) + drawn.map(mark => mark.text())
  marks = Set.of(starts + ["B"]).keys().sorted()
  (layout, subjects) = lay_out(library, entries, marks)
  lines = visible_lines(pages.finder(layout, subjects).text())
  var at = 3
  for collection in 0..library.listed.size {
    if library.bays.all(bay => bay.collection != collection) { continue }
    expect lines[at] == "C{collection}"
    at += 1
    for name, bay in library.bays {
      if bay.collection != collection { continue }
      (range, cells) = lines[at].cut('|')
      check_range(library, range, bay.books)
      expect cells == "{bay.aisle}|{name}|{library.leading(bay.books, marks).join(" · ")}"
      at += 1
    }
  }

  expect lines[at + 2..] == marks.filter_map(mark => {
    found =
      library.bays.filter(bay => bay.books.any(book => library.holds_whole(mark, book) is not none))
    aisles = Set.of(library.bays.map(bay => bay.aisle))
      .keys()
      .filter(aisle => found.any(bay => bay.aisle == aisle))
    if aisles.is_empty() { none } else { "{mark}|{aisles.map(aisle => "{aisle}").join(", ")}" }
  })
}
