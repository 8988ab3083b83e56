// What the command prints in the terminal, for staff to check before they use any paper.
import unicode
import ./bay { Bay, bay_before }
import ./catalog { Catalog }
import ./filing { Scheme }
import ./layout { Layout }
import ./status { UnknownStatuses }
import ./strays { strays_in }
import ./subjects { Subjects }

table Column | heading: Str       | align: unicode.Align {
  aisle      | "Aisle"            | :left
  bay        | "Bay"              | :left
  collection | "Collection"       | :left
  books      | "Books"            | :right
  range      | "Range"            | :left
  subjects   | "Leading subjects" | :left
}

pub fn of_bays(layout: Layout, subjects: Subjects) -> Text {
  columns =
    Column.all.filter(column => column != :collection or layout.catalog.collections.are_listed)
  var rows: List<List<Text>> = [columns.map(column => copy column.heading)]
  for at in 0..layout.bays.size {
    rows.push(columns.map(column => cell(column, layout, subjects, at)))
  }

  unicode.format_table(rows, columns.map(column => column.align))
}

fn cell(column: Column, layout: Layout, subjects: Subjects, at: Size) -> Text {
  (bay, section) = (layout.bays[at], layout.sections[at])
  match column {
    :aisle => bay.aisle
    :bay => bay.name
    :collection => layout.catalog.collections.rows[section.collection].name
    :books => layout.catalog.size_of(section).with_commas()
    :range => "{layout.lettered(section)}"
    :subjects => subjects.leading(layout.catalog, section).join(", ")
  }
}

// What the files allow but can't confirm, so that someone should look at the shelves.
pub fn notes(layout: Layout, scheme: Scheme, unknown: UnknownStatuses?) -> List<Text> {
  bays = layout.bays.size
  found = [note_on_no_loans(layout.catalog), unknown.map(note_on_statuses)]
    + List.filled_by(bays, at => note_on_early_book(layout, at))
    + List.filled_by(bays, at => note_on_copies(layout, at))
    + List.filled_by(bays, at => note_on_strays(layout, scheme, at))
  found.filter_map(note => copy note)
}

fn note_on_no_loans(catalog: Catalog) -> Text? {
  if catalog.books.any(book => book.is_on_loan) { return none }
  "no book has a status of on loan, so they're all taken to be on the shelves"
}

fn note_on_statuses(unknown: UnknownStatuses) -> Text {
  "{unknown.books.with_noun("book is", "books are")} taken to be on the shelves "
    + "with a status that isn't known, such as {unknown.first}"
}

fn note_on_early_book(layout: Layout, at: Size) -> Text? {
  if bay_before(layout.bays, at) is not none { return none }
  (bay, catalog) = (layout.bays[at], layout.catalog)
  earlier = catalog.books[layout.sections[at].from..catalog.count_before(bay.first.number)]
  early =
    try earlier.first_where(book => not book.is_on_loan and book.collection == bay.first.collection)
  note = "{early.number.text} sorts before the first bay's first book and isn't marked as on loan, "
    + "so that bay's range reaches back to it"

  // Each listed collection has a first bay, so the note has to say which it means.
  name = catalog.collections.name_of(bay.first.collection) else return note
  "{note} ({name}, {place_of(bay)})"
}

fn note_on_copies(layout: Layout, at: Size) -> Text? {
  if bay_before(layout.bays, at) is none { return none }
  bay = layout.bays[at]
  shelved = layout.catalog.copies_of(bay.first.number).count(book => not book.is_on_loan)
  if shelved <= 1 { return none }
  "check that all {shelved.with_commas()} shelved books marked {bay.first.number.text} "
    + "are in {place_of(bay)}"
}

fn note_on_strays(layout: Layout, scheme: Scheme, at: Size) -> Text? {
  // A Library of Congress number's first word is usually its class, and not a collection.
  if scheme == :lc or layout.catalog.collections.are_listed { return none }
  place = place_of(layout.bays[at])
  match try strays_in(layout, at) {
    :of_one_collection(first) =>
      "check that {first.text} is in {place}, or else add a row that begins with it"
    :of_several(first, last) => "check that every book from {first.text} to {last.text} "
      + "is in {place}, or else add a row for each collection that isn't"
  }
}

fn place_of(bay: Bay) -> Text { "aisle {bay.aisle}, bay {bay.name}" }
