// What each of the staff's files has to hold.
import ./bay { Bay, bay_before, collections_without_bays }
import ./call_number { CallNumber }
import ./catalog { Book, Catalog, First }
import ./collection { Collection, Collections, Prefix }
import ./filing { Scheme }
import ./range { Range }
import ./sheet { BadRow, Columns, Mistake, Mistakes, Row }
import ./status { Status, UnknownStatuses }
import ./subjects { Subject }

// `lines` has the line of each of the collections' rows.
pub data CollectionsFile { collections: Collections, lines: List<Int> }

pub fn read_collections(text: Str, scheme: Scheme) -> CollectionsFile {
  var rows = List<Collection>(), lines = List<Int>(), prefixes = List<(Prefix, Int)>()
  sheet.each_row(text, Columns { required: ["prefix", "name"], optional: ["classed"] }, row => {
    written = row.cell("prefix")
    prefix = Prefix.read(written, scheme)
      else fail BadRow { message: "the prefix {written} is only punctuation" }
    if prefixes.first_where(((earlier, _)) => earlier.files_like(prefix)) is some((_, line)) {
      fail BadRow { message: "this prefix files like the one on line {line}" }
    }

    // The prefix is kept even if the rest of its row is wrong, so that a repeat is still reported.
    prefixes.push((prefix, row.line))
    rows.push(Collection { prefix, name: row.required_cell("name"), is_classed: is_classed(row) })
    lines.push(row.line)
  })

  CollectionsFile { collections: Collections.listed(rows), lines }
}

fn is_classed(row: Row) -> Bool {
  written = row.optional_cell("classed") else ""
  match written.lower_ascii() {
    "yes" => true
    "no" | "" => false
    else => fail BadRow { message: "classed is {written}, but has to be yes, no or empty" }
  }
}

pub data CatalogFile { catalog: Catalog, unknown: UnknownStatuses? }

pub fn read_catalog(
  text: Str,
  scheme: Scheme,
  collections: Collections = Collections.unlisted(),
) -> CatalogFile {
  var books = List<Book>(), unknown: UnknownStatuses? = none
  sheet.each_row(text, Columns { required: ["call_number"], optional: ["status"] }, row => {
    number = call_number_in(row, "call_number", scheme)
    collection = collections.find(number)
      else fail BadRow { message: "no collection takes {number.text}; add a row for its prefix" }
    written = row.optional_cell("status") else ""
    status = Status.read(written)
    books.push(Book { number, is_on_loan: status == :on_loan, collection })
    if status == :unknown {
      if edit unknown is some(found) {
        found.books += 1
      } else {
        unknown = UnknownStatuses { books: 1, first: written }
      }
    }
  })

  CatalogFile { catalog: Catalog.of(books, collections), unknown }
}

pub fn read_bays(text: Str, scheme: Scheme, catalog: Catalog) -> List<Bay> {
  var bays = List<Bay>(), names = Set<(Text, Text, Size)>()
  sheet.each_row(text, Columns { required: ["aisle", "bay", "first_book"] }, row => {
    (aisle, name) = (row.required_cell("aisle"), row.required_cell("bay"))
    first = call_number_in(row, "first_book", scheme)
    collection = catalog.collections.find(first) else fail uncataloged(first, catalog)
    scope = if catalog.collections.name_of(collection) is some(listed) {
      " in {listed}"
    } else {
      ""
    }

    if not names.add((aisle, name, collection)) {
      fail BadRow { message: "aisle {aisle} already has a bay {name}{scope}" }
    }

    if not catalog.has(first) { fail uncataloged(first, catalog) }

    // Even a bay that's out of order is kept, so that one slip isn't blamed on all the later rows.
    bays.push(Bay { aisle, name, first: First { number: first, collection } })
    if bay_before(bays, bays.size - 1) is some(above) {
      check_order(bays[above].first.number, first, scope)
    }
  })

  bays
}

fn uncataloged(first: CallNumber, catalog: Catalog) -> BadRow {
  at = catalog.count_before(first)
  nearest = catalog.books[max(at - 1, 0)..].first_items(if at == 0 { 1 } else { 2 })
  listed = nearest.map(book => copy book.number.text).join(" and ")
  BadRow { message: "{first.text} isn't in the catalog (nearest: {listed})" }
}

fn check_order(previous: CallNumber, first: CallNumber, scope: Str) {
  if first.key == previous.key {
    fail BadRow {
      message: "the bay above{scope} also begins with {first.text}, so no range can tell them "
        + "apart; list them as one bay, such as 3-4",
    }
  }

  if first.key < previous.key {
    fail BadRow {
      message: "{first.text} sorts before {previous.text}, which begins the bay above{scope}; "
        + "list the bays in call number order",
    }
  }
}

// These are mistakes in the collections' file, whose rows are on `lines`.
pub fn check_collections_have_bays(catalog: Catalog, bays: [Bay], lines: [Int]) {
  list = collections_without_bays(catalog, bays).map(collection => {
    name = catalog.collections.rows[collection].name
    book = catalog.books.first_where(book => book.collection == collection)
      else panic("the collection has books")
    Mistake {
      line: lines[collection],
      message: "{name} has books, such as {book.number.text}, but no bay begins with one of them",
    }
  })

  if not list.is_empty() { fail Mistakes { list } }
}

pub fn read_subjects(text: Str, scheme: Scheme) -> List<Subject> {
  var rows = List<Subject>()
  sheet.each_row(text, Columns { required: ["from", "to", "subject"] }, row => {
    start = call_number_in(row, "from", scheme)
    range = if row.cell("to").is_empty() {
      subjects.range_under(start, scheme)
    } else {
      Range { start, end: call_number_in(row, "to", scheme) }
    }

    if not range.holds(start) { fail BadRow { message: "{range} runs backwards" } }
    rows.push(Subject { name: row.required_cell("subject"), range })
  })

  rows
}

fn call_number_in(row: Row, column: Str, scheme: Scheme) -> CallNumber {
  cell = row.required_cell(column)
  CallNumber.read(cell, scheme) else fail BadRow { message: "{cell} isn't a call number" }
}
