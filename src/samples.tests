// Helpers that several modules' tests share.
import ./bay { Bay }
import ./call_number { CallNumber }
import ./catalog { Book, Catalog, First }
import ./collection { Collection, Collections, Prefix }
import ./layout { Layout }
import ./range { Range }
import ./subjects { Subject }

pub fn number(text: Str) -> CallNumber {
  CallNumber.read(text, :dewey) else panic("{text} is a call number")
}

// Each is named for its prefix.
pub fn collections_of(prefixes: [Str]) -> Collections {
  Collections.listed(prefixes.map(written => Collection {
    prefix: Prefix.read(written, :dewey) else panic("{written} is a prefix"),
    name: if written.is_empty() { "Main" } else { "Shelf {written}" },
  }))
}

pub fn catalog_of(shelved: [Text], loans: [Text] = []) -> Catalog {
  Catalog.of(
    shelved.map(text => Book { number: number(text) })
      + loans.map(text => Book { number: number(text), is_on_loan: true })
  )
}

pub fn listed_catalog(prefixes: [Str], shelved: [Text], loans: [Text] = []) -> Catalog {
  collections = collections_of(prefixes)
  books = catalog_of(shelved, loans).books.map(book => Book {
    ..book,
    collection: collections.find(book.number) else panic("a row takes {book.number.text}"),
  })

  Catalog.of(books, collections)
}

pub fn first_in(catalog: Catalog, text: Str) -> First {
  collection = catalog.collections.find(number(text)) else panic("a row takes {text}")
  First { number: number(text), collection }
}

// Each row has an aisle, a bay and a first book, as in the bays' file.
pub fn layout_of(catalog: Catalog, rows: [Str]) -> Layout {
  Layout.of(catalog, rows.map(row => {
    [aisle, name, first] = row.split(',').list() else panic("{row} has three cells")
    Bay { aisle, name, first: first_in(catalog, first) }
  }))
}

pub fn subject(start: Str, end: Str, name: Str) -> Subject {
  Subject { name, range: Range { start: number(start), end: number(end) } }
}

pub fn csv_of(headings: Str, rows: [Text]) -> Text { "{headings}\n{rows.join("\n")}\n" }

pub fn aisle_ranges(layout: Layout) -> List<Text> {
  layout.stretches.map(stretch => "{stretch.aisle}: {stretch.section}")
}

// The lines of a page's body without their tags, or the help on reading a range. A table's cells
// have bars between them.
pub fn visible_lines(page: Str) -> List<Text> {
  body = page.cut_text("<body>").1 else panic("a page has a body")
  var text = ""
  for piece in body.replace("</td><td", "|<td").replace("</th><th", "|<th").split('<') {
    if not piece.starts_with("p class='help'") { text.add(piece.cut('>').1 else piece) }
  }

  text.lines().filter(line => not line.is_blank()).map(line => copy line)
}
