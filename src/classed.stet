// The books of classed collections, which a subject may also hold without their prefixes.
import ./call_number { CallNumber }
import ./catalog { Book, Catalog }
import ./range { Range }
import ./sort_key { begins_with_parts }

// The catalog's book at `at`, and its call number without its prefix.
data Entry { at: Size, rest: CallNumber }

pub type Classed { entries: List<Entry> }
  claim every i in 0..@entries.size {
    every j in i..@entries.size { @entries[i].rest.key <= @entries[j].rest.key }
  }

// Whether the entries are those of this catalog's books.
pub spec fn Classed.is_of(self, catalog: Catalog) -> Bool {
  are_entries_of(@entries, catalog, catalog.books.size)
}

spec fn are_entries_of(entries: [Entry], catalog: Catalog, size: Int) -> Bool {
  (every entry in entries {
    entry.at < catalog.books.size and unprefixed(catalog.books[entry.at], catalog) == entry.rest
  })
    and every at, book in catalog.books {
      at >= size or unprefixed(book, catalog) is none or any entry in entries { entry.at == at }
    }
}

// Whether a book is in a classed collection, and the range holds it without its prefix.
pub spec fn holds_unprefixed(range: Range, book: Book, catalog: Catalog) -> Bool {
  unprefixed(book, catalog) is some(rest)
    and range.holds(rest)
    and not splits_word(range, book, catalog)
}

fn unprefixed(book: Book, catalog: Catalog) -> CallNumber? {
  row = catalog.collections.rows[book.collection]
  if row.is_classed and row.prefix is :parts(prefix) { book.number.without(prefix) } else { none }
}

// Standing alone, B123 has the word B and a class. But in J B123 it's one longer word, which a
// subject that ends in the whole word B mustn't take.
fn splits_word(range: Range, book: Book, catalog: Catalog) -> Bool {
  range.ending == :whole_word
    and catalog.collections.rows[book.collection].prefix is :parts(prefix)
    and book.number.key.strip_prefix(prefix.key) is some(filed)
    and filed.starts_with(range.end.key)
    and not begins_with_parts(filed, range.end.key)
}

pub fn Classed.of(catalog: Catalog) -> Classed {
  claim result.is_of(catalog)

  var entries = List<Entry>()
  for at, book in catalog.books {
    invariant are_entries_of(entries, catalog, at)

    if unprefixed(book, catalog) is some(rest) { entries.push(Entry { at, rest }) }
  }

  entries.sort_with((a, b) => a.rest.key < b.rest.key)
  Classed { entries }
}

// The positions in the catalog of the books that a range holds without their prefixes.
pub fn Classed.held_by(self, catalog: Catalog, range: Range) -> List<Size> {
  claim if @is_of(catalog) {
    (every at in result { at < catalog.books.size }) and every at, book in catalog.books {
      result.has(at) == holds_unprefixed(range, book, catalog)
    }
  }

  from = @entries.partition_point(entry => entry.rest.key < range.start.key)
  size = @entries[from..].partition_point(entry => range.reaches(entry.rest))
  @entries[from..from + size]
    .map(entry => entry.at)
    .filter(at => not splits_word(range, catalog.books[at], catalog))
}
