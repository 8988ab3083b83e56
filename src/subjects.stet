// Gives each book a subject, and finds the ones that lead in a bay or an aisle.
import ./call_number { CallNumber }
import ./catalog { Book, Catalog, Section, Span }
import ./classed { Classed, holds_unprefixed }
import ./collection { admits_later_starts }
import ./filing { Scheme }
import ./range { Range }
import ./sort_key { ends_with_word, key_of }

part proofs/widths

// A row of the table of subjects. Several rows may have one name.
pub data Subject { name: Text, range: Range }

// `by_book` follows the catalog's order, and has a position in `rows` for each book with a subject.
pub type Subjects { rows: List<Subject>, by_book: List<Size?>, pub readonly classed: Classed }
  claim every row in @by_book {
    if row is some(at) { at < @rows.size }
  }

const max_leading = 3  // More than this can't be read at a glance.

// The range of a row with no `to`. Dewey's B mustn't take in BOARD, but the Library of Congress's Q
// has to take in QA.
pub fn range_under(start: CallNumber, scheme: Scheme) -> Range {
  // It holds no book that goes on with a longer word, and all others that begin with it.
  claim every book: CallNumber {
    result.holds(book)
      == (start.key.is_prefix_of(book.key)
        and not (scheme == :dewey and lengthens_word(book.key, start.key.size)))
  }

  is_whole = scheme == :dewey and ends_with_word(start.key)
  Range { start, end: start, ending: if is_whole { :whole_word } else { :prefix } }
}

// Whether a key has a letter just before `at`, and more of that part at `at`. A new part would
// begin with a tag, which is # or $.
spec fn lengthens_word(key: [u8], at: Int) -> Bool {
  0 < at < key.size and filing.is_letter(key[at - 1]) and key[at] > '$'
}

// A book takes the narrowest subject that holds it whole, so wide ones are filled in first. Only if
// none does, it takes the narrowest that holds it without its prefix.
pub fn Subjects.of(catalog: Catalog, take rows: List<Subject>) -> Subjects {
  claim is_permutation(result.rows, old rows) and result.by_book.size == catalog.books.size
  claim result.classed.is_of(catalog)
  claim every at, book in catalog.books {
    if result.by_book[at] is some(row) {
      is_narrowest(result.rows[row].range, result.rows, book, catalog)
        or is_narrowest_unprefixed(result.rows[row].range, result.rows, book, catalog)
    } else {
      every subject in result.rows {
        not catalog.holds_whole(subject.range, book)
          and not holds_unprefixed(subject.range, book, catalog)
      }
    }
  }

  prove every a in rows {
    every b in rows {
      every c in rows { are_ordered(a.range, b.range, c.range) }
    }
  } by {
    widths_are_ordered(a.range, b.range, c.range)
  }

  prove is_strict_weak_order(rows, (a, b) => is_wider(a.range, b.range))
  rows.sort_with((a, b) => is_wider(a.range, b.range))

  // So of the rows that hold a book, the last is the narrowest.
  prove every later in 0..rows.size {
    every earlier in 0..later { is_as_wide(rows[earlier].range, rows[later].range) }
  }

  classed = Classed.of(catalog)
  var by_book = last_unprefixed_rows(catalog, classed, rows)
  spec unprefixed_rows = by_book

  // If a book's collection doesn't admit the row that starts last, it admits none that holds it.
  in_range = last_rows_in_range(catalog, rows)
  prove every at, book in catalog.books {
    every other in rows {
      if catalog.holds_whole(other.range, book) {
        in_range[at] is some(row) and catalog.holds_whole(rows[row].range, book)
      }
    }
  } by {
    if catalog.holds_whole(other.range, book) and in_range[at] is some(row) {
      admits_later_starts(
        catalog.collections.rows[book.collection],
        other.range.start,
        rows[row].range.start,
        book.number,
      )
    }
  }

  for at, book in catalog.books {
    invariant by_book.size == catalog.books.size and every index, each in catalog.books {
      by_book[index]
        == if index < at
            and in_range[index] is some(row)
            and catalog.holds_whole(rows[row].range, each) {
              some(row)
            } else {
              unprefixed_rows[index]
            }
    }

    row = in_range[at] else continue
    if catalog.collections.rows[book.collection].admits(rows[row].range.start) { by_book[at] = row }
  }

  Subjects { rows, by_book, classed }
}

// For each book, the last row whose range has its whole call number.
fn last_rows_in_range(catalog: Catalog, rows: [Subject]) -> List<Size?> {
  claim result.size == catalog.books.size
  claim every index, book in catalog.books { is_last_in_range(result[index], rows, book) }

  var by_book = List<Size?>.filled(catalog.books.size, none)
  for at, subject in rows {
    invariant by_book.size == catalog.books.size
      and every index, book in catalog.books { is_last_in_range(by_book[index], rows[..at], book) }

    span = catalog.span_of(subject.range)
    by_book[span.from..span.to].fill(at)
  }

  by_book
}

spec fn is_last_in_range(found: Size?, rows: [Subject], book: Book) -> Bool {
  if found is some(row) {
    row < rows.size
      and rows[row].range.holds(book.number)
      and every later in row + 1..rows.size { not rows[later].range.holds(book.number) }
  } else {
    every subject in rows { not subject.range.holds(book.number) }
  }
}

// For each book, the last row that holds it without its prefix.
fn last_unprefixed_rows(catalog: Catalog, classed: Classed, rows: [Subject]) -> List<Size?> {
  proved require classed.is_of(catalog)

  claim result.size == catalog.books.size
  claim every index, book in catalog.books {
    is_last_unprefixed(result[index], rows, book, catalog)
  }

  var by_book = List<Size?>.filled(catalog.books.size, none)
  for at, subject in rows {
    invariant by_book.size == catalog.books.size and every index, book in catalog.books {
      is_last_unprefixed(by_book[index], rows[..at], book, catalog)
    }

    held = classed.held_by(catalog, subject.range)
    spec before = by_book
    for done, position in held {
      invariant by_book.size == before.size and every index in 0..by_book.size {
        by_book[index] == if held[..done].has(index) { some(at) } else { before[index] }
      }

      by_book[position] = at
    }
  }

  by_book
}

spec fn is_last_unprefixed(found: Size?, rows: [Subject], book: Book, catalog: Catalog) -> Bool {
  if found is some(row) {
    row < rows.size
      and holds_unprefixed(rows[row].range, book, catalog)
      and every later in row + 1..rows.size {
        not holds_unprefixed(rows[later].range, book, catalog)
      }
  } else {
    every subject in rows { not holds_unprefixed(subject.range, book, catalog) }
  }
}

spec fn is_narrowest_unprefixed(
  range: Range,
  rows: [Subject],
  book: Book,
  catalog: Catalog,
) -> Bool {
  holds_unprefixed(range, book, catalog) and every other in rows {
    not catalog.holds_whole(other.range, book)
      and if holds_unprefixed(other.range, book, catalog) { is_as_wide(other.range, range) }
  }
}

spec fn is_narrowest(range: Range, rows: [Subject], book: Book, catalog: Catalog) -> Bool {
  catalog.holds_whole(range, book) and every other in rows {
    if catalog.holds_whole(other.range, book) { is_as_wide(other.range, range) }
  }
}

// Whether a range starts before another, or starts with it and goes at least as far.
spec fn is_as_wide(range: Range, other: Range) -> Bool {
  range.start.key < other.start.key
    or (range.start.key == other.start.key and goes_as_far(range, other))
}

// 641 goes as far as 641.5, but 641.5 doesn't go as far as 641. And B goes as far as BOARD, unless
// it's a whole word.
spec fn goes_as_far(range: Range, other: Range) -> Bool {
  if range.end.key == other.end.key { return Int(range.ending) >= Int(other.ending) }
  if range.end.key.less(other.end.key) {
    range.reaches(other.end)
  } else {
    not other.reaches(range.end)
  }
}

// Of two ranges that only overlap, the one that starts first counts as the wider.
fn is_wider(a: Range, b: Range) -> Bool {
  claim result == not is_as_wide(b, a)

  // Of two that start together, the wider has every book that the other has.
  claim if a.start.key == b.start.key {
    every book: CallNumber {
      if result { a.holds(book) or not b.holds(book) } else { b.holds(book) or not a.holds(book) }
    }
  }

  if a.start.key != b.start.key { return a.start.key < b.start.key }
  if a.end.key == b.end.key { return Int(a.ending) > Int(b.ending) }

  // The earlier end may take in the later one, so 641 reaches further than 641.5.
  if a.end.key < b.end.key { a.reaches(b.end) } else { not b.reaches(a.end) }
}

// Each subject's name, in alphabetical order, with the books in its ranges. Here a wide subject
// keeps the books of the narrow ones inside it.
pub fn Subjects.index(self, catalog: Catalog) -> List<(Text, List<Span>)> {
  claim result.all_distinct(entry => entry.0)
  claim every row in @rows {
    any entry in result { entry.0 == row.name }
  }

  claim every entry in result { lists_rows(entry.1, entry.0, @rows) }
  claim every entry in result {
    every span in entry.1 { catalog.spans(span.range, span.from, span.to) }
  }

  var by_name = Map<Text, List<Span>>()
  for done, row in @rows {
    invariant every earlier in @rows[..done] { by_name.has(earlier.name) }
    invariant every name, spans in by_name {
      lists_rows(spans, name, @rows[..done])
        and every span in spans { catalog.spans(span.range, span.from, span.to) }
    }

    by_name.get_or_insert(row.name, []).push(catalog.span_of(row.range))
  }

  by_name
    .map((name, spans) => (copy name, copy spans))
    .sorted_by(((name, _)) => key_of(name, :dewey))
}

// Whether the spans have the ranges of the rows with this name, and no others.
pub spec fn lists_rows(spans: [Span], name: Text, rows: [Subject]) -> Bool {
  (every row in rows {
    row.name != name or any span in spans { span.range == row.range }
  })
    and every span in spans {
      any row in rows { row.name == name and row.range == span.range }
    }
}

// The subjects that have the most books in this section, from the most down. Ties are in shelf
// order.
pub fn Subjects.leading(self, catalog: Catalog, section: Section) -> List<Text> {
  claim result.size <= 3 and result.all_distinct(name => name)
  claim every name in result { @books_on(name, catalog, section) > 0 }
  claim every at in 1..result.size {
    @books_on(result[at - 1], catalog, section) >= @books_on(result[at], catalog, section)
  }

  // A subject with books is left out only for three that have at least as many.
  claim every name: Text {
    if @books_on(name, catalog, section) > 0 and not result.has(name) {
      result.size == 3
        and @books_on(result[2], catalog, section) >= @books_on(name, catalog, section)
    }
  }

  var counts = Map<Text, Int>()
  for at in section.from..section.to {
    invariant every _, count in counts { count > 0 }
    invariant every name: Text {
      (counts.get(name) else 0) == @tally(name, catalog, section, at)
    }

    if catalog.books[at].collection != section.collection { continue }
    if @by_book[at] is some(row) { counts.increment(@rows[row].name) }
  }

  ranked = counts.entry_list().sorted_by(entry => -entry.value)
  prove every entry in ranked {
    entry.value == @books_on(entry.key, catalog, section) and entry.value > 0
  }

  prove every name: Text {
    if @books_on(name, catalog, section) > 0 {
      any entry in ranked { entry.key == name }
    }
  }

  ranked.first_items(max_leading).map(entry => copy entry.key)
}

// How many of a section's books have this subject.
pub spec fn Subjects.books_on(self, name: Text, catalog: Catalog, section: Section) -> Int {
  @tally(name, catalog, section, section.to)
}

// The same for those of its books that are before `stop`.
spec fn Subjects.tally(self, name: Text, catalog: Catalog, section: Section, stop: Int) -> Int {
  range_list(section.from, stop).count(at => {
    catalog.books.get(at)?.collection == section.collection
      and @by_book.get(at) is some(some(row))
      and @rows.get(row)?.name == name
  })
}
