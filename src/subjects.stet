// Gives each book a subject, and finds the ones that lead in a bay or an aisle.
import ./call_number { CallNumber }
import ./catalog { Book, Catalog, Section }
import ./filing { Scheme }
import ./holdings { Holdings, Way, holds }
import ./range { Range }
import ./sort_key { ends_with_word, key_of }
import ./spans { Span, are_apart, covers, merged }

part proofs/widths

// A row of the table of subjects. Several rows may have one name.
pub data Subject { name: Text, range: Range }

// `by_book` follows the catalog's order, and has a position in `rows` for each book with a subject.
pub type Subjects { rows: List<Subject>, by_book: List<Size?>, holdings: Holdings }
  claim every row in @by_book {
    if row is some(at) { at < @rows.size }
  }

pub spec fn Subjects.are_of(self, catalog: Catalog) -> Bool { @holdings.is_of(catalog) }

const max_leading = 3  // More than this can't be read at a glance.

// The range of a row with no `to`. Dewey's B mustn't take in BOARD, but the Library of Congress's Q
// has to take in QA.
pub fn range_under(start: CallNumber, scheme: Scheme) -> Range {
  // It holds no book that goes on with a longer word, and all others that begin with it.
  claim every book: CallNumber {
    result.holds(book)
      == (start.key.is_prefix_of(book.key)
        and not (scheme == :dewey and lengthens_word(book.key, start.key.size)))
  }

  is_whole = scheme == :dewey and ends_with_word(start.key)
  Range { start, end: start, ending: if is_whole { :whole_word } else { :prefix } }
}

// Whether a key has a letter just before `at`, and more of that part at `at`. A new part would
// begin with a tag, which is # or $.
spec fn lengthens_word(key: [u8], at: Int) -> Bool {
  0 < at < key.size and filing.is_letter(key[at - 1]) and key[at] > '$'
}

// A book takes the narrowest subject that holds it whole, so wide ones are filled in first. Only if
// none does, it takes the narrowest that holds it without its prefix.
pub fn Subjects.of(catalog: Catalog, take rows: List<Subject>) -> Subjects {
  claim is_permutation(result.rows, old rows) and result.by_book.size == catalog.books.size
  claim result.are_of(catalog)
  claim every at, book in catalog.books {
    if result.by_book[at] is some(row) {
      is_narrowest(result.rows[row].range, result.rows, :whole, book, catalog)
        or (none_holds(result.rows, :whole, book, catalog)
          and is_narrowest(result.rows[row].range, result.rows, :unprefixed, book, catalog))
    } else {
      none_holds(result.rows, :whole, book, catalog)
        and none_holds(result.rows, :unprefixed, book, catalog)
    }
  }

  prove every a in rows {
    every b in rows {
      every c in rows { are_ordered(a.range, b.range, c.range) }
    }
  } by {
    widths_are_ordered(a.range, b.range, c.range)
  }

  prove is_strict_weak_order(rows, (a, b) => is_wider(a.range, b.range))
  rows.sort_with((a, b) => is_wider(a.range, b.range))

  // So of the rows that hold a book, the last is the narrowest.
  prove every later in 0..rows.size {
    every earlier in 0..later { is_as_wide(rows[earlier].range, rows[later].range) }
  }

  holdings = Holdings.of(catalog)
  var by_book = List<Size?>.filled(catalog.books.size, none)
  fill_in(edit by_book, rows, :unprefixed, holdings, catalog)
  fill_in(edit by_book, rows, :whole, holdings, catalog)
  Subjects { rows, by_book, holdings }
}

// Gives each book the last row that holds it in this way, if any does.
fn fill_in(
  edit by_book: List<Size?>,
  rows: [Subject],
  way: Way,
  holdings: Holdings,
  catalog: Catalog,
) {
  proved require holdings.is_of(catalog) and by_book.size == catalog.books.size

  claim by_book.size == catalog.books.size and every at, book in catalog.books {
    is_last_holder(by_book[at], (old by_book)[at], rows, way, book, catalog)
  }

  for row, subject in rows {
    invariant by_book.size == catalog.books.size and every at, book in catalog.books {
      is_last_holder(by_book[at], (old by_book)[at], rows[..row], way, book, catalog)
    }

    held = holdings.held_by(catalog, subject.range, way)
    spec before = by_book
    for done, span in held {
      invariant by_book.size == before.size and every at in 0..by_book.size {
        by_book[at] == if covers(held[..done], at) { some(row) } else { before[at] }
      }

      by_book[span.from..span.to].fill(row)
    }
  }
}

// Whether `found` is the last row that holds a book in this way, or `fallback` if none does.
spec fn is_last_holder(
  found: Size?,
  fallback: Size?,
  rows: [Subject],
  way: Way,
  book: Book,
  catalog: Catalog,
) -> Bool {
  if none_holds(rows, way, book, catalog) { return found == fallback }
  found is some(row)
    and row < rows.size
    and holds(rows[row].range, way, book, catalog)
    and every later in row + 1..rows.size { not holds(rows[later].range, way, book, catalog) }
}

spec fn none_holds(rows: [Subject], way: Way, book: Book, catalog: Catalog) -> Bool {
  every subject in rows { not holds(subject.range, way, book, catalog) }
}

spec fn is_narrowest(
  range: Range,
  rows: [Subject],
  way: Way,
  book: Book,
  catalog: Catalog,
) -> Bool {
  holds(range, way, book, catalog) and every other in rows {
    if holds(other.range, way, book, catalog) { is_as_wide(other.range, range) }
  }
}

// Whether a range starts before another, or starts with it and goes at least as far.
spec fn is_as_wide(range: Range, other: Range) -> Bool {
  range.start.key < other.start.key
    or (range.start.key == other.start.key and goes_as_far(range, other))
}

// 641 goes as far as 641.5, but 641.5 doesn't go as far as 641. And B goes as far as BOARD, unless
// it's a whole word.
spec fn goes_as_far(range: Range, other: Range) -> Bool {
  if range.end.key == other.end.key { return Int(range.ending) >= Int(other.ending) }
  if range.end.key.less(other.end.key) {
    range.reaches(other.end)
  } else {
    not other.reaches(range.end)
  }
}

// Of two ranges that only overlap, the one that starts first counts as the wider.
fn is_wider(a: Range, b: Range) -> Bool {
  claim result == not is_as_wide(b, a)

  // Of two that start together, the wider has every book that the other has.
  claim if a.start.key == b.start.key {
    every book: CallNumber {
      if result { a.holds(book) or not b.holds(book) } else { b.holds(book) or not a.holds(book) }
    }
  }

  if a.start.key != b.start.key { return a.start.key < b.start.key }
  if a.end.key == b.end.key { return Int(a.ending) > Int(b.ending) }

  // The earlier end may take in the later one, so 641 reaches further than 641.5.
  if a.end.key < b.end.key { a.reaches(b.end) } else { not b.reaches(a.end) }
}

// Each subject's name, in alphabetical order, with its ranges.
pub fn Subjects.index(self) -> List<(Text, List<Range>)> {
  claim result.all_distinct(entry => entry.0)
  claim every row in @rows {
    any entry in result { entry.0 == row.name }
  }

  claim every entry in result { lists_rows(entry.1, entry.0, @rows) }

  var by_name = Map<Text, List<Range>>()
  for done, row in @rows {
    invariant every earlier in @rows[..done] { by_name.has(earlier.name) }
    invariant every name, ranges in by_name { lists_rows(ranges, name, @rows[..done]) }

    by_name.get_or_insert(row.name, []).push(row.range)
  }

  by_name
    .map((name, ranges) => (copy name, copy ranges))
    .sorted_by(((name, _)) => key_of(name, :dewey))
}

// Whether these are the ranges of the rows with this name, and no others.
pub spec fn lists_rows(ranges: [Range], name: Text, rows: [Subject]) -> Bool {
  (every row in rows { row.name != name or ranges.has(row.range) }) and every range in ranges {
    any row in rows { row.name == name and row.range == range }
  }
}

// All the books that these ranges hold, even those that took a narrower subject.
pub fn Subjects.books_in(self, catalog: Catalog, ranges: [Range]) -> List<Span> {
  claim are_apart(result)
  claim if @are_of(catalog) {
    every at, book in catalog.books { covers(result, at) == is_in_any(ranges, book, catalog) }
  }

  var spans = List<Span>()
  for done, range in ranges {
    invariant if @are_of(catalog) {
      every at, book in catalog.books {
        covers(spans, at) == is_in_any(ranges[..done], book, catalog)
      }
    }

    spans.append(@holdings.held_by(catalog, range, :whole))
    spans.append(@holdings.held_by(catalog, range, :unprefixed))
  }

  merged(spans)
}

pub spec fn is_in_any(ranges: [Range], book: Book, catalog: Catalog) -> Bool {
  any range in ranges {
    holds(range, :whole, book, catalog) or holds(range, :unprefixed, book, catalog)
  }
}

// The subjects that have the most books in this section, from the most down. Ties are in shelf
// order.
pub fn Subjects.leading(self, catalog: Catalog, section: Section) -> List<Text> {
  claim result.size <= 3 and result.all_distinct(name => name)
  claim every name in result { @books_on(name, catalog, section) > 0 }
  claim every at in 1..result.size {
    @books_on(result[at - 1], catalog, section) >= @books_on(result[at], catalog, section)
  }

  // A subject with books is left out only for three that have at least as many.
  claim every name: Text {
    if @books_on(name, catalog, section) > 0 and not result.has(name) {
      result.size == 3
        and @books_on(result[2], catalog, section) >= @books_on(name, catalog, section)
    }
  }

  var counts = Map<Text, Int>()
  for at in section.from..section.to {
    invariant every _, count in counts { count > 0 }
    invariant every name: Text {
      (counts.get(name) else 0) == @tally(name, catalog, section, at)
    }

    if catalog.books[at].collection != section.collection { continue }
    if @by_book[at] is some(row) { counts.increment(@rows[row].name) }
  }

  ranked = counts.entry_list().sorted_by(entry => -entry.value)
  prove every entry in ranked {
    entry.value == @books_on(entry.key, catalog, section) and entry.value > 0
  }

  prove every name: Text {
    if @books_on(name, catalog, section) > 0 {
      any entry in ranked { entry.key == name }
    }
  }

  ranked.first_items(max_leading).map(entry => copy entry.key)
}

// How many of a section's books have this subject.
pub spec fn Subjects.books_on(self, name: Text, catalog: Catalog, section: Section) -> Int {
  @tally(name, catalog, section, section.to)
}

// The same for those of its books that are before `stop`.
spec fn Subjects.tally(self, name: Text, catalog: Catalog, section: Section, stop: Int) -> Int {
  range_list(section.from, stop).count(at => {
    catalog.books.get(at)?.collection == section.collection
      and @by_book.get(at) is some(some(row))
      and @rows.get(row)?.name == name
  })
}
