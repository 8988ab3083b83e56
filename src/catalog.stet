// All of the library's books in shelf order, and how they're divided into ranges.
import ./call_number { CallNumber, Kept }
import ./collection { Collections, Prefix, exception_is_longer, prefix_has_no_holes }
import ./range { Range }
import ./spans { Span }

// Here and elsewhere, a `collection` is a position in the rows of the catalog's collections.
pub data Book { number: CallNumber, is_on_loan: Bool = false, collection: Size = 0 }

pub type Catalog { pub readonly books: List<Book>, pub readonly collections: Collections }
  claim every book in @books { @collections.takes(book.collection, book.number) }
  claim every i in 0..@books.size {
    every j in i..@books.size { @books[i].number.key <= @books[j].number.key }
  }

// One collection's books from `from` up to `to`, and what's printed for them. `exceptions` has the
// prefixes of the other collections that have books there.
pub data Section { from: Size, to: Size, collection: Size, range: Range, exceptions: List<Prefix> }

// The call number that a section begins with.
pub data First { number: CallNumber, collection: Size = 0 }

pub fn Section.has_exceptions(self) -> Bool { not @exceptions.is_empty() }

pub fn Section.in_capitals(self) -> Section {
  exceptions = @exceptions.map(prefix => prefix.in_capitals())
  Section { ..self, range: @range.in_capitals(), exceptions }
}

pub Section is Shown {
  fn text(self) -> Text {
    if not @has_exceptions() { return "{@range}" }
    "{@range} except {@exceptions.map(as_exception).join(", ")}"
  }
}

// Commas separate the exceptions, so a prefix that has one needs quotes to read as one prefix.
fn as_exception(prefix: Prefix) -> Text {
  written = "{prefix}"
  if written.has(',') { "\"{written}\"" } else { written }
}

// How a reader understands the range with its exceptions.
pub spec fn Section.holds(self, book: CallNumber) -> Bool {
  @range.holds(book) and every prefix in @exceptions { not prefix.begins(book) }
}

// Whether the books from `from` up to `to` are just those that the range holds.
pub spec fn Catalog.spans(self, range: Range, from: Int, to: Int) -> Bool {
  from <= to <= @books.size
    and every at, book in @books { range.holds(book.number) == (from <= at < to) }
}

// Whether a section's books are just those that its range holds, when its exceptions are left out.
pub spec fn Catalog.agrees_with(self, section: Section) -> Bool {
  @spans(section.range, section.from, section.to) and every book in @books {
    section.holds(book.number)
      == (section.range.holds(book.number) and book.collection == section.collection)
  }
}

// Whether a section begins and ends with books of its own, and has the shortest range that tells
// them from the books on either side.
pub spec fn Catalog.is_shortest(self, section: Section) -> Bool {
  section.from < section.to <= @books.size
    and @books[section.from].collection == section.collection
    and @books[section.to - 1].collection == section.collection
    and section.range.is_shortest(
      @number_at(section.from - 1),
      @books[section.from].number,
      @books[section.to - 1].number,
      @number_at(section.to),
      @collections.kept_in(section.collection),
    )
}

pub fn Catalog.of(
  take books: List<Book>,
  take collections: Collections = Collections.unlisted(),
) -> Catalog {
  proved require every book in books { collections.takes(book.collection, book.number) }

  claim is_permutation(result.books, old books) and result.collections == old collections

  books.sort_with((a, b) => a.number.key < b.number.key)
  Catalog { books, collections }
}

// How many books sort before this call number.
pub fn Catalog.count_before(self, number: CallNumber) -> Size {
  claim result <= @books.size
  claim every at, book in @books { (book.number.key < number.key) == (at < result) }

  @books.partition_point(book => book.number.key < number.key)
}

pub fn Catalog.has(self, number: CallNumber) -> Bool {
  claim result == any book in @books { book.number.key == number.key }

  @books.get(@count_before(number)) is some(book) and book.number.key == number.key
}

// The books that have this very call number.
pub fn Catalog.copies_of(self, number: CallNumber) -> [Book] {
  claim every book in result { book.number.key == number.key }
  claim result.size == @books.count(book => book.number.key == number.key)

  copies = @span_of(Range { start: number, end: number, ending: :exact })
  proof counts_inside(@books, copies.from, copies.to, book => book.number.key == number.key)
  @books[copies.from..copies.to]
}

// Only the books from `from` up to `to` need counting, if no others can count.
proof fn counts_inside(books: [Book], from: Int, to: Int, counts: fn(Book) -> Bool) {
  require 0 <= from <= to <= books.size,
    every at, book in books { from <= at < to or not counts(book) }
  claim books.count(counts) == books[from..to].count(counts)
}

pub fn Catalog.size_of(self, section: Section) -> Int {
  claim if @agrees_with(section) { result == @books.count(book => section.holds(book.number)) }

  @books[section.from..section.to].count(book => book.collection == section.collection)
}

pub fn Catalog.loans_in(self, section: Section) -> Int {
  claim if @agrees_with(section) {
    result == @books.count(book => book.is_on_loan and section.holds(book.number))
  }

  @books[section.from..section.to].count(
    book => book.is_on_loan and book.collection == section.collection
  )
}

// The books that a range holds, which may be none.
pub fn Catalog.span_of(self, range: Range) -> Span {
  claim @spans(range, result.from, result.to)

  from = @count_before(range.start)
  size = @books[from..].partition_point(book => range.reaches(book.number))
  Span { from, to: from + size }
}

// Whether a book is shelved in the section that begins with `firsts[at]`. A book that sorts before
// all of its collection's sections goes in the first of them.
pub spec fn belongs(book: Book, firsts: [First], at: Int) -> Bool {
  0 <= at < firsts.size
    and firsts[at].collection == book.collection
    and (firsts[at].number.key <= book.number.key
      or every earlier in 0..at { firsts[earlier].collection != book.collection })
    and every later in at + 1..firsts.size {
      if firsts[later].collection == book.collection { book.number.key < firsts[later].number.key }
    }
}

// Whether each collection's first books are in order, whatever others come between them.
pub spec fn are_in_order(firsts: [First]) -> Bool {
  every later in 0..firsts.size {
    every earlier in 0..later {
      if firsts[earlier].collection == firsts[later].collection {
        firsts[earlier].number.key < firsts[later].number.key
      }
    }
  }
}

pub fn Catalog.has_first(self, first: First) -> Bool {
  claim result == any book in @books {
    book.number.key == first.number.key and book.collection == first.collection
  }

  @books.get(@count_before(first.number)) is some(book)
    and book.number.key == first.number.key
    and book.collection == first.collection
}

// Makes a section for each of these first books.
pub fn Catalog.divide(self, firsts: [First]) -> List<Section> {
  require every first in firsts { @has_first(first) }
  proved require are_in_order(firsts)

  claim result.size == firsts.size
  claim every at, section in result { section.collection == firsts[at].collection }
  claim every section in result { @agrees_with(section) and @is_shortest(section) }
  claim every section in result { section.range.start.key <= section.range.end.key }
  claim every at, section in result {
    every book in @books { section.holds(book.number) == belongs(book, firsts, at) }
  }

  List.filled_by(firsts.size, at => @joined(firsts, at, at + 1))
}

// One section in place of those that begin with `firsts[opener]` and with the others of its
// collection before `until`.
pub fn Catalog.joined(self, firsts: [First], opener: Size, until: Size) -> Section {
  require opener < until <= firsts.size and @has_first(firsts[opener])
  proved require are_in_order(firsts)

  claim result.collection == firsts[opener].collection
  claim @agrees_with(result) and @is_shortest(result)
  claim result.range.start.key <= result.range.end.key
  claim every book in @books {
    every at in 0..firsts.size {
      if belongs(book, firsts, at) {
        result.holds(book.number) == (opener <= at < until and book.collection == result.collection)
      }
    }
  }

  collection = firsts[opener].collection
  previous = firsts[..opener].last_where(first => first.collection == collection)
  next = firsts[until..].first_where(first => first.collection == collection)
  (low, high) = @with_prefix_of(firsts[opener])
  start = if previous is none { low } else { @count_before(firsts[opener].number) }
  stop = if next is some(first) { @count_before(first.number) } else { high }
  (from, to) = @narrowed(start, stop, collection)
  Section {
    from,
    to,
    collection,
    range: @range_of(from, to, @collections.kept_in(collection)),
    exceptions: @exceptions_in(from, to),
  }
}

// Where the books that have this collection's prefix start and stop. Looking for its first and last
// books from the catalog's ends would be slow with hundreds of collections.
fn Catalog.with_prefix_of(self, first: First) -> (Size, Size) {
  require @has_first(first)

  claim result.0 <= result.1 <= @books.size
  claim every at, book in @books {
    if book.collection == first.collection { result.0 <= at < result.1 }
  }

  (prefix, key) = (@collections.rows[first.collection].prefix, first.number.key)
  prove prefix.begins(first.number)
  prove every a in @books {
    every b in @books {
      (if a.number.key <= b.number.key <= key and prefix.begins(a.number) {
        prefix.begins(b.number)
      })
        and if key <= a.number.key <= b.number.key and prefix.begins(b.number) {
          prefix.begins(a.number)
        }
    }
  } by {
    if a.number.key <= b.number.key <= key and prefix.begins(a.number) {
      prefix_has_no_holes(prefix, a.number, b.number, first.number)
    }
  }

  (
    @books.partition_point(book => book.number.key < key and not prefix.begins(book.number)),
    @books.partition_point(book => book.number.key < key or prefix.begins(book.number)),
  )
}

// Leaves out the books of other collections at either end of those from `start` up to `stop`.
fn Catalog.narrowed(self, start: Size, stop: Size, collection: Size) -> (Size, Size) {
  claim start <= result.0 < result.1 <= stop <= @books.size
  claim @books[result.0].collection == collection and @books[result.1 - 1].collection == collection
  claim every at in start..stop {
    if @books[at].collection == collection { result.0 <= at < result.1 }
  }

  books = @books[start..stop]
  (some(first), some(last)) = (
    books.find_where(book => book.collection == collection),
    books.find_last_where(book => book.collection == collection),
  ) else panic("a section has its first book")

  (start + first, start + last + 1)
}

// The prefixes of the other collections that have books between two of one collection's.
fn Catalog.exceptions_in(self, from: Size, to: Size) -> List<Prefix> {
  require from < to <= @books.size and @books[from].collection == @books[to - 1].collection

  claim every book in @books[from..to] {
    (book.collection == @books[from].collection)
      == every prefix in result { not prefix.begins(book.number) }
  }

  // No exception is printed without need.
  claim every prefix in result {
    any book in @books[from..to] { prefix.begins(book.number) }
  }

  spec own = @books[from].collection
  prove every at in from..to {
    if @books[at].collection != own {
      every book in @books {
        if book.collection == own {
          not @collections.rows[@books[at].collection].prefix.begins(book.number)
        }
      }
    }
  } by {
    if @books[at].collection != own {
      exception_is_longer(
        @collections,
        own,
        @books[at].collection,
        @books[from].number,
        @books[at].number,
        @books[to - 1].number,
      )
    }
  }

  @collections_in(from, to)
    .filter(collection => collection != @books[from].collection)
    .map(collection => copy @collections.rows[collection].prefix)
}

// The collections that have books from `from` up to `to`, in the order of their rows.
pub fn Catalog.collections_in(self, from: Size, to: Size) -> List<Size> {
  require from <= to <= @books.size

  claim every at in from..to { result.has(@books[at].collection) }
  claim every collection in result {
    any at in from..to { @books[at].collection == collection }
  }

  claim every at in 1..result.size { result[at - 1] < result[at] }

  var is_there = List.filled(@collections.rows.size, false)
  for at in from..to {
    invariant every collection, has_books in is_there {
      has_books == any earlier in from..at { @books[earlier].collection == collection }
    }

    is_there[@books[at].collection] = true
  }

  var found = List<Size>()
  for collection, has_books in is_there {
    invariant every earlier in 0..collection { found.has(earlier) == is_there[earlier] }
    invariant every earlier in found { earlier < collection }

    if has_books { found.push(collection) }
  }

  found
}

fn Catalog.range_of(self, from: Size, to: Size, kept: Kept) -> Range {
  require from < to <= @books.size
  require from == 0 or @books[from - 1].number.key < @books[from].number.key
  require to == @books.size or @books[to - 1].number.key < @books[to].number.key

  claim every at, book in @books { result.holds(book.number) == (from <= at < to) }
  claim result.is_shortest(
    @number_at(from - 1),
    @books[from].number,
    @books[to - 1].number,
    @number_at(to),
    kept,
  )
  claim result.start.key <= result.end.key

  (first, last) = (@books[from].number, @books[to - 1].number)
  printed = Range.between(@number_at(from - 1), first, last, @number_at(to), kept)

  // Since a range has no holes, the books at the boundary settle it for all the others.
  prove every book in @books[..to] { printed.reaches(book.number) }

  printed
}

fn Catalog.number_at(self, at: Int) -> read CallNumber? { (try @books.get(at)).number }

// Both ends of a range have the whole of their collection's listed prefix.
pub proof fn ends_keep_prefix(catalog: Catalog, section: Section) {
  require catalog.collections.are_listed, catalog.is_shortest(section)

  claim if catalog.collections.rows[section.collection].prefix is :parts(prefix) {
    prefix.key.is_prefix_of(section.range.start.key)
      and prefix.key.is_prefix_of(section.range.end.key)
  }
}

// No book is left off the signs, or put on two of them.
pub proof fn belongs_in_one_section(book: Book, firsts: [First]) {
  require are_in_order(firsts), any first in firsts { first.collection == book.collection }

  claim any at in 0..firsts.size { belongs(book, firsts, at) }
  claim every a in 0..firsts.size {
    every b in 0..a { not (belongs(book, firsts, a) and belongs(book, firsts, b)) }
  }

  last = firsts.find_last_where(first => {
    first.collection == book.collection and first.number.key <= book.number.key
  })

  earliest = firsts.find_where(first => first.collection == book.collection)
  prove belongs(book, firsts, last else earliest else 0)
}
