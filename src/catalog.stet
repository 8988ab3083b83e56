// All of the library's books in shelf order, and how they're divided into ranges.
import ./call_number { CallNumber }
import ./collection { Collections }
import ./range { Range }

// Here and elsewhere, a `collection` is a position in the rows of the catalog's collections.
pub data Book { number: CallNumber, is_on_loan: Bool = false, collection: Size = 0 }

pub type Catalog { pub readonly books: List<Book>, pub readonly collections: Collections }
  claim every book in @books { @collections.takes(book.collection, book.number) }
  claim every i in 0..@books.size {
    every j in i..@books.size { @books[i].number.key <= @books[j].number.key }
  }

// The catalog's books from `from` up to `to`, and the range that's printed for them.
pub data Section { from: Size, to: Size, range: Range }

// Whether a section's books, from `from` up to `to`, are just those that its range holds.
pub spec fn Catalog.agrees_with(self, section: Section) -> Bool {
  section.from <= section.to <= @books.size and every at, book in @books {
    section.range.holds(book.number) == (section.from <= at < section.to)
  }
}

// Whether a section has books, and the shortest range that tells them from those on either side.
pub spec fn Catalog.is_shortest(self, section: Section) -> Bool {
  section.from < section.to <= @books.size
    and section.range.is_shortest(
      @number_at(section.from - 1),
      @books[section.from].number,
      @books[section.to - 1].number,
      @number_at(section.to),
      :guessed_name,
    )
}

pub spec fn Catalog.has_book_in_both(self, a: Section, b: Section) -> Bool {
  any book in @books { a.range.holds(book.number) and b.range.holds(book.number) }
}

pub fn Section.size(self) -> Int { @to - @from }

pub fn Section.overlaps(self, other: Section) -> Bool {
  max(@from, other.from) < min(@to, other.to)
}

pub fn Catalog.of(
  take books: List<Book>,
  take collections: Collections = Collections.unlisted(),
) -> Catalog {
  proved require every book in books { collections.takes(book.collection, book.number) }

  claim is_permutation(result.books, old books) and result.collections == old collections

  books.sort_with((a, b) => a.number.key < b.number.key)
  Catalog { books, collections }
}

// How many books sort before this call number.
pub fn Catalog.count_before(self, number: CallNumber) -> Size {
  claim result <= @books.size
  claim every at, book in @books { (book.number.key < number.key) == (at < result) }

  @books.partition_point(book => book.number.key < number.key)
}

pub fn Catalog.has(self, number: CallNumber) -> Bool {
  claim result == any book in @books { book.number.key == number.key }

  @books.get(@count_before(number)) is some(book) and book.number.key == number.key
}

// The books that have this very call number.
pub fn Catalog.copies_of(self, number: CallNumber) -> [Book] {
  claim every book in result { book.number.key == number.key }
  claim result.size == @books.count(book => book.number.key == number.key)

  copies = @section_in(Range { start: number, end: number, ending: :exact })
  @books[copies.from..copies.to]
}

pub fn Catalog.loans_in(self, section: Section) -> Int {
  claim if @agrees_with(section) {
    result == @books.count(book => book.is_on_loan and section.range.holds(book.number))
  }

  @books[section.from..section.to].count(book => book.is_on_loan)
}

// The books that a range holds, which may be none.
pub fn Catalog.section_in(self, take range: Range) -> Section {
  claim result.range == old range and @agrees_with(result)

  from = @count_before(range.start)
  size = @books[from..].partition_point(book => range.reaches(book.number))
  Section { from, to: from + size, range }
}

// Whether a book is shelved in the section that begins with `firsts[at]`. A book that sorts before
// them all goes in the first section.
pub spec fn belongs(book: Book, firsts: [CallNumber], at: Int) -> Bool {
  0 <= at < firsts.size
    and (at == 0 or firsts[at].key <= book.number.key)
    and (at == firsts.size - 1 or book.number.key < firsts[at + 1].key)
}

// Makes a section for each of these first books.
pub fn Catalog.divide(self, firsts: [CallNumber]) -> List<Section> {
  require every first in firsts { @has(first) }
  require every at in 1..firsts.size { firsts[at - 1].key < firsts[at].key }

  claim result.size == firsts.size
  claim every section in result { section.from < section.to and @agrees_with(section) }
  claim every section in result { @is_shortest(section) }
  claim every section in result { section.range.start.key <= section.range.end.key }
  claim every at, section in result {
    every book in @books {
      section.range.holds(book.number) == belongs(book, firsts, at)
    }
  }

  var sections = List<Section>()
  for at, first in firsts {
    from = if at == 0 { 0 } else { @count_before(first) }
    to = if firsts.get(at + 1) is some(next) { @count_before(next) } else { @books.size }
    sections.push(Section { from, to, range: @range_of(from, to) })
  }

  sections
}

fn Catalog.range_of(self, from: Size, to: Size) -> Range {
  require from < to <= @books.size
  require from == 0 or @books[from - 1].number.key < @books[from].number.key
  require to == @books.size or @books[to - 1].number.key < @books[to].number.key

  claim every at, book in @books { result.holds(book.number) == (from <= at < to) }
  claim @is_shortest(Section { from, to, range: result })
  claim result.start.key <= result.end.key

  (first, last) = (@books[from].number, @books[to - 1].number)
  printed = Range.between(@number_at(from - 1), first, last, @number_at(to))

  // Since a range has no holes, the books at the boundary settle it for all the others.
  prove every book in @books[..to] { printed.reaches(book.number) }

  printed
}

fn Catalog.number_at(self, at: Int) -> read CallNumber? { (try @books.get(at)).number }

// No book is left off the signs, or put on two of them.
pub proof fn belongs_in_one_section(book: Book, firsts: [CallNumber]) {
  require firsts.size > 0, every at in 1..firsts.size { firsts[at - 1].key < firsts[at].key }

  claim any at in 0..firsts.size { belongs(book, firsts, at) }
  claim every a in 0..firsts.size {
    every b in 0..a { not (belongs(book, firsts, a) and belongs(book, firsts, b)) }
  }
}

pub proof fn overlaps_share_a_book(catalog: Catalog, a: Section, b: Section) {
  require catalog.agrees_with(a), catalog.agrees_with(b)
  claim a.overlaps(b) == catalog.has_book_in_both(a, b)

  if a.overlaps(b) {
    prove a.range.holds(catalog.books[max(a.from, b.from)].number)
  }
}
