// A slow, plain model of the rules for listed collections, which calls nothing of the program's.

// As text, these sort as they do on the shelves.
table Part | written: Str {
  lives    | "092"
  decimal  | "092.5"
  cooking  | "641"
  b        | "B"
  board    | "BOARD"
  junior   | "J"
}

pub data Mark { first: Part, second: Part?, third: Part? }

pub fn Mark.parts(self) -> List<Text> {
  [some(@first), @second, @third].filter_map(part => copy (try part).written)
}

pub fn Mark.text(self) -> Text { @parts().join(" ") }

type Aisle = Int where 1 <= it <= 3
type Depth = Int where 0 <= it <= 2

// A book may begin a bay, at some turn in the bays' file. And its first few parts may be listed as
// a prefix, which may be classed.
pub data Entry { mark: Mark, is_on_loan: Bool, bay: (Aisle, u8)?, listing: (Depth, Bool)? }

pub data Listed { prefix: Text, is_classed: Bool }

// `books` is in shelf order.
pub data Bay { aisle: Aisle, first: Mark, collection: Int, books: List<Mark> }

pub data Library { listed: List<Listed>, books: List<Mark>, bays: List<Bay> }

pub fn begins(prefix: Str, book: Mark) -> Bool {
  if prefix.is_empty() { return book.text()[0].is_digit() }
  prefix == "*" or "{book.text()} ".starts_with("{prefix} ")
}

pub fn Library.collection_of(self, book: Mark) -> Int {
  @listed.find_max_by(row => {
    if not begins(row.prefix, book) { -2 } else if row.prefix == "*" { -1 } else { row.prefix.size }
  }) else panic("a star is always listed")
}

pub fn Library.of(entries: [Entry]) -> Library {
  var library = Library { listed: [], books: entries.map(entry => entry.mark), bays: [] }
  for entry in entries {
    (depth, is_classed) = entry.listing else continue
    prefix = entry.mark.parts().first_items(depth).join(" ")
    if library.listed.all(row => row.prefix != prefix) {
      library.listed.push(Listed { prefix, is_classed })
    }
  }

  library.listed.insert(library.listed.size / 2, Listed { prefix: "*", is_classed: true })
  library.books.sort_by(book => book.parts())

  var rows = List<(u8, Bay)>()
  for collection in 0..library.listed.size { rows.append(library.bays_of(collection, entries)) }
  library.bays = rows.sorted_by(row => row.0).map(row => copy row.1)
  library
}

// A collection's bays with their turns, which are in order. If none was drawn, its last book is
// one.
fn Library.bays_of(self, collection: Int, entries: [Entry]) -> List<(u8, Bay)> {
  own = entries
    .filter(entry => @collection_of(entry.mark) == collection)
    .sorted_by(entry => entry.mark.parts())
  var openers = own.filter(entry => entry.bay is not none)
  openers.dedup_by(entry => entry.mark.parts())
  if openers.is_empty() { openers = copy own.last_items(1) }
  turns = openers.map(entry => entry.bay?.1 else 0).sorted()
  List.filled_by(openers.size, at => {
    books = own.map(entry => entry.mark).filter(book => {
      (openers.find_last_where(opener => opener.mark.parts() <= book.parts()) else 0) == at
    })

    (
      turns[at],
      Bay { aisle: openers[at].bay?.0 else 1, first: openers[at].mark, collection, books },
    )
  })
}

// The positions of each sheet's bays, in the order that the sheets are printed.
pub fn Library.sheets(self) -> List<List<Int>> {
  var runs = List<List<Int>>()
  for at, bay in @bays {
    open = runs.find_last_where(run => @bays[run[0]].collection == bay.collection)
    if open is some(run) and @bays[runs[run][0]].aisle == bay.aisle {
      runs[run].push(at)
    } else {
      runs.push([at])
    }
  }

  runs.sorted_by(run => @bays.find_where(bay => bay.aisle == @bays[run[0]].aisle) else 0)
}

// What has to follow "except" in the range for these books.
pub fn Library.exceptions(self, held: [Mark]) -> List<Text> {
  among = @books
    .filter(book => held[0].parts() <= book.parts() <= held[held.size - 1].parts())
    .map(book => @collection_of(book))
    .filter(collection => collection != @collection_of(held[0]))
  among.sorted().chunks_by(collection => collection).map(same => copy @listed[same[0]].prefix)
}

// Reads a printed range as the signs explain it.
pub fn is_in_range(book: Mark, printed: Str) -> Bool {
  (range, exceptions) = printed.cut_text(" except ")
  if exceptions is some(list) and list.split_text(", ").any(prefix => begins(prefix, book)) {
    return false
  }

  (start, after_dash) = range.trim_suffix(" exactly").cut_text(" – ")
  (text, end) = (book.text(), after_dash else start)
  start <= text and (text <= end or (text.starts_with(end) and not range.ends_with(" exactly")))
}

pub data Subject { from: Text, to: Text }

// What comes just after the subject's last book.
fn Subject.limit(self) -> Text { "{@to}~" }

pub fn Subject.holds(self, text: Text) -> Bool { @from <= text < @limit() }

// Returns whether a subject holds the book whole, or else none if it doesn't hold it at all.
pub fn Library.holds_whole(self, subject: Subject, book: Mark) -> Bool? {
  row = @listed[@collection_of(book)]
  is_classed = row.is_classed and row.prefix != "" and row.prefix != "*"
  if subject.holds(book.text())
      and (not is_classed or subject.from.cut(' ').0 == row.prefix.cut(' ').0) {
    return true
  }

  rest = try book.text().strip_prefix("{row.prefix} ")
  if is_classed and subject.holds(rest) { false } else { none }
}

// Subjects are named for their positions, and are in order from the widest to the narrowest.
pub fn Library.leading(self, books: [Mark], subjects: [Subject]) -> List<Text> {
  names = books.filter_map(book => {
    whole = subjects.find_last_where(subject => @holds_whole(subject, book) == true)
    unprefixed = subjects.find_last_where(subject => @holds_whole(subject, book) == false)
    (whole else unprefixed).map(at => "{at}")
  })

  Set.of(names).keys().sorted_by(name => -names.count(each => each == name)).first_items(3)
}

// Those that start first, and of those the ones that end last.
pub fn widest_first(subjects: [Subject]) -> List<Subject> {
  subjects.sorted_by(subject => subject.limit()).reversed().sorted_by(subject => copy subject.from)
}
