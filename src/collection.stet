// The library's collections, and which of them a book belongs to.
import ./call_number { CallNumber, Kept }
import ./filing { Scheme }
import ./sort_key { begins_with_number, begins_with_parts }

// What a collection's call numbers begin with.
pub type Prefix =
  | anything           // written as *
  | number             // written as an empty cell
  | parts(CallNumber)  // such as J FIC

pub data Collection { prefix: Prefix, name: Text, is_classed: Bool = false }

// If staff list none, all the books are shelved as one collection, and its prefixes are guessed.
pub type Collections { pub readonly rows: List<Collection>, pub readonly are_listed: Bool }
  claim @are_listed or @rows.size == 1

// Returns none if the text is only punctuation.
pub fn Prefix.read(written: Str, scheme: Scheme) -> Prefix? {
  match written {
    "*" => :anything
    "" => :number
    else => :parts(try CallNumber.read(written, scheme))
  }
}

pub Prefix is Shown {
  fn text(self) -> Text {
    match self {
      :anything => "*"
      :number => ""
      :parts(start) => start.text
    }
  }
}

pub fn Prefix.in_capitals(self) -> Prefix {
  if self is :parts(start) { :parts(start.in_capitals()) } else { self }
}

pub fn Prefix.begins(self, book: CallNumber) -> Bool {
  match self {
    :anything => true
    :number => begins_with_number(book.key)
    :parts(start) => begins_with_parts(book.key, start.key)
  }
}

pub fn Prefix.files_like(self, other: Prefix) -> Bool {
  if self is :parts(own) and other is :parts(others) {
    own.key == others.key
  } else {
    self == other
  }
}

// Of two prefixes that begin one call number, the one with more parts has the higher rank.
fn Prefix.rank(self) -> Int {
  match self {
    :anything => -2
    :number => -1
    :parts(start) => start.key.size
  }
}

pub fn Collections.listed(take rows: List<Collection>) -> Collections {
  Collections { rows, are_listed: true }
}

pub fn Collections.unlisted() -> Collections {
  Collections { rows: [Collection { prefix: :anything, name: "" }], are_listed: false }
}

// Returns none if staff listed no collections.
pub fn Collections.name_of(self, collection: Size) -> Str? {
  if @are_listed { @rows[collection].name } else { none }
}

pub fn Collections.kept_in(self, collection: Size) -> Kept {
  if not @are_listed { return :guessed_name }
  :listed(if @rows[collection].prefix is :parts(start) { start.key.size } else { 0 })
}

// The position of the row that takes a book.
pub fn Collections.find(self, book: CallNumber) -> Size? {
  claim if result is some(at) {
    @takes(at, book)
  } else {
    every row in @rows { not row.prefix.begins(book) }
  }

  var best: Size? = none
  for at, row in @rows {
    if not row.prefix.begins(book) { continue }
    if best is some(other) and @rows[other].prefix.rank() >= row.prefix.rank() { continue }
    best = at
  }

  best
}

// Whether this row has the longest prefix that the book begins with, and is the first that has it.
pub spec fn Collections.takes(self, at: Int, book: CallNumber) -> Bool {
  0 <= at < @rows.size and @rows[at].prefix.begins(book) and every other, row in @rows {
    if row.prefix.begins(book) {
      row.prefix.rank() < @rows[at].prefix.rank()
        or (row.prefix.rank() == @rows[at].prefix.rank() and at <= other)
    }
  }
}

// The books that begin with a prefix all sort together.
pub proof fn prefix_has_no_holes(
  prefix: Prefix,
  low: CallNumber,
  book: CallNumber,
  high: CallNumber,
) {
  require low.key <= book.key <= high.key, prefix.begins(low), prefix.begins(high)
  claim prefix.begins(book)

  if prefix is :parts(start) {
    prove start.key.is_prefix_of(book.key)
    less_past(high.key, book.key, start.key.size)
  }
}

// A book that sorts between two of another collection has a longer prefix than theirs. So its
// prefix can be excepted from their range without losing any book of their collection.
pub proof fn exception_is_longer(
  collections: Collections,
  own: Int,
  other: Int,
  low: CallNumber,
  book: CallNumber,
  high: CallNumber,
) {
  require collections.takes(own, low), collections.takes(own, high), collections.takes(other, book)
  require low.key <= book.key <= high.key, own != other

  claim every kept: CallNumber {
    if collections.takes(own, kept) { not collections.rows[other].prefix.begins(kept) }
  }

  prefix_has_no_holes(collections.rows[own].prefix, low, book, high)

  // The book has both prefixes, so the one that took it is the longer.
  prove collections.rows[own].prefix.rank() < collections.rows[other].prefix.rank()
}
