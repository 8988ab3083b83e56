// The range that's printed for a run of books, and how a reader understands it.
import ./call_number { CallNumber, Kept }
import ./sort_key { begins_with_parts }

pub data Range { start: CallNumber, end: CallNumber, ending: Ending = :prefix }

// What a range takes in beyond its end, from the least to the most.
pub type Ending =
  | exact       // nothing, for a sign that has to hold FIC SMITH but not FIC SMITHSON
  | whole_word  // any further parts, for a subject such as B, which has B LINCOLN but not BOARD
  | prefix      // all that begins with it, as on an encyclopedia's spine: 600 – 641 holds 641.5

pub fn Range.holds(self, book: CallNumber) -> Bool { @start.key <= book.key and @reaches(book) }

// Whether the book comes no later than the range's end.
pub fn Range.reaches(self, book: CallNumber) -> Bool {
  book.key <= @end.key or match @ending {
    :exact => false
    :whole_word => begins_with_parts(book.key, @end.key)
    :prefix => book.key.starts_with(@end.key)
  }
}

pub fn Range.in_capitals(self) -> Range {
  Range { start: @start.in_capitals(), end: @end.in_capitals(), ending: @ending }
}

pub Range is Shown {
  fn text(self) -> Text {
    (start, end, is_exact) = (@start.printed(), @end.printed(), @ending == :exact)
    if @start.key == @end.key {
      if is_exact { return "{end} exactly" }

      // B L500 files like B L5, but a reader wouldn't look for B L52 under it.
      return if @start.ends_with_zero() and not @end.ends_with_zero() { end } else { start }
    }

    if is_exact { "{start} – {end} exactly" } else { "{start} – {end}" }
  }
}

// Whether the ends are cut from `first` and `last`, and neither could be cut any sooner. A shorter
// start would take in the previous book, and a shorter end would take in the next or read
// backwards. And the range says "exactly" only if all of `last` would otherwise take in the next
// book. Any other takes in all that begins with its end, as the signs say.
pub spec fn Range.is_shortest(
  self,
  previous: read CallNumber?,
  first: CallNumber,
  last: CallNumber,
  next: read CallNumber?,
  kept: Kept,
) -> Bool {
  @start.text.is_prefix_of(first.text)
    and @end.text.is_prefix_of(last.text)
    and keeps_prefix(@start, first, kept)
    and keeps_prefix(@end, last, kept)
    and (every size in 1..@start.text.size {
      if first.cut(size, kept) is some(short) { previous is some(book) and short.key <= book.key }
    })
    and (every size in 1..@end.text.size {
      if last.cut(size, kept) is some(short) {
        short.key < @start.key or (next is some(book) and short.key.is_prefix_of(book.key))
      }
    })
    and if @ending != :prefix {
      @ending == :exact and @end == last and next is some(book) and last.key.is_prefix_of(book.key)
    }
}

spec fn keeps_prefix(short: CallNumber, whole: CallNumber, kept: Kept) -> Bool {
  short.key.is_prefix_of(whole.key)
    and if kept is :listed(size) { min(size, whole.key.size) <= short.key.size }
}

// The shortest range that holds `first` and `last`, but neither of the books on either side.
pub fn Range.between(
  previous: read CallNumber?,
  first: CallNumber,
  last: CallNumber,
  next: read CallNumber?,
  kept: Kept = :guessed_name,
) -> Range {
  require first.key <= last.key
  require if previous is some(book) { book.key < first.key } else { true }
  require if next is some(book) { last.key < book.key } else { true }

  claim result.holds(first) and result.holds(last)
  claim if previous is some(book) { book.key < result.start.key }
  claim if next is some(book) { not result.reaches(book) }
  claim result.start.key <= result.end.key
  claim result.start == shortest_start(previous, first, kept)
  claim result.end == shortest_end(result.start, last, next, kept)
  claim if result.ending == :exact { result.end == last and runs_into(last, next) }
  claim result.is_shortest(previous, first, last, next, kept)

  start = shortest_start(previous, first, kept)
  end = shortest_end(start, last, next, kept)
  Range { start, end, ending: if runs_into(end, next) { :exact } else { :prefix } }
}

fn shortest_start(previous: read CallNumber?, first: CallNumber, kept: Kept) -> CallNumber {
  claim result.text.is_prefix_of(first.text) and keeps_prefix(result, first, kept)
  claim result == first or if previous is some(book) { book.key < result.key } else { true }

  // Any shorter start would take in the previous book.
  claim every size in 1..result.text.size {
    if first.cut(size, kept) is some(short) { previous is some(book) and short.key <= book.key }
  }

  first.shortest(kept, short => if previous is some(book) { book.key < short.key } else { true })
}

// The end mustn't sort before the start, since 641.52 – 641 would read backwards.
fn shortest_end(
  start: CallNumber,
  last: CallNumber,
  next: read CallNumber?,
  kept: Kept,
) -> CallNumber {
  claim result.text.is_prefix_of(last.text) and keeps_prefix(result, last, kept)
  claim result == last or (start.key <= result.key and not runs_into(result, next))

  // Any shorter end would read backwards, or take in the next book.
  claim every size in 1..result.text.size {
    if last.cut(size, kept) is some(short) { short.key < start.key or runs_into(short, next) }
  }

  last.shortest(kept, short => start.key <= short.key and not runs_into(short, next))
}

fn runs_into(end: CallNumber, next: read CallNumber?) -> Bool {
  next is some(book) and book.key.starts_with(end.key)
}

// A range has no holes: if it reaches a book, then it reaches every earlier one.
pub proof fn reaches_earlier_books(range: Range, book: CallNumber, later: CallNumber) {
  require book.key <= later.key, range.reaches(later)
  claim range.reaches(book)

  size = range.end.key.size
  if range.end.key < book.key {
    prove range.end.key.is_prefix_of(later.key)
    prove range.end.key.is_prefix_of(book.key)
    less_past(later.key, book.key, size)
  }
}
