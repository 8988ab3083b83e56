// The range that's printed for a run of books, and how a reader understands it.
import ./call_number { CallNumber }

// A range is read like an encyclopedia's spine: it takes in all that begins with its end, so
// 600 – 641 holds 641.5. That won't do where the next book begins with the whole of the last one,
// as FIC SMITHSON does with FIC SMITH. There the range says that it ends exactly.
pub data Range { start: CallNumber, end: CallNumber, ends_exactly: Bool = false }

pub fn Range.holds(self, book: CallNumber) -> Bool { @start.key <= book.key and @reaches(book) }

// Whether the book comes no later than the range's end.
pub fn Range.reaches(self, book: CallNumber) -> Bool {
  book.key <= @end.key or (not @ends_exactly and book.key.starts_with(@end.key))
}

pub Range is Shown {
  fn text(self) -> Text {
    span = if @start.key == @end.key { copy @start.text } else { "{@start.text} – {@end.text}" }
    if @ends_exactly { "{span} exactly" } else { span }
  }
}

// The shortest range that holds `first` and `last`, but neither of the books on either side.
pub fn Range.between(
  previous: read CallNumber?,
  first: CallNumber,
  last: CallNumber,
  next: read CallNumber?,
) -> Range {
  start = shortest_start(previous, first)
  end = shortest_end(start, last, next)
  Range { start, end, ends_exactly: runs_into(end, next) }
}

fn shortest_start(previous: read CallNumber?, first: CallNumber) -> CallNumber {
  first.shortest(short => if previous is some(book) { book.key < short.key } else { true })
}

// The end mustn't sort before the start, since 641.52 – 641 would read backwards.
fn shortest_end(start: CallNumber, last: CallNumber, next: read CallNumber?) -> CallNumber {
  last.shortest(short => start.key <= short.key and not runs_into(short, next))
}

fn runs_into(end: CallNumber, next: read CallNumber?) -> Bool {
  next is some(book) and book.key.starts_with(end.key)
}
