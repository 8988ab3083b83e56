// A slow, plain model of the rules for subjects, which calls nothing of the program's.
import ./model { Class, Code, Digits }

// With only five names, rows often share one, and a bay can still have more than three.
// They're in alphabetical order, which case and accents don't change.
pub table Name | printed: Str {
  art          | "art"
  botany       | "Botany"
  economics    | "Économie"
  ethics       | "ethics"
  folklore     | "Folklore"
}

pub data Bound { class: Class, decimals: Digits }

pub fn Bound.text(self) -> Text {
  Code { collection: :adult, class: @class, decimals: @decimals, author: none, volume: none }.text()
}

// A decimal's trailing zeros are ignored.
fn Bound.trimmed(self) -> Bound {
  size = (@decimals.find_last_where(digit => digit != 0) else -1) + 1
  Bound { class: @class, decimals: copy @decimals[..size] }
}

pub fn Bound.thousandths(self) -> Int {
  var total: Int = @class
  for place in 0..3 { total = 10 * total + (@decimals.get(place) else 0) }
  total
}

pub data Row { name: Name, from: Bound, to: Bound }

// The row's numbers in thousandths, from its start up to the first that doesn't begin with its end.
fn Row.span(self) -> (Int, Int) {
  (@from.thousandths(), @to.thousandths() + 10.pow(3 - @to.trimmed().decimals.size))
}

pub fn Row.runs_forwards(self) -> Bool { @span().0 < @span().1 }

pub fn Row.holds(self, book: Bound) -> Bool { @span().0 <= book.thousandths() < @span().1 }

// The row that starts last, then the one that ends first, then the one whose end has more decimals
// (641.9 ends where 641 does), and then the later one.
fn subject_of(book: Bound, rows: [Row]) -> Name? {
  holders = rows.reversed().filter(row => row.holds(book))
  holders.min_by(row => (-row.span().0, row.span().1, -row.to.trimmed().decimals.size))?.name
}

pub fn in_order(books: [Bound]) -> List<Bound> { books.sorted_by(book => book.thousandths()) }

pub fn leading(books: [Bound], rows: [Row]) -> List<Text> {
  names = in_order(books).filter_map(book => subject_of(book, rows))
  Name.all
    .filter(name => names.has(name))
    .sorted_by(name => (-names.count(each => each == name), names.find(name) else 0))
    .first_items(3)
    .map(name => copy name.printed)
}

// Rows that end in words, with Dewey numbers. As text, these parts sort as they do on the shelves.
table Part | written: Str {
  number   | "92"
  b        | "B"
  cutter   | "B6"
  longer   | "B65"
  bo       | "BO"
  board    | "BOARD"
}

// Digits that are joined to the first word would be a class.
type FirstWord = Part where it == :b or it == :bo or it == :board

pub data Mark { first: FirstWord, second: Part?, third: Part? }

fn Mark.parts(self) -> List<Text> {
  [some(@first), @second, @third].filter_map(part => copy (try part).written)
}

pub fn Mark.text(self) -> Text { @parts().join(" ") }

pub type To = empty | same | other(Mark)

pub data WordRow { from: Mark, to: To }

pub fn WordRow.to_cell(self) -> Text {
  match @to {
    :empty => ""
    :same => @from.text()
    :other(mark) => mark.text()
  }
}

// What comes just after the row's last book, where ~ is above any part and any letter.
fn WordRow.limit(self) -> List<Text> {
  var parts = (if @to is :other(mark) { mark } else { @from }).parts()
  last = parts.size - 1
  if @to == :empty and parts[last].bytes.all(byte => byte.is_letter()) { return parts + ["~"] }
  parts[last].add("~")
  parts
}

pub fn WordRow.holds(self, book: Mark) -> Bool { @from.parts() <= book.parts() < @limit() }

// Which row starts last, then ends first, and then is the later one.
pub fn narrowest(book: Mark, rows: [WordRow]) -> Int? {
  var best: Int? = none
  for at, row in rows {
    if not row.holds(book) { continue }
    other = rows[best else at]
    if (other.from.parts(), row.limit()) <= (row.from.parts(), other.limit()) { best = at }
  }

  best
}
