// Call numbers of both schemes, in all the ways that NOTES.md lets a catalog write them. Each is
// built from its values, so where it belongs is known without reading any text.
import ./filing { Scheme }
import ./model { Digits }

// A part's letters (a number has none), its whole number, and its decimals in thousandths.
pub type Place = List<(Text, Int, Int)>

pub data Spelled { text: Text, place: Place }

type Whole = Int where it == 0 or it == 9 or it == 10 or it == 76 or it == 641 or it == 9999
type Year = Int where it == 999 or it == 1999 or it == 2000
type Count = Int where it == 1 or it == 2 or it == 10
type Position = Int where 0 <= it <= 4

table Word | written: Str | filed: Str {
  e        | "E"          | "E"
  j        | "j"          | "J"
  q        | "Q"          | "Q"
  qa       | "QA"         | "QA"
  ref      | "Réf"        | "REF"
}

table Spacer | written: Str {
  nothing    | ""
  space      | " "
  slash      | "/"
  both       | " / "
}

data Point { before: Spacer, is_comma: Bool, after: Spacer }

// A comma with a space after it only separates parts.
fn Point.written(self) -> Text {
  mark = if @is_comma and not @after.written.contains(" ") { "," } else { "." }
  "{@before.written}{mark}{@after.written}"
}

table Gap | written: Str {
  space   | " "
  point   | "."
  both    | " ."
  dash    | "-"
  comma   | ", "
}

table Counter | written: Str | filed: Str {
  point       | "v."         | "V"
  space       | "v "         | "V"
  joined      | "v"          | "V"
  volume      | "vol"        | "VOL"
  number      | "No"         | "NO"
  book        | "book"       | "BOOK"
  short_book  | "bk"         | "BK"
  part        | "Pt"         | "PT"
  copies      | "c."         | "C"
}

// The letters before the number are a Dewey collection, or a Library of Congress class.
data Lead { collection: Word?, letters: Word?, is_joined: Bool }
data Class { whole: Whole, width: Position, point: Point, decimals: Digits, slash_at: Position }
data Cutter { gap: Gap, letters: Word, decimals: Digits }

pub data Call {
  lead: Lead,
  class: Class,
  first_cutter: Cutter?,
  second_cutter: Cutter?,
  year: Year?,
  volume: (Counter, Count)?,
}

// Call numbers that begin as this one does and end as `other` does, so that every part gets to
// decide the order.
pub fn Call.blends(self, other: Call) -> List<Call> {
  [
    other,
    Call { ..other, lead: @lead },
    Call { ..other, lead: @lead, class: Class { ..other.class, whole: @class.whole } },
    Call { ..other, lead: @lead, class: @class },
    Call { ..self, first_cutter: with_decimals_of(@first_cutter, other) },
    Call { ..self, second_cutter: other.second_cutter, year: other.year, volume: other.volume },
    Call { ..self, second_cutter: with_decimals_of(@second_cutter, other) },
    Call { ..self, year: other.year, volume: other.volume },
    Call { ..self, volume: other.volume },
    self,
  ]
}

fn with_decimals_of(cutter: Cutter?, other: Call) -> Cutter? {
  Cutter { ..try cutter, decimals: other.class.decimals }
}

pub fn Call.spelled(self, scheme: Scheme) -> Spelled {
  var call = Spelled { text: "", place: [] }
  call.add_lead(@lead, scheme)
  call.add_class(@class)
  call.add_ending(self)
  call
}

// With a Dewey class of three digits, straight after some text that its place leaves out.
pub fn Call.spelled_after(self, lead: Str, is_joined_later: Bool) -> Spelled {
  var call = Spelled { text: lead, place: [] }
  class = Class { ..@class, whole: min(@class.whole, 641), width: 3 }
  call.add_class(class)

  // A point with a space after it ends digits that are joined to a later word, and what follows is
  // whole numbers.
  if is_joined_later and class.point.after.written.contains(" ") {
    call.place = [("", class.whole, 0)]
    for digits in class.written_decimals().split('/') {
      if digits.to_int() is some(number) { call.place.push(("", number, 0)) }
    }
  }

  call.add_ending(self)
  call
}

fn Spelled.add_ending(edit self, call: Call) {
  for each_cutter in [call.first_cutter, call.second_cutter] {
    cutter = each_cutter else continue
    @text.add("{cutter.gap.written}{cutter.letters.written}{joined(cutter.decimals)}")
    @place.push((cutter.letters.filed, 0, thousandths(cutter.decimals)))
  }

  if call.year is some(year) {
    @text.add(" {year}")
    @place.push(("", year, 0))
  }

  if call.volume is some((counter, count)) {
    @text.add(" {counter.written}{count}")
    @place.append([(counter.filed, 0, 0), ("", count, 0)])
  }
}

fn Spelled.add_lead(edit self, lead: Lead, scheme: Scheme) {
  words = [lead.collection, lead.letters].filter_map(word => word)
  for word in words { @place.push((word.filed, 0, 0)) }
  @text.add(words.map(word => word.written).join(" "))

  // In a Dewey call number, digits that are joined to a second word don't file with those that
  // stand apart from it, so spelled_after has them.
  if not lead.is_joined or (scheme == :dewey and words.size > 1) { @text.add(" ") }
}

fn Spelled.add_class(edit self, class: Class) {
  @text.add(class.whole.zero_pad(class.width))
  if not class.decimals.is_empty() { @text.add(class.point.written() + class.written_decimals()) }
  @place.push(("", class.whole, thousandths(class.decimals)))
}

fn Class.written_decimals(self) -> Text {
  var digits = joined(@decimals)
  if 0 < @slash_at <= digits.size { digits.insert(@slash_at, "/") }
  digits
}

fn joined(digits: Digits) -> Text { digits.map(digit => "{digit}").join("") }

fn thousandths(digits: Digits) -> Int {
  100 * (digits.get(0) else 0) + 10 * (digits.get(1) else 0) + (digits.get(2) else 0)
}

type PrefixDigits = Int where 0 <= it <= 99

// The makings of a prefix with a digit.
pub data DigitPrefix { earlier: Word?, number: PrefixDigits, letters: Word }

// Those like 4to, REF 4to and 4to 4to, and with Dewey numbers like MP3 and MP3 4to.
pub fn DigitPrefix.spellings(self, scheme: Scheme) -> List<Text> {
  (numbered, lettered) = ("{@number}{@letters.written}", "{@letters.written}{@number % 10}")
  var spellings: List<Text> = [
    "{@earlier?.written else ""} {numbered}".trim(),
    "{numbered} {numbered}",
  ]

  if scheme == :dewey {
    spellings.append([lettered, "[{lettered}]", "{lettered} {numbered}"])
  }

  spellings
}
