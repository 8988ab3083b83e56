// A slow, plain model of shelf order, which calls nothing of the program's. Each part has only a
// few values, so that generated call numbers often begin alike.

pub table Collection | label: Str {
  adult              | ""
  junior             | "J "
  reference          | "REF "
}

pub type Class = Int where it == 5 or it == 92 or it == 641 or it == 642
pub type Digit = Int where it == 0 or it == 5 or it == 9
pub type Digits = List<Digit> where it.size <= 3
pub type Volume = Int where it == 1 or it == 2 or it == 10

pub table Author | letters: Str {
  s              | "S"
  smith          | "SMITH"
  smithson       | "SMITHSON"
  snow           | "SNOW"
}

pub data Code {
  collection: Collection,
  class: Class,
  decimals: Digits,
  author: (Author, Digits)?,
  volume: Volume?,
}

pub fn Code.text(self) -> Text {
  var text = "{@collection.label}{@class.zero_pad(3)}"
  if not @decimals.is_empty() { text.add(".{written(@decimals)}") }
  if @author is some((author, cutter)) { text.add(" {author.letters}{written(cutter)}") }
  if @volume is some(volume) { text.add(" v.{volume}") }
  text
}

// Each different start of the call number that a sign may print, from the shortest.
pub fn Code.short_forms(self) -> List<Text> {
  var forms = List<Text>(), text = "{@collection.label}{@class.zero_pad(3)}"
  if @collection != :adult { forms.push(@collection.label.trim()) }
  forms.push(text)
  if not @decimals.is_empty() { add_decimals(edit forms, edit text, ".", @decimals) }
  if @author is some((author, cutter)) {
    text.add(" ")
    for letter in author.letters.chars {
      text.push_char(letter)
      forms.push(text)
    }

    add_decimals(edit forms, edit text, "", cutter)
  }

  if @volume is some(volume) { forms.append(["{text} v", "{text} v.{volume}"]) }
  forms
}

fn add_decimals(edit forms: List<Text>, edit text: Text, point: Str, digits: [Digit]) {
  text.add(point)
  for digit in digits {
    text.add_int(digit)
    if digit != 0 { forms.push(text) }
  }
}

fn written(digits: [Digit]) -> Text { digits.map(digit => "{digit}").join("") }

// Where a call number stands: for each part, its letters (a number has none) and its value.
pub type Position = List<(Text, F64)>

pub fn Code.position(self) -> Position { position_of(@text()) }

// Reads a call number whose parts have spaces between them, or the start of one.
pub fn position_of(text: Str) -> Position {
  var position: Position = []
  for part in text.replace("v.", "V ").upper_ascii().words() {
    letters = part.trim_end_chars(ascii_set("0123456789."))
    number = if letters.is_empty() { "{part}" } else { "0.{part.trim_prefix(letters)}0" }
    position.push((letters, number.to_float() else panic("{number} is a number")))
  }

  position
}

// The books that are marked as beginning a bay, in shelf order.
pub fn first_books(shelf: [(Code, Bool)]) -> List<Code> {
  var firsts = shelf.filter(((_, is_first)) => is_first).map(((code, _)) => copy code)
  firsts.sort_by(code => code.position())
  firsts.dedup_by(code => code.position())
  firsts
}

// The last bay whose first book doesn't come after this one, or else the first bay.
pub fn bay_of(code: Code, firsts: [Code]) -> Int {
  firsts.find_last_where(first => first.position() <= code.position()) else 0
}

// Reads a printed range, such as "600 – 641.5", "641" or "600 – 641.5 exactly".
pub fn is_in_range(code: Code, printed: Str) -> Bool {
  (start, after_dash) = printed.trim_suffix(" exactly").cut_text(" – ")
  (book, end) = (code.position(), position_of(after_dash else start))
  if book < position_of(start) { return false }
  book <= end or (not printed.ends_with(" exactly") and begins_with(code, after_dash else start))
}

// As the eye sees it, except that v.10 doesn't begin with v.1.
fn begins_with(code: Code, start: Str) -> Bool {
  if start.contains("v.") { return false }
  (book, end) = (code.position(), position_of(start))
  last = end.size - 1
  if book.size < end.size or book[..last] != end[..last] { return false }
  (words, end_words) = (code.text().words().list(), start.words().list())
  words[last].upper_ascii().starts_with(end_words[last].upper_ascii())
}
