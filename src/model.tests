// A slow, plain model of shelf order, which calls nothing of the program's. Each part has only a
// few values, so that generated call numbers often begin alike.

pub table Collection | label: Str {
  adult              | ""
  junior             | "J "
  reference          | "REF "
}

pub type Class = Int where it == 5 or it == 92 or it == 641 or it == 642
pub type Digit = Int where it == 0 or it == 5 or it == 9
pub type Digits = List<Digit> where it.size <= 3
pub type Volume = Int where it == 1 or it == 2 or it == 10

pub table Author | letters: Str {
  s              | "S"
  smith          | "SMITH"
  smithson       | "SMITHSON"
  snow           | "SNOW"
}

pub data Code {
  collection: Collection,
  class: Class,
  decimals: Digits,
  author: (Author, Digits)?,
  volume: Volume?,
}

pub fn Code.text(self) -> Text {
  var text = "{@collection.label}{@class.zero_pad(3)}"
  if not @decimals.is_empty() { text.add(".{written(@decimals)}") }
  if @author is some((author, cutter)) { text.add(" {author.letters}{written(cutter)}") }
  if @volume is some(volume) { text.add(" v.{volume}") }
  text
}

fn written(digits: [Digit]) -> Text { digits.map(digit => "{digit}").join("") }

// Where a call number stands: for each part, its letters (a number has none) and its value.
pub type Position = List<(Text, F64)>

pub fn Code.position(self) -> Position { position_of(@text()) }

// Reads a call number whose parts have spaces between them, or the start of one.
pub fn position_of(text: Str) -> Position {
  var position: Position = []
  for part in text.replace("v.", "V ").upper_ascii().words() {
    letters = part.trim_end_chars(ascii_set("0123456789."))
    number = if letters.is_empty() { "{part}" } else { "0.{part.trim_prefix(letters)}0" }
    position.push((letters, number.to_float() else panic("{number} is a number")))
  }

  position
}
