// A call number as it's printed, together with its place in shelf order.
import unicode
import ./filing { Scheme }
import ./folding { fold }
import ./guess { guessed_name }
import ./sort_key { after_parts, first_word_of, key_of, splits_joined_class }

pub type CallNumber { pub readonly text: Text, pub readonly key: List<u8>, scheme: Scheme }
  // A call number sorts by what is printed, even after it has been shortened.
  claim @key == key_of(@text, @scheme)

// What a cut has to keep: the name that its collection is guessed to have, or a listed prefix,
// which is so many bytes of its key.
pub type Kept = guessed_name | listed(Size)

// Returns none if the text has no letter or digit.
pub fn CallNumber.read(written: Str, scheme: Scheme) -> CallNumber? {
  text = unicode.nfc(unicode.words(written).join(" "))
  key = key_of(text, scheme)
  if key.is_empty() { none } else { CallNumber { text, key, scheme } }
}

// The text with its brackets closed, since a cut may leave some open, as in [Fic.
pub fn CallNumber.printed(self) -> Text {
  var closers = List<Char>()
  for char in @text.chars {
    match char {
      '[' => closers.push(']')
      '(' => closers.push(')')
      else => if closers.last() == char { _ = closers.pop() }
    }
  }

  var text = copy @text
  for closer in reverse closers { text.push_char(closer) }
  text
}

// The same call number in capitals. The volume v10 becomes V.10, since V10 is a Cutter number.
pub fn CallNumber.in_capitals(self) -> CallNumber {
  claim result.key == @key

  plain = capitals_of(@text)
  if key_of(plain, @scheme) == @key { return CallNumber { ..self, text: plain } }

  // Each letter is tried in turn, to find those that need a point after them.
  var text = copy @text, rest = @text[..]
  for letter in unicode.graphemes(@text) {
    done = copy text[..text.size - rest.size]
    rest = rest[letter.size..]
    capital = capitals_of(letter)
    if capital == letter { continue }
    spellings = ["{done}{capital}{rest}", "{done}{capital}.{rest}"]
    if spellings.first_where(spelling => key_of(spelling, @scheme) == @key) is some(alike) {
      text = alike
    }
  }

  CallNumber { ..self, text }
}

// Greek's iota subscript files as an accent, so it's kept as one. `upper` would make it a letter.
fn capitals_of(text: Str) -> Text {
  subscript = "\u{0345}"
  unicode.nfc(unicode.nfd(text).split_text(subscript).map(unicode.upper).join(subscript))
}

// What follows a prefix that this begins with, as a call number of its own, if anything does.
pub fn CallNumber.without(self, prefix: CallNumber) -> CallNumber? {
  text = after_parts(@text, prefix.key.size, @scheme)
  key = key_of(text, @scheme)
  if key.is_empty() { none } else { CallNumber { text, key, scheme: @scheme } }
}

// The start of the key that the first word or number makes, such as the YA of YA NF.
pub fn CallNumber.first_word(self) -> [u8] { first_word_of(@key, @text, @scheme) }

pub fn CallNumber.ends_with_zero(self) -> Bool { fold(@text).ends_with("0") }

// The first `size` bytes of the text, if this call number can be shortened to them. 641.52 can be
// shortened to 641.5, but not to 64, which is another number.
pub fn CallNumber.cut(self, size: Int, kept: Kept = :guessed_name) -> CallNumber? {
  claim (result is not none) == @allows_cut(@text.first_bytes(size), kept)
  claim if result is some(short) { short.text == @text.first_bytes(size) }
  claim if result is some(short) {
    short.text.is_prefix_of(@text)
      and short.text.size <= max(size, 0)
      and short.key.is_prefix_of(@key)
  }

  text = @text.first_bytes(size)
  key = key_of(text, @scheme)
  if key.is_empty() or not @key.starts_with(key) { return none }

  // F would be a puzzling way to write FIC on a sign, and so would 0 for 000.
  splits_zeros = fold(text).ends_with("0") and fold(@text[text.size..]).get(0) is some('0'..='9')
  least = match kept {
    :guessed_name => guessed_name(@key).size
    :listed(prefix_size) => prefix_size
  }

  if splits_zeros or key.size < least { return none }

  // The signs say that a class is read whole, so J q5 wouldn't take in J q599.7.
  if splits_joined_class(text, @text[text.size..], @scheme) { return none }
  CallNumber { text, key, scheme: @scheme }
}

// Whether this start of the text can stand for the call number. It has to file as a start of it,
// have the whole of its collection's prefix, and not stop at a zero that another digit follows, or
// inside three digits that may be a class.
pub spec fn CallNumber.allows_cut(self, text: Str, kept: Kept) -> Bool {
  key = key_of(text, @scheme)
  key.size > 0
    and key.is_prefix_of(@key)
    and (if kept is :listed(size) {
      size <= key.size
    } else {
      guessed_name(@key).is_prefix_of(key)
    })
    and not (fold(text).bytes.last() == '0'
      and fold(@text.trim_prefix(text)).bytes.first() is some(next)
      and next.is_digit())
    and not splits_joined_class(text, @text.trim_prefix(text), @scheme)
}

// The shortest form of this call number that `is_enough` accepts, or else all of it.
pub inline fn CallNumber.shortest(
  self,
  kept: Kept,
  is_enough: fn(CallNumber) -> Bool,
) -> CallNumber {
  for size in 1..@text.size {
    if @cut(size, kept) is some(short) and is_enough(short) { return short }
  }

  self
}
