// Turns a call number into bytes that sort in shelf order.
//
// A key has the call number's parts one after another, and each begins with a tag:
//
//     641.50 S65 v.12    #:::6415  $S65  $V  #::12
//
// - A number has a mark for each of its whole digits, so that 9 comes before 10, and then its
//   digits. Those after the point need no marks, since decimals compare a digit at a time.
// - A word has its letters. Digits that are joined to them, as in S65, are a decimal.
//
// The tags sort below every digit and letter, so a part that ends comes before one that goes on.
// And a call number begins with another just when its key begins with the other's key.
import ./filing {
  Behind, Context, Part, Scheme, Stage, are_digits, are_letters, ends_with_letter, has_digit,
  has_part, is_part, parts_from, part_before, to_places, value,
}
import ./folding { fold, is_letter }

part proofs/key_order, proofs/dividing, proofs/decimals, proofs/volumes, proofs/prefixes

const number_tag: u8 = '#'
const word_tag: u8 = '$'
const whole_digit_mark: u8 = ':'  // This sorts above every digit.

const dewey_class_size = 3       // Digits before the point, as in 005.1.
const spacers = ascii_set("/ ")  // These may stand beside a class number's point.
const ascii_digits = ascii_set("0123456789")

// Digits that are joined to one of these words count volumes. `fold` sees to those after a small v.
const volume_words: List<Text> = ["BK", "BOOK", "NO", "PT", "VOL"]

pub fn key_of(text: Str, scheme: Scheme) -> List<u8> {
  claim result == encoded(filing.parts_of(fold(text), scheme))

  folded = fold(text)
  Reader.at_end_of(folded, scheme).key
}

// The text after the parts that make the first `size` bytes of its key, as `fold` writes it.
pub fn after_parts(text: Str, size: Size, scheme: Scheme) -> Text {
  folded = fold(text)
  var reader = Reader { scheme, rest: folded.bytes }
  while reader.key.size < size and not reader.rest.is_empty() { reader.advance() }
  folded.last_bytes(reader.rest.size)
}

// Whether `head` and `tail` divide three digits that may be a class, like the 599 of J q599.7.
// Those are joined to a word, and have no class before them.
pub fn splits_joined_class(head: Str, tail: Str, scheme: Scheme) -> Bool {
  folded = fold(head)
  lead = folded.bytes.trim_end_chars(ascii_digits)
  kept = folded.size - lead.size
  0 < kept < dewey_class_size
    and kept + leading_digits(fold(tail).bytes).size == dewey_class_size
    and lead.last() is some(byte)
    and is_letter(byte)
    and not Reader.at_end_of(folded, scheme).has_class()
    and not has_decimals(lead)
}

// J q599.7 files like a Cutter number, but its point shows that it's the class.
fn has_decimals(text: [u8]) -> Bool {
  for at, byte in text {
    if byte.is_digit() and after_point(text[at + 1..], is_class: true) is not none { return true }
  }

  false
}

// Reads a folded call number a part at a time. `key` has the parts that come before `rest`.
type Reader {
  scheme: Scheme,
  rest: [u8],
  key: List<u8> = [],
  stage: Stage = :first_part,
  behind: Behind = :space,
}

// What the key will be, by the filing rules, once the rest has been read.
spec fn Reader.final_key(self) -> [u8] {
  @key + encoded(parts_from(@rest, Context { scheme: @scheme, stage: @stage, behind: @behind }))
}

fn Reader.at_end_of(folded: Str, scheme: Scheme) -> Reader {
  claim result.key == encoded(filing.parts_of(folded, scheme))

  var reader = Reader { scheme, rest: folded.bytes }
  while not reader.rest.is_empty() {
    // No step changes the final key, and with nothing left to read, that's the key itself.
    invariant reader.final_key() == encoded(filing.parts_of(folded, scheme))

    reader.advance()
  }

  reader
}

fn Reader.has_class(self) -> Bool { @stage == :after_class }

// Reads the next part, or else skips a byte between two parts.
// As a call, it would slow a large catalog by about 3%.
inline fn Reader.advance(edit self) {
  require not @rest.is_empty()
  claim @final_key() == (old self).final_key()

  byte = @rest[0]
  if byte.is_digit() {
    is_class = not @has_class()
    @stage = if is_class and is_prefix_number(@rest, @behind) {
      :before_class
    } else {
      :after_class
    }

    @rest = add_number(edit @key, @rest, is_class)
    @behind = :other
  } else if is_letter(byte) {
    is_first = @stage == :first_part
    @rest = add_word(edit @key, @rest, @scheme, @stage)
    @behind = if is_first and @scheme == :dewey { :first_dewey_word } else { :other }
    if is_first { @stage = :before_class }
  } else {
    @rest = @rest[1..]
    @behind = if byte == ' ' { :space } else { :other }
  }
}

// Call numbers sort by their parts: whole numbers by their value, and decimals as decimals.
pub proof fn sorts_by_parts(a: Str, b: Str, scheme: Scheme) {
  claim (key_of(a, scheme) < key_of(b, scheme))
    == filing.files_before(filing.parts_of(fold(a), scheme), filing.parts_of(fold(b), scheme))

  encoding_keeps_order(filing.parts_of(fold(a), scheme), filing.parts_of(fold(b), scheme))
}

// The start of a text's key that its first word or number makes. 4to and MP3 are each one word,
// though they file as two parts.
pub fn first_word_of(key: [u8], text: Str, scheme: Scheme) -> [u8] {
  claim begins_with_parts(key, result)

  first = first_part(key)
  if not begins_with_prefix_word(fold(text).bytes, scheme) { return first }
  key[..first.size + first_part(key[first.size..]).size]
}

fn begins_with_prefix_word(folded: [u8], scheme: Scheme) -> Bool {
  at = folded.find_where(byte => byte.is_digit() or is_letter(byte)) else return false
  letters = leading_letters(folded[at..])
  if letters.is_empty() { return is_prefix_number(folded[at..], :space) }
  scheme == :dewey and is_prefix_number(folded[at + letters.size..], :first_dewey_word)
}

// Whether a key has all the parts of `start`, and goes on only with other parts.
pub fn begins_with_parts(key: [u8], start: [u8]) -> Bool {
  key.starts_with(start) and (key.size == start.size or key[start.size] <= word_tag)
}

pub fn begins_with_number(key: [u8]) -> Bool { key.first() == number_tag }
pub fn begins_with_word(key: [u8]) -> Bool { key.first() == word_tag }

// Whether a key's last part is a word with no digits.
pub fn ends_with_word(key: [u8]) -> Bool { key.last() is some(byte) and is_letter(byte) }

pub fn first_part(key: [u8]) -> [u8] {
  if key.is_empty() { return key }
  size = key[1..].find_where(byte => byte == word_tag or byte == number_tag) else return key
  key[..size + 1]
}

// Whether the number that `text` begins with is in a prefix such as 4to or MP3, and so no class.
fn is_prefix_number(text: [u8], behind: Behind) -> Bool {
  claim result == filing.is_prefix_number(text, behind)

  digits = leading_digits(text)
  rest = text[digits.size..]
  letters = leading_letters(rest)
  match behind {
    :space => 1 <= digits.size <= 2
      and not letters.is_empty()
      and rest.get(letters.size) is none | some(' ')
    :first_dewey_word =>
      digits.size == 1 and letters.is_empty() and after_point(rest, is_class: true) is none
    :other => false
  }
}

// Adds the number that `text` begins with, and returns what follows it.
fn add_number(edit key: List<u8>, text: [u8], is_class: Bool) -> [u8] {
  spec number = filing.read_number(text, is_class)
  claim key == old key + tagged(number.part) and result == text[number.size..]

  whole = leading_digits(text)
  significant = whole.trim_start_chars("0")
  key.push(number_tag)
  key.grow_by(max(significant.size, 1), whole_digit_mark)
  if significant.is_empty() { key.push('0') } else { key.extend(significant) }

  (decimals, rest) = split_decimals(text[whole.size..], is_class)
  add_decimal(edit key, decimals)
  rest
}

// The digits after the decimal point that `text` begins with, if it does, and what follows them.
fn split_decimals(text: [u8], is_class: Bool) -> (List<u8>, [u8]) {
  fraction = after_point(text, is_class) else return ([], text)

  // Catalogs put slashes in a class number to show where it may be cut, as in 641.5/945.
  size = fraction.find_where(byte => not byte.is_digit() and not (is_class and byte == '/'))
    else fraction.size
  (fraction[..size].filter(byte => byte != '/'), fraction[size..])
}

// Returns what follows the decimal point that `text` begins with, if it does. A class number may be
// written as 641/.5, 641./5, 641 .5, 641. 5 or 641,5.
fn after_point(text: [u8], is_class: Bool) -> [u8]? {
  spec point = filing.point_in(text, is_class)
  claim if result is some(rest) { point > 0 and rest == text[point..] } else { point == 0 }

  fraction = try if is_class {
    at_point = text.trim_start_chars(spacers)
    if at_point.strip_prefix(".") is some(rest) {
      rest.trim_start_chars(spacers)
    } else {
      (try at_point.strip_prefix(",")).trim_start_chars("/")
    }
  } else {
    text.strip_prefix(".")
  }

  if leading_digits(fraction).is_empty() { none } else { fraction }
}

// Adds the word that `text` begins with, and returns what follows it.
fn add_word(edit key: List<u8>, text: [u8], scheme: Scheme, stage: Stage) -> [u8] {
  proved require text.size > 0 and filing.is_letter(text[0])

  spec reading = filing.read_word(text, scheme, stage)
  claim key == old key + tagged(reading.part) and result == text[reading.size..]

  word = leading_letters(text)
  key.push(word_tag)
  key.extend(word)

  // The 599 of J599 and the 76 of REF QA76 are class numbers, but the 65 of FIC S65 isn't.
  rest = text[word.size..]
  has_class = stage == :after_class
  may_lead_class = stage == :first_part or (scheme == :lc and not has_class)
  if may_lead_class or volume_words.any(each => each.bytes == word) { return rest }
  digits = leading_digits(rest)
  if has_class or digits.size != dewey_class_size or is_spaced_point(rest[digits.size..]) {
    add_decimal(edit key, digits)
    return rest[digits.size..]
  }

  // The 599 of J q599 is a class, though it looks like the Cutter number in B L599. Since classes
  // are all of one size, they sort just as well as one long decimal, with the point left out.
  (decimals, after) = split_decimals(rest[digits.size..], is_class: true)
  prove decimals == filing.read_number(rest, is_class: true).part.decimals
  prove reading.part == Part { letters: word, whole: [], decimals: digits + decimals }
  add_decimal(edit key, digits + decimals)
  after
}

// Whether the text begins with a point that has a space after it, as before a year in B L699. 2019.
fn is_spaced_point(text: [u8]) -> Bool {
  claim result == filing.is_spaced_point(text)

  text.trim_start_chars(spacers).strip_prefix(".") is some(rest)
    and rest.trim_start_chars("/").first() == ' '
}

fn add_decimal(edit key: List<u8>, digits: [u8]) {
  claim key == old key + trimmed(digits)

  key.extend(digits.trim_end_chars("0"))
}

fn leading_digits(text: [u8]) -> [u8] {
  text[..text.find_where(byte => not byte.is_digit()) else text.size]
}

fn leading_letters(text: [u8]) -> [u8] {
  text[..text.find_where(byte => not is_letter(byte)) else text.size]
}
